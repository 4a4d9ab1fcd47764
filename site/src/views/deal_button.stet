import ../desk
import ../panels
import ../rules/deal { DealId }

// A deal's address, which opens its details.
pub view DealButton(id: DealId) {
  deal = desk.board.deals.get(id) else return

  <button class="link address" on.click={panels.show(:details(id))}>{deal.address}</button>
}
