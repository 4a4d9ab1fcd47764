import ../panels
import ../rules/deal { DealId }
import ../saved

// A deal's address, which opens its details.
pub view DealButton(id: DealId) {
  deal = saved.board.deals.get(id) else return

  <button class="link address" on.click={panels.show(:details(id))}>{deal.address}</button>
}
