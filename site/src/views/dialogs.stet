import ../desk
import ../panels
import ./details { Details }

// Draws the open dialog, unless its deal has gone, as it may have in another tab.
pub view Dialogs() {
  match panels.open {
    some(:details(id)) if desk.board.deals.has(id) => <Details id={id} key={id}/>
    else => {}
  }
}
