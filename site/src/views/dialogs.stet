import ../panels
import ../saved
import ./board_menu { RestoreDialog }
import ./deal_form { DealForm }
import ./details { Details }
import ./progress { ClosingDialog }

// Draws the open dialog, unless its deal has gone, as it may have in another tab.
pub view Dialogs() {
  match panels.open {
    some(:details(id)) if saved.board.deals.has(id) => <Details id={id} key={id}/>
    some(:adding) => <DealForm id={none}/>
    some(:editing(id)) if saved.board.deals.has(id) => <DealForm id={id} key={id}/>
    some(:restoring) => <RestoreDialog/>
    else => {}
  }
  if panels.closing is some(id) and saved.board.deals.has(id) { <ClosingDialog id={id} key={id}/> }
}
