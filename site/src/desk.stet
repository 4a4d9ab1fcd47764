// Every change to the saved board or the what-if is made here, so that Undo can take it back.
import widgets/toasts
import ./clock
import ./rules/board { Board, Refusal }
import ./rules/history { History }
import ./rules/what_if { WhatIf }
import ./saved
import ./words

var history = History()

pub live what_if = @history.what_if()
pub live can_undo = @history.can_undo()
pub live can_redo = @history.can_redo()

// Saves a change as one step. It returns false if this tab was out of date. The change may end part
// of the what-if too, and what's supposed about a deal that's no longer pending ends anyway.
pub fn attempt(make_change: fn(edit Board, edit WhatIf) fails Refusal) -> Bool {
  if not saved.confirm_up_to_date() { return false }
  var next = copy saved.board, left = copy @what_if
  make_change(edit next, edit left)
  left.retain((id, _) => next.deals.get(id)?.is_pending() == true)
  if next == saved.board { @history.suppose(left) } else { @history.record(saved.board, left) }
  saved.write(next)
  true
}

// The same for a change to the board alone. If the board refuses it, this says why.
pub fn change(make_change: fn(edit Board) fails Refusal) -> ignorable Bool {
  attempt((board, _) => make_change(edit board)) catch refusal {
    toasts.show(words.refusal(saved.board, refusal, clock.today), kind: :warning)
    false
  }
}

pub fn suppose(next: WhatIf) { @history.suppose(next) }

pub fn undo() {
  if not @history.undoes_what_if() and not saved.confirm_up_to_date() { return }
  if @history.undo(saved.board) is some(earlier) { saved.write(earlier) }
}

pub fn redo() {
  if @history.redoes_saved_change() and not saved.confirm_up_to_date() { return }
  if @history.redo(saved.board) is some(later) { saved.write(later) }
}

// Once another tab has changed the board, Undo would erase its work, and a what-if could be applied
// to figures that it wasn't meant for.
pub fn forget_past() {
  if not @what_if.is_empty() {
    toasts.show("Another tab changed the board, so the what-if was discarded.")
  }

  @history = History()
}
