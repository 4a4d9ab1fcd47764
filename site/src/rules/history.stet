// What Undo and Redo can take. The what-if is one of the steps, so its place among the saved
// changes is all that says when it's undone.
import ./board { Board }
import ./what_if { WhatIf }

const max_saved_changes = 200

// A saved change holds the board that taking the step would bring back.
type Step = saved_change(Frozen<Board>) | what_if(WhatIf)

// Each list has its latest step last. Between them they have at most one what-if, which isn't
// empty.
pub type History { done: List<Step> = [], undone: List<Step> = [] }

pub fn History.new() -> History { History {} }

// This is empty if nothing is supposed.
pub fn History.what_if(self) -> WhatIf {
  for step in @done {
    if step is :what_if(what_if) { return what_if }
  }

  Map()
}

pub fn History.can_undo(self) -> Bool { not @done.is_empty() }
pub fn History.can_redo(self) -> Bool { not @undone.is_empty() }
pub fn History.undoes_what_if(self) -> Bool { @done.last() is some(:what_if(_)) }
pub fn History.redoes_saved_change(self) -> Bool { @undone.last() is some(:saved_change(_)) }

// Replaces the what-if. If that supposes anything different, it becomes the latest step.
// Otherwise it's no step, though its parts may be in a new order.
pub fn History.suppose(edit self, what_if: WhatIf) {
  if what_if == @what_if() { return @amend(what_if) }
  @done.retain(step => step is :saved_change(_))
  if not what_if.is_empty() { @done.push(:what_if(what_if)) }
  @undone.clear()
}

// Adds a saved change to the board `before`. `left` is what it leaves of the what-if.
pub fn History.record(edit self, before: Board, left: WhatIf) {
  @amend(left)
  @done.push(:saved_change(Frozen.of(before)))
  @undone.clear()
  if @done.count(step => step is :saved_change(_)) > max_saved_changes {
    oldest = @done.find_where(step => step is :saved_change(_)) else panic("there's a saved change")
    _ = @done.remove(oldest)
  }
}

// Replaces the what-if, and leaves it in its place.
fn History.amend(edit self, what_if: WhatIf) {
  at = @done.find_where(step => step is :what_if(_)) else return
  if what_if.is_empty() { _ = @done.remove(at) } else { @done[at] = :what_if(what_if) }
}

// Each takes the board that's saved now, and returns the one to save in its place, if there is one.
pub fn History.undo(edit self, board: Board) -> Board? {
  move_step(edit @done, edit @undone, board)
}

pub fn History.redo(edit self, board: Board) -> Board? {
  move_step(edit @undone, edit @done, board)
}

fn move_step(edit from: List<Step>, edit to: List<Step>, board: Board) -> Board? {
  step = try from.pop()
  :saved_change(other) = step else {
    to.push(step)
    return none
  }

  to.push(:saved_change(Frozen.of(board)))
  other.value
}
