// The saved board's history, and the what-if that's being tried on it.
import extra/undo { History }
import widgets/toasts
import ./clock
import ./rules/board { Board, Refusal }
import ./rules/calendar { business_day_from }
import ./rules/deal { Amount, Day, DealId, last_day }
import ./rules/what_if { Supposition, WhatIf, suppose, troubles_after, try_out }
import ./saved
import ./words

var history = History<Board>.new(max_steps: 200)

pub var what_if: WhatIf = Map()
var chosen: DealId? = none

// How many of the history's steps came after the what-if was last changed.
var steps_since_what_if = 0

// What Undo has taken, with the latest last. The history keeps the board for a saved change.
type Undone = saved_change | what_if(WhatIf)

var undone: List<Undone> = []

// The board as it would be after the what-if.
pub live is_supposing = not @what_if.is_empty()
pub live outlook = if @is_supposing { try_out(saved.plan, @what_if) } else { saved.plan }
pub live troubles = troubles_after(saved.plan, @outlook)

// The deals that a what-if can be about, and the one that its controls are for.
pub live pending = saved.board.deals.keys().filter(id => saved.board.deal(id).is_pending())

pub live subject: DealId? = if @chosen is some(id) and @pending.has(id) {
  id
} else {
  @pending.first()
}

pub live can_undo = @is_supposing or @history.can_undo()
pub live can_redo = not @undone.is_empty()

// Saves a change as one step that can be undone. It returns false if this tab was out of date. The
// step ends what's supposed about a deal that's no longer pending, or whose figures it `replaces`.
pub fn attempt(make_change: fn(edit Board) fails Refusal, replaces: DealId? = none) -> Bool {
  if not saved.confirm_up_to_date() { return false }
  var next = copy saved.board
  @history.change(edit next, make_change)
  var left = copy @what_if
  left.retain((id, _) => id != replaces and next.deals.get(id)?.is_pending() == true)
  if next == saved.board {
    change_what_if(() => @what_if = left)
  } else {
    @what_if = left
    @steps_since_what_if += 1
    @undone.clear()
  }

  saved.write(next)
  true
}

// The same, but if the board refuses the change, this says why.
pub fn change(make_change: fn(edit Board) fails Refusal) -> ignorable Bool {
  attempt(make_change) catch refusal {
    toasts.show(words.refusal(saved.board, refusal, clock.today), kind: :warning)
    false
  }
}

// A what-if goes as a whole, once the changes that were saved after it have been undone.
pub fn undo() {
  has_later_step = @steps_since_what_if > 0 and @history.can_undo()
  if @is_supposing and not has_later_step {
    @undone.push(:what_if(@what_if))
    return @what_if.clear()
  }

  var earlier = copy saved.board
  if saved.confirm_up_to_date() and @history.undo(edit earlier) {
    @steps_since_what_if = max(@steps_since_what_if - 1, 0)
    @undone.push(:saved_change)
    saved.write(earlier)
  }
}

pub fn redo() {
  if @undone.last() is some(:saved_change) and not saved.confirm_up_to_date() { return }
  match @undone.pop() {
    some(:what_if(supposed)) => {
      @what_if = supposed
      @steps_since_what_if = 0
    }
    some(:saved_change) => {
      var later = copy saved.board
      @history.redo(edit later)
      @steps_since_what_if += 1
      saved.write(later)
    }
    none => {}
  }
}

// Once another tab has changed the board, Undo would erase its work, and a what-if could be applied
// to figures that it wasn't meant for.
pub fn forget_past() {
  @history.clear()
  @undone.clear()
  if @is_supposing {
    toasts.show("Another tab changed the board, so the what-if was discarded.")
  }

  discard()
}

pub fn choose(id: DealId) { @chosen = id }

pub fn supposition_about(id: DealId) -> Supposition { @what_if.get(id) else Supposition {} }

// Whatever the person does to the what-if goes through here. If that changes it, it's the latest
// thing for Undo, and there's nothing to redo.
fn change_what_if(make_change: fn()) {
  before = copy @what_if
  make_change()
  if @what_if == before { return }
  @steps_since_what_if = 0
  @undone.clear()
}

fn put_supposition(id: DealId, supposition: Supposition) {
  if supposition == Supposition {} {
    @what_if.retain((other, _) => other != id)
  } else if @pending.has(id) {
    @what_if[id] = supposition
  }
}

pub fn set_supposition(id: DealId, supposition: Supposition) {
  change_what_if(() => put_supposition(id, supposition))
}

// Moves a deal from the day that its control showed. One that's waiting for another can't come
// forward, and trying mustn't make its agreed day later. So a day that it waits through anyway
// supposes nothing. A weekend or a holiday stands for the next business day.
pub fn suppose_day(id: DealId, from: Int, wanted: Int) {
  day: Day = business_day_from(wanted.clamp(clock.today, last_day))
  planned = saved.plan.closings.get(id)?.day else return
  change_what_if(() => {
    if saved.board.deal(id).day <= day <= max(from, planned) {
      put_supposition(id, Supposition { ..supposition_about(id), day: none })

      // The rest of the what-if may have freed it to close sooner, and then it needs holding here.
      if @outlook.closing(id).day is some(expected) and expected >= day { return }
    }

    put_supposition(id, Supposition { ..supposition_about(id), day })
  })
}

pub fn suppose_cut(id: DealId, cut: Amount) {
  set_supposition(id, Supposition {
    ..supposition_about(id),
    cut: min(cut, saved.board.deal(id).price),
  })
}

pub fn suppose_collapse(id: DealId, collapses: Bool) {
  set_supposition(id, Supposition { ..supposition_about(id), collapses })
}

pub fn discard() { change_what_if(() => @what_if.clear()) }

pub fn keep() {
  kept = copy @what_if
  discard()
  change(it => it = suppose(it, kept))
}
