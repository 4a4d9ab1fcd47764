// The board as it would be after the what-if, and the ways to change that what-if.
import ./clock
import ./desk
import ./rules/calendar { business_day_from }
import ./rules/deal { Amount, Day, DealId, last_day }
import ./rules/timetable { earliest }
import ./rules/what_if { Supposition, WhatIf, suppose, troubles_after, try_out }
import ./saved

var chosen: DealId? = none

pub live is_anything = not desk.what_if.is_empty()
pub live outlook = if @is_anything { try_out(saved.plan, desk.what_if) } else { saved.plan }
pub live troubles = troubles_after(saved.plan, @outlook)

// The deals that a what-if can be about, and the one that its controls are for.
pub live pending = saved.board.deals.keys().filter(id => saved.board.deal(id).is_pending())

pub live subject: DealId? = if @chosen is some(id) and @pending.has(id) {
  id
} else {
  @pending.first()
}

pub fn choose(id: DealId) { @chosen = id }

pub fn about(id: DealId) -> Supposition { desk.what_if.get(id) else Supposition {} }

pub fn set(id: DealId, supposition: Supposition) {
  desk.suppose(amended(desk.what_if, id, supposition))
}

fn amended(take what_if: WhatIf, id: DealId, supposition: Supposition) -> WhatIf {
  if supposition == Supposition {} {
    what_if.retain((other, _) => other != id)
  } else if @pending.has(id) {
    what_if[id] = supposition
  }

  what_if
}

// Moves a deal from the day that its control showed. One that's waiting for another can't come
// forward, and trying mustn't make its agreed day later. So a day that it waits through anyway
// supposes nothing. A weekend or a holiday stands for the next business day.
pub fn set_day(id: DealId, from: Int, wanted: Int) {
  day: Day = business_day_from(wanted.clamp(clock.today, last_day))
  planned = saved.plan.closings.get(id)?.day else return
  var next = copy desk.what_if
  if saved.board.deal(id).day <= day <= max(from, planned) {
    next = amended(next, id, Supposition { ..about(id), day: none })

    // The rest of the what-if may have freed it to close sooner, and then it needs holding here.
    if waits_until(next, id, day) { return desk.suppose(next) }
  }

  desk.suppose(amended(next, id, Supposition { ..about(id), day }))
}

// `what_if` differs from the current one only in a day, so it stalls the same deals. Its days alone
// are much quicker to work out than its whole forecast.
fn waits_until(what_if: WhatIf, id: DealId, day: Day) -> Bool {
  @outlook.closing(id).day is not none
    and earliest(suppose(saved.board, what_if), clock.today)[id] >= day
}

pub fn set_cut(id: DealId, cut: Amount) {
  set(id, Supposition { ..about(id), cut: min(cut, saved.board.deal(id).price) })
}

pub fn set_collapse(id: DealId, collapses: Bool) { set(id, Supposition { ..about(id), collapses }) }

pub fn discard() { desk.suppose(Map()) }

pub fn keep() {
  kept = copy desk.what_if
  discard()
  desk.change(board => board = suppose(board, kept))
}
