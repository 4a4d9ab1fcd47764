// What a board leads to: when deals close, where the money goes and what's held up.
import time { DayNumber }
import ./board { Board, is_closed_by }
import ./calendar { arrival, business_day_from, has_arrived, is_business_day, is_first_from }
import ./deal { Day, Deal, DealId, Usd }
import ./funding {
  can_carry, cents_in, cents_left, cents_out, cents_wanted, is_shared_out, paid_out, payouts,
  received, spends_once,
}
import ./links { Link, chain, depends_on, holds_upstream, wait_for_each_other }
import ./schedule {
  Closing, closing_order, goes_by_day, is_scheduled, lists_circle, names_cause, puts_sales_first,
}
import ./timetable {
  later_is_possible, possible_for_wires, stays_in_time, Timetable, are_open_wires, as_it_counts,
  is_in_time, is_no_later, is_put_off, is_possible, proceeds_come_first, waits_for_all, earliest,
  is_earliest, open_wires, wait_for_wires,
}

part proofs/forecast
part proofs/payouts

pub type Forecast {
  pub readonly board: Board,
  pub readonly today: Day,
  // These are in the proposed order.
  pub readonly closings: Map<DealId, Closing>,
  pub readonly paid: List<Link>,
  pub readonly days: Timetable,
  // These go down each chain, so that one round settles most delays.
  wires: List<Link>,
}
  claim is_earliest(@board, @today, @days)
  claim are_open_wires(@board, @wires)
  claim spends_once(@board.deals, @paid)
  claim is_shared_out(@board.deals, @board.links, @paid)
  // Each deal has one closing, under its own id, with the right day and circle.
  claim every id, _ in @board.deals { @closings.has(id) }
  claim every id, closing in @closings { closing.id == id and is_scheduled(@board, @days, closing) }
  claim every _, closing in @closings { names_cause(@board, @today, @days, closing) }
  claim every _, closing in @closings { lists_circle(@board.links, closing) }
  claim puts_sales_first(@board, @closings.values())
  claim goes_by_day(@closings.values())

pub fn Forecast.new(board: Board, today: Day) -> Forecast {
  claim identical(result.board, board) and result.today == today
  claim result.paid == payouts(board.deals, board.links)

  days = earliest(board, today)
  closings = Map.of(closing_order(board, today, days), closing => (closing.id, closing))
  wires = open_wires(board).sorted_by(wire => closings[wire.sale].depth)
  Forecast { board, today, closings, paid: payouts(board.deals, board.links), days, wires }
}

pub fn Forecast.deal(self, id: DealId) -> read Deal { @board.deal(id) }

pub fn Forecast.closing(self, id: DealId) -> read Closing {
  @closings.get(id) else panic("every deal has a closing")
}

// A deal is kept from closing until this day, and these are everyone's days as a result.
pub data Delay { deal: DealId, until: Day, days: Frozen<Timetable> }

// Delays a deal until a business day. That's much cheaper than making a new forecast.
pub fn Forecast.delay(self, id: DealId, until: Day) -> Delay {
  claim result.deal == id and result.until == until
  claim if @board.deals.get(id)?.is_closed() == false and is_business_day(until) {
    is_delay(self, result)
  }

  var days = copy @days
  days[id] = max(days[id], until)
  held_up = @wires.filter(wire => @closing(wire.sale).waits_for.has(id))
  spec before = days
  wait_for_wires(edit days, held_up)
  proof if @board.deals.get(id)?.is_closed() == false and is_business_day(until) {
    held_up_is_enough(self, id, until, held_up, before, days)
  }

  Delay { deal: id, until, days: Frozen.of(days) }
}

pub spec fn is_delay(plan: Forecast, delay: Delay) -> Bool {
  is_earliest_after(plan, delay.deal, delay.until, delay.days.value)
}

// These are the earliest days that keep the deal until then. Only those that wait for it move.
pub spec fn is_earliest_after(plan: Forecast, id: DealId, until: Day, days: Timetable) -> Bool {
  is_possible(plan.board, plan.today, days)
    and days.get(id) is some(day)
    and day >= until
    and (every other: Timetable {
      if is_possible(plan.board, plan.today, other) and other.get(id) is some(it) and it >= until {
        is_no_later(days, other)
      }
    })
    and every other, closing in plan.closings {
      closing.waits_for.has(id) or days.get(other) == plan.days.get(other)
    }
}

// A deal's day after any delay.
pub fn Forecast.closing_day(self, id: DealId, delay: Delay?) -> DayNumber? {
  day = try @closing(id).day
  if delay is some(late) { late.days[id] } else { day }
}

pub type Payment = at_the_table | arrives(DayNumber)

// This is none for a link with no days to wire, or whose sale has no date.
pub fn Forecast.payment(self, link: Link) -> Payment? {
  if link.wire_days == 0 { return none }
  sale = @closing(link.sale)
  sold = try sale.day
  if sale.joint.has(link.purchase) {
    :at_the_table
  } else {
    :arrives(arrival(sold, link.wire_days))
  }
}

// Whether a link's sale has yet to close, or its proceeds arrive after today.
pub fn Forecast.is_awaited(self, link: Link) -> Bool {
  spec sold = @deal(link.sale)
  claim result != (sold.stage == :closed and has_arrived(sold.day, link.wire_days, @today))

  sale = @deal(link.sale)
  not sale.is_closed() or arrival(sale.day, link.wire_days) > @today
}

// What a buyer will still lack when all of their sales have paid.
pub fn Forecast.shortfall(self, id: DealId) -> Usd {
  spec deal = @deal(id)
  spec cents_in_hand = deal.own_cash.units + cents_in(@paid, id)
  claim result.units
    == if deal.is_pending() { max(deal.cash_needed.units - cents_in_hand, 0) } else { 0 }

  if not @deal(id).is_pending() { return 0 }
  max(@deal(id).cash_gap() - received(@paid, id), 0)
}

// What a seller keeps, after the purchases that their sale funds.
pub fn Forecast.left_over(self, id: DealId) -> Usd {
  claim result >= 0 and result.units + cents_out(@paid, id) == @deal(id).proceeds().units

  @deal(id).proceeds() - paid_out(@paid, id)
}

// What's missing at a deal's closing table, from its buyer and its seller together.
pub fn Forecast.money_missing(self, id: DealId) -> Usd {
  claim result.units == cents_missing(self, id)

  if @deal(id).is_pending() { @shortfall(id) + @deal(id).seller_shortfall() } else { 0 }
}

// What a deal's buyer and its seller lack, if it's still heading for a closing.
pub spec fn cents_missing(forecast: Forecast, id: DealId) -> Int {
  deal = forecast.board.deals.get(id) else return 0
  if not deal.is_pending() { return 0 }
  max(deal.cash_needed.units - deal.own_cash.units - cents_in(forecast.paid, id), 0)
    + max(deal.payoff.units - deal.price.units, 0)
}

// The one thing most worth knowing about a deal. An id is that of the deal that's the cause.
pub type Standing =
  | closed
  | collapsed
  | stalled(DealId)
  | short(Usd)
  | late(Int)
  | held_up(DealId)
  | pushed(DealId, Int)
  | overdue(Int)
  | moved
  | on_track

pub fn Forecast.standing(self, id: DealId) -> Standing {
  claim if result is :short(sum) { sum.units == cents_missing(self, id) }

  claim if result is :pushed(cause, days) {
    cause != id
      and cause == @closing(id).decided_by
      and days > 0
      and @closing(id).day == @deal(id).day + days
  }

  // A deal that's on the first business day from its agreed day is never overdue.
  spec is_first = @closing(id).day is some(day) and is_first_from(@deal(id).day, day)
  claim if result is :moved { is_first and not is_business_day(@deal(id).day) }
  claim if result is :overdue(days) { not is_first and days > 0 and @deal(id).day + days == @today }

  // A deal is on track just when it keeps its day, and nobody it waits for is short.
  claim (result is :on_track)
    == (@deal(id).is_pending()
      and @closing(id).day == @deal(id).day
      and (if @deal(id).deadline is some(deadline) { @deal(id).day <= deadline })
      and every other in @closing(id).waits_for { cents_missing(self, other) == 0 })

  (deal, closing) = (@deal(id), @closing(id))
  if deal.is_closed() { return :closed }
  if deal.has_collapsed { return :collapsed }
  day = closing.day else return :stalled(closing.decided_by)
  if @money_missing(id) > 0 { return :short(@money_missing(id)) }
  if deal.deadline is some(deadline) and day > deadline { return :late(day - deadline) }
  for other in closing.waits_for {
    if @money_missing(other) > 0 { return :held_up(other) }
  }

  if closing.decided_by != id { return :pushed(closing.decided_by, day - deal.day) }
  if day > business_day_from(deal.day) { return :overdue(@today - deal.day) }
  if day > deal.day { :moved } else { :on_track }
}

// The deals in their chains, each in closing order. A deal with no links is a chain of one.
pub fn Forecast.chains(self) -> List<List<DealId>> {
  claim every id, _ in @board.deals {
    any ids in result { ids.has(id) }
  }

  claim every ids in result {
    every link in @board.links { ids.has(link.sale) == ids.has(link.purchase) }
  }

  var found = List<List<DealId>>()
  for id, _ in @board.deals {
    if found.any(ids => ids.has(id)) { continue }
    members = chain(@board.links, id)
    in_order = @closings.keys().filter(other => members.has(other))
    prove every other, _ in @board.deals { in_order.has(other) == members.has(other) }
    found.push(in_order)
  }

  found
}

// The circles that still have to be brought to one table.
pub fn Forecast.joint_closings(self) -> List<List<DealId>> {
  // Every deal that needs a joint closing is flagged.
  claim every id, closing in @closings {
    if needs_joint_closing(@board, closing) {
      any group in result { group.has(id) }
    }
  }

  // A flag has only such deals, and is the whole circle of each.
  claim every group in result {
    group.size > 1 and every id in group {
      @closings.get(id) is some(closing)
        and needs_joint_closing(@board, closing)
        and closing.joint == group
    }
  }

  // No circle is flagged twice.
  claim result.all_distinct(group => group.first())

  leaders = @closings.values().filter(closing => @leads_circle(closing))
  prove every _, closing in @closings {
    if needs_joint_closing(@board, closing) {
      any leader in leaders { leader.joint.has(closing.id) }
    }
  } by {
    circle_has_leader(self, closing)
  }

  prove every leader in leaders {
    every id in leader.joint {
      @closings.get(id) is some(closing)
        and needs_joint_closing(@board, closing)
        and closing.joint == leader.joint
    }
  } by {
    member_follows_leader(self, leader, id)
  }

  prove leaders.all_distinct(leader => leader.id)

  leaders.map(leader => leader.joint)
}

// Each circle that can still close is listed by its first member.
fn Forecast.leads_circle(self, closing: Closing) -> Bool {
  closing.is_joint()
    and closing.joint.first() == closing.id
    and closing.day is not none
    and not @deal(closing.id).is_closed()
}

// The deal can still close, and waits for some other deal that waits for it.
spec fn needs_joint_closing(board: Board, closing: Closing) -> Bool {
  board.deals.get(closing.id)?.is_closed() == false
    and closing.day is not none
    and any other: DealId {
      other != closing.id and wait_for_each_other(board.links, closing.id, other)
    }
}
