// How the page words its figures and findings.
import locale
import time
import ./rules/board { Board, Refusal }
import ./rules/deal { Deal, DealId, Usd, first_day }
import ./rules/forecast { Forecast, Payment, Standing }
import ./rules/troubles { Harm, Trouble }
import ./rules/what_if { Consequences, WhatIf }

pub fn money(amount: Usd) -> Text { locale.money(amount, "USD") }

pub fn days(count: Int) -> Text { count.with_noun("day", "days") }

// The year is left out for a day that's within about six months.
pub fn date(day: Int, today: Int) -> Text {
  is_near = (day - today).abs() <= 180
  locale.date(time.Date.from_day_number(day), if is_near { :month_and_day } else { :medium })
}

pub fn closing_date(day: Int?, today: Int) -> Text {
  day.map(known => date(known, today)) else "No date"
}

pub fn standing(forecast: Forecast, found: Standing) -> Text {
  match found {
    :closed => "Closed"
    :collapsed => "Fell through"
    :stalled(cause) => "Stalled by {forecast.deal(cause).address}"
    :short(amount) => "{money(amount)} short"
    :late(count) => "{days(count)} past its deadline"
    :held_up(cause) => "At risk: {forecast.deal(cause).address} is short"
    :pushed(cause, count) => "Waits {days(count)} for {forecast.deal(cause).address}"
    :overdue(count) => "{days(count)} overdue"
    :moved => "Moved to the next business day"
    :on_track => "On schedule"
  }
}

pub fn tone(found: Standing) -> Literal {
  match found {
    :closed | :moved | :on_track => "success"
    :collapsed | :stalled(_) | :short(_) | :late(_) => "danger"
    :held_up(_) | :pushed(_, _) | :overdue(_) => "warning"
  }
}

pub fn payment(found: Payment, today: Int) -> Text {
  match found {
    :at_the_table => "Paid at the table"
    :arrives(day) => "Arrives {date(day, today)}"
  }
}

pub fn households(count: Int) -> Text { count.with_noun("household", "households") }

pub fn harm(found: Harm) -> Text {
  match found {
    :short(amount) | :underwater(amount) => "{money(amount)} short"
    :late(some(count)) => "{days(count)} past the deadline"
    :late(none) => "Will miss the deadline"
    :unhoused(_, some(nights)) => "Nowhere to stay for {nights.with_noun("night", "nights")}"
    :unhoused(_, none) => "Nowhere to stay"
    :stopped => "Can no longer buy"
  }
}

// The rest of a sentence that begins with the harm.
pub fn circumstances(forecast: Forecast, trouble: Trouble) -> Text {
  deal = forecast.deal(trouble.deal)
  match trouble.harm {
    :short(_) => "of the cash to buy {deal.address}"
    :underwater(_) => "of what they owe on {deal.address}"
    :late(_) => "to buy {deal.address}"
    :unhoused(from, some(_)) =>
      "from {date(from, forecast.today)}, before moving into {deal.address}"
    :unhoused(from, none) => "from {date(from, forecast.today)}, since {deal.address} can't close"
    :stopped => deal.address
  }
}

pub fn suppositions(plan: Forecast, what_if: WhatIf) -> Text {
  var parts = List<Text>()
  for id, supposition in what_if {
    address = plan.board.deals.get(id)?.address else continue
    if supposition.day is some(day) { parts.push("{address} is set for {date(day, plan.today)}") }
    if supposition.cut > 0 {
      parts.push("{address} sells for {money(supposition.cut)} less")
    }

    if supposition.collapses { parts.push("{address} falls through") }
  }

  parts.join("; ")
}

pub fn consequences(found: Consequences) -> Text {
  var parts = List<Text>()
  if found.closings_moved > 0 {
    parts.push(found.closings_moved.with_noun("closing moves", "closings move"))
  }

  if found.deals_stopped > 0 {
    parts.push("{found.deals_stopped.with_noun("deal", "deals")} can't close")
  }

  hurt = found.households_hurt
  parts.push(if hurt == 0 { "Nobody is worse off" } else { "{households(hurt)} worse off" })
  if found.troubles_solved > 0 {
    parts.push(found.troubles_solved.with_noun("problem goes away", "problems go away"))
  }

  parts.join(" · ")
}

const ask_for_earlier_day = "Enter today's date or an earlier one."

// What's said of a closing's date that's blank or out of range.
pub fn unfit_closing_day(typed: time.Date?) -> Text {
  is_too_early = typed is some(known) and known.day_number() < first_day
  if is_too_early { "Enter a date in 2000 or later." } else { ask_for_earlier_day }
}

pub const changed_elsewhere =
  "Another tab has just changed this deal. Saving replaces its figures with these."

fn sale(deal: Deal) -> Text { "The sale of {deal.address} by {deal.seller}" }

pub fn repeated_sale(deal: Deal) -> Text { "{sale(deal)} is on the board more than once." }

pub fn refusal(board: Board, reason: Refusal, today: Int) -> Text {
  match reason {
    :missing => "That's no longer on the board."
    :already_closed(id) => "{board.deal(id).address} has closed. Reopen it to change it."
    :needs_closing => "A deal is closed by recording its closing."
    :already_entered(id) => "{sale(board.deal(id))} is already on the board."
    :repeated(id) => repeated_sale(board.deal(id))
    :linked_to_itself => "A home's sale can't pay for the same home."
    :already_linked => "Those two deals are linked already."
    :collapsed(id) => "{board.deal(id).address} has fallen through."
    :not_financed(id) => "{board.deal(id).address} isn't financed yet."
    :sale_still_open(id) => "The sale of {board.deal(id).address} has to close first."
    :before_sale(id) => "That's before the sale of {board.deal(id).address} closed."
    :not_arrived(id, day) =>
      "The proceeds of {board.deal(id).address} don't arrive until {date(day, today)}."
    :after_today => ask_for_earlier_day
    :buyer_short(id, amount) => "The buyer of {board.deal(id).address} is {money(amount)} short."
    :seller_short(id, amount) =>
      "The seller of {board.deal(id).address} owes {money(amount)} more than its price."
    :proceeds_spent(id) =>
      "{board.deal(id).address} has closed with linked proceeds. Reopen it first."
    :not_closed(id) => "{board.deal(id).address} is no longer closed."
    :after_purchase(id) => "That's after {board.deal(id).address} closed with linked proceeds."
    :arrives_after(id, day) => "The proceeds wouldn't arrive until {date(day, today)}, after {board.deal(id).address} closed."
    :payoff_over(id, most) =>
      "Proceeds were spent on {bought_with(board, id)}, so the payoff can't be over {money(most)}."
  }
}

fn bought_with(board: Board, sale: DealId) -> Text {
  board.links
    .filter(link => link.sale == sale and link.amount > 0)
    .map(link => board.deal(link.purchase).address)
    .join(" and ")
}
