// A deal as it stands in a form, where any part may still be blank.
import time { Date }
import unicode
import ./deal { Day, Deal, StayDays }
import ./dollars { Dollars, or_zero }

pub data Entry {
  address: Text = "",
  seller: Text = "",
  buyer: Text = "",
  day: Date? = none,
  deadline: Date? = none,
  price: Dollars? = none,
  payoff: Dollars? = none,
  stay_days: StayDays? = none,
  cash_needed: Dollars? = none,
  own_cash: Dollars? = none,
  housed_until: Date? = none,
}

pub fn Entry.from(deal: Deal) -> Entry {
  Entry {
    address: deal.address,
    seller: deal.seller,
    buyer: deal.buyer,
    day: Date.from_day_number(deal.day),
    deadline: deal.deadline.map(day => Date.from_day_number(day)),
    price: Dollars(deal.price),
    payoff: Dollars(deal.payoff),
    stay_days: deal.stay_days,
    cash_needed: Dollars(deal.cash_needed),
    own_cash: Dollars(deal.own_cash),
    housed_until: deal.housed_until.map(day => Date.from_day_number(day)),
  }
}

// This is none if the date or the price is blank, or any date is out of range.
pub fn Entry.to_deal(self) -> Deal? {
  Deal {
    address: unicode.trim(@address),
    seller: unicode.trim(@seller),
    buyer: unicode.trim(@buyer),
    day: try day_of(@day),
    deadline: if @deadline is some(date) { try day_of(date) } else { none },
    price: try @price?.amount,
    payoff: or_zero(@payoff),
    stay_days: @stay_days else 0,
    cash_needed: or_zero(@cash_needed),
    own_cash: or_zero(@own_cash),
    housed_until: if @housed_until is some(date) { try day_of(date) } else { none },
  }
}

// This is none for a date that's blank or out of range.
pub fn day_of(date: Date?) -> Day? { Day.of((try date).day_number()) }

test "a form that's saved untouched changes no figure" (any_deal: Deal) {
  deal = Deal {
    ..any_deal,
    address: "A",
    seller: "S",
    buyer: "B",
    stage: :under_contract,
    has_collapsed: false,
    agreed_day: none,
  }

  expect Entry.from(deal).to_deal() == deal
}
