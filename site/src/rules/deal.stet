// A deal is one home changing hands. It's a sale to one household and a purchase to another.
import json { Json }
import ./spelling { name_key }

pub type Usd = Decimal(2)

// A sum that someone enters. The limit keeps every total far from overflowing.
pub type Amount = Usd where 0 <= it <= 10_000_000_000, "Enter from $0 to $10 billion."

// Days are counted from January 1, 1970. These two are the ends of the years 2000 to 2199.
pub const first_day = 10_957
pub const last_day = 84_005

pub type Day = Int where first_day <= it <= last_day
pub type StayDays = Int where 0 <= it <= 365, "Enter from 0 to 365 days."

pub type DealId = distinct Int
pub type Deals = Map<DealId, Deal>

// A seller and an address, as they read. Deals that have the same key are the same sale.
pub type SaleKey = (Text, Text)

pub table Stage  | label: Str {
  under_contract | "Under contract"
  inspected      | "Inspected"
  financed       | "Financed"
  closed         | "Closed"
}

pub data Deal {
  address: Text,
  seller: Text,
  buyer: Text,
  stage: Stage = :under_contract,
  has_collapsed: Bool = false,
  // The day agreed for closing or, once the deal has closed, the day that it did.
  day: Day,
  // The day that had been agreed, which a closed deal keeps in case it's reopened.
  agreed_day: Day? = none,
  deadline: Day? = none,
  price: Amount,
  // What comes out of the price before the seller sees any: their mortgage and their costs.
  payoff: Amount = 0,
  // How long the seller stays on after closing, which is also how long the buyer waits for keys.
  stay_days: StayDays = 0,
  cash_needed: Amount = 0,
  own_cash: Amount = 0,
  // The day that the buyer has to leave a rental, or any other place that isn't on the board.
  housed_until: Day? = none,
}

pub Deal is Json

pub fn Deal.is_closed(self) -> Bool { @stage == :closed }

pub fn Deal.closed_on(self, day: Day) -> Deal {
  claim result == Deal { ..self, stage: :closed, day, agreed_day: result.agreed_day }
  claim result.reopened() == Deal { ..self, stage: :financed, agreed_day: none }

  Deal { ..self, stage: :closed, day, agreed_day: @day }
}

// A deal that was saved without its agreed day stays on the day that it closed.
pub fn Deal.reopened(self) -> Deal {
  claim result == Deal { ..self, stage: :financed, day: result.day, agreed_day: none }

  Deal { ..self, stage: :financed, day: @agreed_day else @day, agreed_day: none }
}

// Whether the deal is still heading for a closing.
pub fn Deal.is_pending(self) -> Bool {
  claim result == (@stage is :under_contract | :inspected | :financed and not @has_collapsed)

  not @is_closed() and not @has_collapsed
}

// A deal that fell through is no longer a sale.
pub fn Deal.sale_key(self) -> SaleKey? {
  if @has_collapsed { none } else { (name_key(@seller), name_key(@address)) }
}

// What the seller walks away with.
pub fn Deal.proceeds(self) -> Amount { max(@price - @payoff, 0) }

// What the seller has to find when the price doesn't cover what they owe.
pub fn Deal.seller_shortfall(self) -> Amount {
  claim @price + result == @payoff + @proceeds()
  claim result == 0 or @proceeds() == 0

  max(@payoff - @price, 0)
}

// What the buyer needs from sales, once their own cash is in.
pub fn Deal.cash_gap(self) -> Amount {
  claim if @own_cash >= @cash_needed { result == 0 } else { @own_cash + result == @cash_needed }

  max(@cash_needed - @own_cash, 0)
}

pub fn is_same_household(a: Str, b: Str) -> Bool { name_key(a) == name_key(b) }
