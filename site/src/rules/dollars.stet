// A sum as it's typed or pasted into a field, where a plain decimal wouldn't take a dollar sign.
import ./deal { Amount, Usd }

pub data Dollars { amount: Amount }

pub fn Dollars.new(amount: Amount) -> Dollars { Dollars { amount } }

// A blank field counts as nothing.
pub fn or_zero(typed: Dollars?) -> Amount { typed?.amount else 0 }

pub Dollars is Shown {
  fn text(self) -> Text {
    "{(@amount.units / 100).with_commas()}.{(@amount.units % 100).zero_pad(2)}"
  }
}

pub Dollars is FromText {
  misfit = "must be dollars and cents, such as 1,250.50"

  fn read(text: Str) -> Dollars? {
    figure = text.trim().strip_prefix("$") else text.trim()
    (whole, cents) = figure.trim().cut('.')

    // "12,50" was surely not meant as 1,250, nor "250.000" as 250.
    if not has_commas_in_place(whole) or (cents?.size else 0) > 2 { return none }
    digits = whole.replace(",", "")
    amount = try Usd.read(if cents is some(places) { "{digits}.{places}" } else { digits })
    Dollars(try Amount.of(amount))
  }
}

fn has_commas_in_place(whole: Str) -> Bool {
  whole.split(',').list()[1..].all(group => group.size == 3)
}

expect Dollars.read(" $1,250.5 ") == Dollars(1_250.50)
expect Dollars.read(each("12,50", "1.005", "-5", "$", "1.2,3", "10,000,000,000.01")) is none
expect Dollars.read("250.000") is none

test "a sum reads back as it's shown" (amount: Amount) {
  expect Dollars.read("{Dollars(amount)}") == Dollars(amount)
}

test "a sum is never taken for another, however it's punctuated" (amount: Amount) {
  // Most sums that people type are round.
  unit = each(1, 100, 1_000, 100_000)
  sum: Amount = Usd.units(amount.units / unit * unit)
  (thousands, point) = each((",", "."), (".", ","), (" ", ","), ("'", "."), ("", ","), ("", "."))
  whole = (sum.units / 100).with_commas().replace(",", thousands)
  cents = if unit == 1 { "{point}{(sum.units % 100).zero_pad(2)}" } else { "" }
  expect Dollars.read("{whole}{cents}").map(read => read.amount == sum) else true
}
