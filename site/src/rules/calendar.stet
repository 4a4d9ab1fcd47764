// Business days, which are the ones that a deal is expected on and that a wire takes.
import time { Date, DayNumber }

pub type WireDays = Int where 0 <= it <= 10, "Enter from 0 to 10 days."

// A weekday is from 1 for Monday to 7 for Sunday. A date that falls on a Sunday is kept on the
// Monday, which is the second row of each pair.
table is_holiday(month: Int, day: Int, weekday: Int) -> Bool {
  1     | 1       | _ => true
  1     | 2       | 1 => true
  6     | 19      | _ => true
  6     | 20      | 1 => true
  7     | 4       | _ => true
  7     | 5       | 1 => true
  11    | 11      | _ => true
  11    | 12      | 1 => true
  12    | 25      | _ => true
  12    | 26      | 1 => true
  // The third Mondays of January and February.
  1..=2 | 15..=21 | 1 => true
  // The last Monday of May, the first of September and the second of October.
  5     | 25..=31 | 1 => true
  9     | 1..=7   | 1 => true
  10    | 8..=14  | 1 => true
  // The fourth Thursday of November.
  11    | 22..=28 | 4 => true
  _     | _       | _ => false
}

pub fn is_business_day(day: DayNumber) -> Bool {
  date = Date.from_day_number(day)
  weekday = date.weekday()
  weekday <= 5 and not is_holiday(date.month, date.day, weekday)
}

// This day if it's a business day, and otherwise the next that is.
pub fn business_day_from(day: DayNumber) -> DayNumber {
  claim is_first_from(day, result)

  var found = day
  while not is_business_day(found) { found += 1 }
  found
}

pub spec fn is_first_from(day: Int, found: DayNumber) -> Bool {
  found >= day and is_business_day(found) and every other: DayNumber {
    if other >= day and is_business_day(other) { found <= other }
  }
}

pub type Direction = earlier | later

// The nearest other business day in that direction.
pub fn step_from(day: DayNumber, direction: Direction) -> DayNumber {
  if direction == :later { return business_day_from(day + 1) }
  var found: DayNumber = day - 1
  while not is_business_day(found) { found -= 1 }
  found
}

// The day that a sale's proceeds arrive.
pub fn arrival(sold: DayNumber, wire_days: WireDays) -> DayNumber {
  claim every day: DayNumber { (result <= day) == has_arrived(sold, wire_days, day) }

  var day = sold, count = 0
  while count < wire_days {
    invariant sold <= day and count == business_days_after(sold, day) and count <= wire_days

    day += 1
    if is_business_day(day) { count += 1 }
  }

  day
}

// By this day the sale has closed, and the wire has had its business days since.
pub spec fn has_arrived(sold: DayNumber, wire_days: WireDays, day: DayNumber) -> Bool {
  sold <= day and business_days_after(sold, day) >= wire_days
}

// The same, as code that can't panic, which is what a saved board has to be checked by.
pub fn is_in_by(sold: DayNumber, wire_days: WireDays, day: DayNumber) -> Bool {
  claim result == has_arrived(sold, wire_days, day)

  var count = 0
  for eve in sold..day {
    if is_business_day(eve + 1) { count += 1 }
  }

  sold <= day and count >= wire_days
}

spec fn business_days_after(start: DayNumber, end: DayNumber) -> Int {
  decreases max(end - start, 0)

  claim 0 <= result <= max(end - start, 0)

  if end <= start {
    0
  } else {
    business_days_after(start, end - 1) + Int(is_business_day(end))
  }
}

// A stretch of days has all the business days of one inside it.
pub proof fn wider_has_more(start: DayNumber, end: DayNumber, from: DayNumber, to: DayNumber) {
  require from <= start <= end <= to
  decreases to - from

  claim business_days_after(start, end) <= business_days_after(from, to)

  if end < to {
    wider_has_more(start, end, from, to - 1)
  } else if start < end {
    wider_has_more(start, end - 1, from, to - 1)
  }
}
