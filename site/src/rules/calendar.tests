fn day_of(year: Int, month: Int, day: Int) -> DayNumber {
  (Date.of(year, month, day) else panic("the date exists")).day_number()
}

fn weekday(day: DayNumber) -> Int { Date.from_day_number(day).weekday() }

fn days_of(year: Int) -> List<DayNumber> {
  first = day_of(year, 1, 1)
  List.filled_by(day_of(year + 1, 1, 1) - first, i => first + i)
}

// Every Monday of a month, say.
fn all_in(year: Int, month: Int, wanted: Int) -> List<DayNumber> {
  days_of(year).filter(day => Date.from_day_number(day).month == month and weekday(day) == wanted)
}

// A year's holidays, counted out as README.md words them.
fn slow_holidays(year: Int) -> List<DayNumber> {
  var found = List<DayNumber>()
  for (month, date) in [(1, 1), (6, 19), (7, 4), (11, 11), (12, 25)] {
    day = day_of(year, month, date)
    found.push(if weekday(day) == 7 { day + 1 } else { day })
  }

  found.push(all_in(year, 1, 1)[2])
  found.push(all_in(year, 2, 1)[2])
  found.push(all_in(year, 5, 1).reversed()[0])
  found.push(all_in(year, 9, 1)[0])
  found.push(all_in(year, 10, 1)[1])
  found.push(all_in(year, 11, 4)[3])
  found
}

// The calendar repeats after 400 years.
test "in every year, business days are the weekdays that aren't holidays" {
  for year in 2000..2400 {
    holidays = slow_holidays(year)
    for day in days_of(year) {
      expect is_business_day(day) == (weekday(day) <= 5 and not holidays.has(day))
    }
  }
}

test "in 2027, July 4 is kept on the Monday, and the two on Saturdays aren't moved" {
  expect days_of(2027)
      .filter(day => weekday(day) <= 5 and not is_business_day(day))
      .map(day => "{Date.from_day_number(day)}".replace("2027-", ""))
      .join(" ")
    == "01-01 01-18 02-15 05-31 07-05 09-06 10-11 11-11 11-25"
}

test "a step crosses a long weekend either way" {
  (friday, tuesday) = (day_of(2027, 5, 28), day_of(2027, 6, 1))
  expect step_from(friday + each(0..4), :later) == tuesday
  expect step_from(tuesday - each(0..4), :earlier) == friday
  expect business_day_from(friday) == friday and business_day_from(friday + 1) == tuesday
}

test "a wire counts the business days after its sale, and one with none arrives at once" {
  (friday, saturday) = (day_of(2027, 5, 28), day_of(2027, 5, 29))
  expect arrival(saturday, 0) == saturday
  expect arrival(each(friday, saturday), 1) == day_of(2027, 6, 1)
  expect arrival(friday, 10) == day_of(2027, 6, 14)
}
