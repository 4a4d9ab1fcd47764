// The stretch of the calendar that a timeline shows.
import time
import ./calendar { is_business_day }
import ./deal { Day, DealId }
import ./forecast { Forecast }

const least_ahead = 35
const most_ahead = 400
const most_behind = 14

// There's room for a marker at the left, and for dragging at the right.
const margin_before = 3
const margin_after = 8

pub data Span { first: Int, last: Int } where first < last

pub fn Span.covering(forecast: Forecast, ids: [DealId]) -> Span {
  today: Int = forecast.today
  var first = today, last = today + least_ahead
  for id in ids {
    deal = forecast.deal(id)
    first = min(first, deal.day)
    last = max(last, forecast.closing(id).day else deal.day)
  }

  Span {
    first: max(first, today - most_behind) - margin_before,
    last: min(last, today + most_ahead) + margin_after,
  }
}

pub fn Span.size(self) -> Int { @last - @first + 1 }

pub fn Span.has(self, day: Int) -> Bool { @first <= day <= @last }

// How far across the middle of a day is. A day outside the span is drawn just inside its edge.
pub fn Span.percent(self, day: Int) -> F64 {
  shown = if @has(day) { day } else { day.clamp(@first + 2, @last - 2) }
  (F64(shown - @first) + 0.5) * 100.0 / F64(@size())
}

// The days that fall on this weekday, where 1 is Monday.
pub fn Span.each_week(self, weekday: Int) -> List<Int> {
  List
    .filled_by(@size(), i => @first + i)
    .filter(day => time.Date.from_day_number(day).weekday() == weekday)
}

// The holidays that aren't on a weekend.
pub fn Span.holidays(self) -> List<Int> {
  List
    .filled_by(@size(), i => @first + i)
    .filter(day => time.Date.from_day_number(day).weekday() <= 5 and not is_business_day(day))
}
