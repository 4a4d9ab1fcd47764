// Closings are expected on business days. Today is Monday, March 1, 2027.
import test_tabs { css, wait }
import time { Date }
import ../rules/board { Board }
import ../rules/deal { Day, Deal }
import ../rules/helpers { board_of, elm, march, oak }
import ./pages { deal_dates, findings, has_what_if, limits, markers, open_board, status, verdict }

with test_tabs

fn on(date: Str) -> Day { (Date.parse(date) else panic("it's a date")).day_number() }

fn with_sunday_deadline(day: Day) -> Board {
  board_of([elm(day: day), Deal { ..oak(day: day), deadline: march(7) }], [(1, 2)])
}

test "a Friday sale with a Sunday deadline behind it can't slip at all" {
  tab = open_board(with_sunday_deadline(march(5)))
  expect limits(tab)[0] == "Any delay leaves someone worse off."
  tab.type("Days of delay", "1")
  expect tab.texts(css(".control output")) == ["Mar 8, 3 days later"]
  expect verdict(tab) == "2 closings move · 1 household worse off"
  expect findings(tab) == ["1 day past the deadline to buy 2 Oak Road"]
  tab.click("Keep changes")
  tab.click("1 Elm Street")
  expect deal_dates(tab) == ["Agreed for Mar 8"]
  tab.click("Done")
  tab.press_in(css("#track-1 .marker"), "left")
  expect tab.is_visible("Not saved. Supposing 1 Elm Street is set for Mar 5.")
}

test "a Thursday sale with a Sunday deadline behind it can slip a day" {
  tab = open_board(with_sunday_deadline(march(4)))
  expect limits(tab)[0] == "It can slip 1 day with nobody worse off."
}

const moved = "Moved to the next business day"

test "a deal that's agreed for a weekend or a holiday is moved, and keeps its agreed day" {
  (agreed, shown, standing) = each(
    ("2027-02-27", "Agreed for Feb 27; Expected Mar 1", moved),
    ("2027-03-06", "Agreed for Mar 6; Expected Mar 8", moved),
    ("2027-05-29", "Agreed for May 29; Expected Jun 1", moved),
    ("2027-07-03", "Agreed for Jul 3; Expected Jul 6", moved),
    ("2027-11-25", "Agreed for Nov 25, 2027; Expected Nov 26, 2027", moved),
    ("2027-06-18", "Agreed for Jun 18", "On schedule"),
    ("2027-12-24", "Agreed for Dec 24, 2027", "On schedule"),
    ("2027-02-26", "Agreed for Feb 26; Expected Mar 1", "3 days overdue"),
    ("2027-02-21", "Agreed for Feb 21; Expected Mar 1", "8 days overdue"),
  )
  tab = open_board(board_of([elm(day: on(agreed))], []))
  tab.click("1 Elm Street")
  expect deal_dates(tab).join("; ") == shown and status(tab) == standing
}

test "on a Saturday, Friday's deal is a day overdue, and can't be moved to before Monday" {
  tab = open_board(board_of([elm()], []))
  wait(120h)
  expect markers(tab) == ["Mar 8"] and tab.texts(css(".note")) == ["1 day overdue"]
  tab.press_in(css(each(".marker", "#delay")), "left")
  expect markers(tab) == ["Mar 8"] and not has_what_if(tab)
}
