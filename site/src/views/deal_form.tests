import test_tabs { BrowserTab, css, open_tab, role }
import ../rules/helpers { anns_move, march, purchase, today }
import ./pages { click_each, deal_dates, fill_in_deal, findings, open_board, saved_board, status }

with test_tabs

// The sums are typed in each of the ways that people write them.
fn start_pine_row() -> BrowserTab {
  tab = open_tab("/")
  tab.click("Add deal")
  fill_in_deal(tab, Deal { ..purchase("Walter Finch", " 2 Pine Row ", march(30)), seller: "Ada" })
  tab.type("Sale price", "250,000.50")
  tab.type("Mortgage payoff and costs", "100000.75")
  tab.type("Cash needed to close", "$60,000")
  tab.type("Buyer's own cash", "1000.01")
  tab
}

test "a new deal is worked out as it's typed, and lasts through a reload" {
  tab = start_pine_row()
  expect tab.texts(css("form output")) == ["$149,999.75", "$58,999.99"]
  tab.click("Save deal")
  expect status(tab) == "$58,999.99 short"
  tab.reload()
  expect tab.texts(css(".chain:last-of-type .address")) == ["2 Pine Row"]
  expect tab.texts(css(".chain:last-of-type .marker")) == ["Mar 30"]
}

test "a form with a mistake stays open, and saves nothing" {
  mistakes = [
    ("Seller", "  "),
    ("Sale price", ""),
    ("Buyer's own cash", "-5"),
    ("Buyer's own cash", "1.005"),
    ("Buyer's own cash", "lots"),
    ("Deadline", "0027-03-01"),
    ("Days the seller stays after closing", "400"),
  ]
  tab = start_pine_row()
  for (field, mistake) in mistakes {
    correct = tab.value(field)
    tab.type(field, mistake)
    tab.click("Save deal")
    expect tab.is_visible("Add a deal") and tab.stored(:local, "board") is none
    tab.type(field, correct)
  }

  tab.click("Save deal")
  expect tab.stored(:local, "board") is not none
}

test "a seller's stay is a whole number of days up to 365, or is left blank" {
  stay = "Days the seller stays after closing"
  tab = open_board(anns_move(day: today))
  click_each(tab, ["1 Elm Street", "Edit"])
  for mistake in ["366", "-1", "1.5"] {
    tab.type(stay, mistake)
    tab.click("Save deal")
    expect tab.is_visible("Edit the deal") and saved_board(tab) == anns_move(day: today)
  }

  tab.type(stay, " 365 ")
  tab.click("Save deal")
  expect deal_dates(tab) == ["Agreed for Mar 1", "Keys handed over Feb 29, 2028"]
  tab.click("Edit")
  tab.type(stay, "")
  tab.click("Save deal")
  expect deal_dates(tab) == ["Agreed for Mar 1"]
}

test "an edit keeps the deal's stage, and Cancel keeps everything" {
  tab = open_tab("/")
  tab.click("14 Alder Lane")
  tab.click("Edit")
  tab.type("Sale price", "1")
  tab.click("Cancel")
  expect tab.texts(css(".seller .number"))[0] == "$489,000.00"
  tab.click("Edit")
  tab.type("Sale price", "300000")
  tab.click("Save deal")
  expect tab.texts(css(".seller .total span")) == ["Still owed", "$1,250.40"]
  tab.click("Done")
  expect tab.texts(css(".progress span"))[1] == "Financed"
  expect findings(tab)[0] == "$1,250.40 short of what they owe on 14 Alder Lane"
  expect tab.texts(css(".totals dd"))[0] == "$184,580.40"
}

test "a form says when another tab has changed its deal" {
  (first, second) = (open_tab("/"), open_tab("/"))
  first.click("14 Alder Lane")
  first.click("Edit")
  second.type("Days of delay", "1")
  second.click("Keep changes")
  expect first.has_text(role(:alert), "Another tab has just changed this deal.")
}

test "editing a deal ends the what-if about it" {
  tab = open_tab("/")
  tab.type("Days of delay", "9")
  tab.click("14 Alder Lane")
  tab.click("Edit")
  tab.type("Closing date", "2027-03-09")
  tab.click("Save deal")
  tab.click("Done")
  expect tab.texts(css("#track-2 .marker")) == ["Mar 9"]
}

test "a sum that stops the save says what's expected" {
  tab = start_pine_row()
  tab.type("Cash needed to close", "-4")
  tab.click("Save deal")
  expect tab.has_text(css(".checked", showing: "Cash needed to close"), "Enter dollars and cents")
}

const question = "Discard what you typed?"

test "Escape asks before it drops what was typed, and closes an unchanged form at once" {
  tab = open_board(anns_move())
  before = tab.stored(:local, "board")
  tab.click("Add deal")
  tab.type("Address", "9 Yew Close")
  tab.press("escape")
  expect tab.is_visible(question)
  tab.click("Keep editing")
  expect not tab.is_visible(question) and tab.value("Address") == "9 Yew Close"
  tab.press("escape")
  tab.click("Discard")
  expect tab.count(css("dialog")) == 0 and tab.stored(:local, "board") == before

  tab.click("2 Oak Road")
  tab.click("Edit")
  tab.press("escape")
  expect not tab.is_visible(question) and tab.count(css(".deal-form")) == 0
}

// Each field, with things to type in it. Some can't be read, and so never reach the deal.
const changes: List<(Text, List<Text>)> = [
  ("Address", ["9 Yew Close"]),
  ("Closing date", ["2027-04-01"]),
  ("Deadline", ["2027-04-01"]),
  ("Seller", ["Eve Wu"]),
  ("Sale price", ["5", "12,50"]),
  ("Mortgage payoff and costs", ["5", "12,50"]),
  ("Days the seller stays after closing", ["5", "400"]),
  ("Buyer", ["Eve Wu"]),
  ("Cash needed to close", ["5", "12,50"]),
  ("Buyer's own cash", ["5", "12,50"]),
  ("Buyer's lease or lodging ends", ["2027-04-01"]),
]

fn open_form(is_new: Bool) -> BrowserTab {
  tab = open_board(anns_move())
  if is_new { tab.click("Add deal") } else { click_each(tab, ["2 Oak Road", "Edit"]) }
  tab
}

test "Escape asks just while some field differs from how the form opened" {
  set_time_limit(120s)
  tab = open_form(each(true, false))
  expect tab.count(css(".deal-form input")) == changes.size
  for (field, texts) in changes {
    was = tab.value(field)
    for text in texts {
      tab.type(field, text)
      tab.press("escape")
      expect tab.is_visible(question)
      tab.click("Keep editing")
      expect tab.value(field) == text
      tab.type(field, was)
    }
  }

  tab.press("escape")
  expect tab.count(css("dialog.deal-form")) == 0 and not tab.is_visible(question)
}

test "no number of Escapes drops what was typed, but Cancel does at once" {
  tab = open_form(each(true, false))
  tab.type("Address", "9 Yew Close")
  for presses in 1..=6 {
    tab.press("escape")
    expect tab.is_visible(question) == (presses % 2 == 1)
  }

  expect tab.value("Address") == "9 Yew Close"
  tab.click("Cancel")
  expect tab.count(css(".deal-form")) == 0 and not tab.is_visible(question)
}

test "Escape asks about a date that's only half typed, which is still there afterward" {
  tab = open_form(true)
  tab.press_in(each("Closing date", "Deadline"), "3")
  for _ in 0..2 {
    tab.press("escape")
    expect tab.is_visible(question)
    tab.click("Keep editing")
  }
}

const lease = "Buyer's lease or lodging ends"

fn edit_in_sample(address: Str) -> BrowserTab {
  tab = open_tab("/")
  click_each(tab, [address, "Edit"])
  tab
}

// A date's parts are 0 for the month, 1 for the day and 2 for the year.
fn press_in_part(tab: BrowserTab, field: Str, part: Int, keys: [Str]) {
  tab.focus("Address")
  tab.focus(field)
  for _ in 0..part { tab.press("right") }
  for key in keys { tab.press(key) }
}

fn ask_and_keep_editing(tab: BrowserTab) {
  tab.press("escape")
  tab.click("Keep editing")
}

fn expect_no_save(tab: BrowserTab) {
  tab.click("Save deal")
  expect tab.is_visible("Edit the deal") and tab.stored(:local, "board") is none
}

test "Keep editing leaves a deadline that's half changed, which can then be finished" {
  tab = edit_in_sample("220 Harbor View")
  press_in_part(tab, "Deadline", 1, ["backspace"])
  ask_and_keep_editing(tab)
  expect_no_save(tab)
  press_in_part(tab, "Deadline", 1, ["1", "8"])
  tab.click("Save deal")
  expect deal_dates(tab) == ["Agreed for Mar 11", "Deadline Mar 18"]
}

test "Keep editing leaves a date that doesn't exist, a short year or half a lease's end" {
  (address, field, part, keys) = each(
    ("220 Harbor View", "Deadline", 0, "0 4 3 1"),
    ("220 Harbor View", "Deadline", 2, "2 7"),
    ("9 Orchard Court", lease, 0, "backspace"),
  )
  tab = edit_in_sample(address)
  press_in_part(tab, field, part, keys.words().list())
  ask_and_keep_editing(tab)
  expect_no_save(tab)
}

test "a deadline that's emptied of all three parts is removed" {
  tab = edit_in_sample("220 Harbor View")
  for part in 0..3 { press_in_part(tab, "Deadline", part, ["backspace"]) }
  if each(false, true) { ask_and_keep_editing(tab) }
  tab.click("Save deal")
  expect deal_dates(tab) == ["Agreed for Mar 11"]
}

// What's typed over a date's month, day and year. An empty part is left alone, and "-" is deleted.
const mishaps: List<List<Text>> = [
  ["-", "", ""], ["", "-", ""], ["", "", "-"], ["-", "-", ""], ["-", "", "-"], ["", "-", "-"],
  ["04", "31", ""], ["02", "29", ""], ["", "", "27"], ["", "", "202"], ["", "", "0"],
  ["", "", "1999"], ["", "", "2200"],
]

fn type_parts(tab: BrowserTab, field: Str, parts: [Text]) {
  for part, text in parts {
    if text == "-" {
      press_in_part(tab, field, part, ["backspace"])
    } else if text != "" {
      press_in_part(tab, field, part, List.filled_by(text.size, at => text[at..at + 1]))
    }
  }
}

// A test can't read half a date, so this types back just the parts that it changed.
test "Keep editing changes no field, whatever is wrong with a date, and nothing is saved meanwhile" {
  set_time_limit(180s)
  date_fields: List<Text> = ["Closing date", "Deadline", lease]
  field = date_fields[each(0..date_fields.size)]
  tab = edit_in_sample("9 Orchard Court")
  expect tab.count(css(".deal-form [type=date]")) == date_fields.size
  tab.type("Buyer", "Eve Wu")
  before = changes.map(((label, _)) => tab.value(label))
  date = tab.value(field)
  sound = [date[5..7], date[8..], date[..4]]
  for mishap in mishaps {
    type_parts(tab, field, mishap)
    ask_and_keep_editing(tab)
    expect_no_save(tab)
    type_parts(tab, field, List.filled_by(3, at => if mishap[at] == "" { "" } else { sound[at] }))
    expect changes.map(((label, _)) => tab.value(label)) == before
  }
}
