// Trying a delay, a cut or a collapse, and what the page then says.
import json
import test_tabs { css, open_tab }
import ../rules/deal { Deal }
import ../rules/forecast { Forecast }
import ../rules/helpers { anns_short_move, board_of, elm, home, march, needing, oak, today }
import ../rules/random_boards { board_of_cents }
import ../rules/troubles { Trouble, find_all }
import ./pages {
  badges, deal_dates, enter, findings, first_chain, has_what_if, limits, open_board, small_print,
  suppose_collapse, verdict,
}

with test_tabs

test "a delay spreads down the chain, and Discard takes it back" {
  tab = open_tab("/")
  tab.type("Days of delay", "9")
  expect first_chain(tab) == ["Feb 26", "Mar 17", "Mar 17", "Mar 17", "Mar 18"]
  expect tab.texts(css(".households h3")) == ["The Okafors", "The Bergstroms", "Sam and Jo"]
  expect findings(tab)[..2] == [
    "Nowhere to stay for 3 nights from Mar 17, before moving into 14 Alder Lane",
    "1 day past the deadline to buy 220 Harbor View",
  ]
  expect badges(tab) == ["new", "new"]
  expect tab.texts(css(".totals dd")) == ["$1,849.75", "1", "2 households", "1"]
  expect tab.is_visible("3 closings move · 2 households worse off")
  tab.click("Discard")
  expect first_chain(tab) == ["Feb 26", "Mar 8", "Mar 11", "Mar 15", "Mar 18"]
}

// The Bergstroms clear $187,749.60, and need $181,480.25 of it.
test "the headroom that the page promises is right to the day and the cent" {
  tab = open_tab("/")
  expect limits(tab) == [
    "It can slip 4 days with nobody worse off.",
    "It can lose $6,269.35 with nobody worse off.",
    "That would stall 3 other deals.",
  ]
  tab.type("Days of delay", "4")
  enter(tab, "Price cut", "6,269.35")
  expect tab.is_visible("2 closings move · Nobody is worse off")
  enter(tab, "Price cut", "6269.36")
  expect findings(tab)[0] == "$0.01 short of the cash to buy 220 Harbor View"
  expect tab.texts(css("#track-5 .note")) == ["At risk: 220 Harbor View is short"]
  expect tab.texts(css(".totals dd"))[0] == "$1,849.76"
}

test "a collapse strands its buyer, and starves the purchases after it" {
  tab = open_tab("/")
  suppose_collapse(tab, "220 Harbor View")
  expect first_chain(tab) == ["Feb 26", "Mar 8", "No date", "No date", "No date"]
  expect findings(tab)[..7] == [
    "Can no longer buy 220 Harbor View",
    "Nowhere to stay from Mar 11, since 220 Harbor View can't close",
    "Can no longer buy 9 Orchard Court",
    "$201,500.00 short of the cash to buy 9 Orchard Court",
    "Will miss the deadline to buy 9 Orchard Court",
    "Can no longer buy 31 Quarry Road",
    "$183,750.00 short of the cash to buy 31 Quarry Road",
  ]
  expect tab.is_visible("3 deals can't close · 3 households worse off")
}

test "a circle isn't flagged while one of its deals is supposed to fall through" {
  tab = open_tab("/")
  suppose_collapse(tab, "3 Millpond Way")
  expect tab.count(css(".joint-flag")) == 0 and tab.texts(css(".totals dd"))[3] == "0"
  tab.click("Discard")
  expect tab.count(css(".joint-flag")) == 1 and tab.texts(css(".totals dd"))[3] == "1"
}

test "closing sooner can mend a problem" {
  tab = open_tab("/")
  tab.type("Deal to try", "5 Larkspur Hill")
  tab.type("Days of delay", "-2")
  expect badges(tab) == ["better"]
  tab.type("Days of delay", "-9")
  expect tab.texts(css("#track-11 .marker")) == ["Mar 19"]
  expect tab.is_visible("1 closing moves · Nobody is worse off · 1 problem goes away")
}

test "a what-if is saved only if it's kept, and then it can be undone" {
  tab = open_tab("/")
  tab.type("Days of delay", "1")
  tab.reload()
  expect first_chain(tab)[1] == "Mar 8"
  tab.type("Days of delay", "2")
  tab.type("Price cut in dollars", "1000")
  tab.click("Keep changes")
  expect tab.is_visible("It can lose $5,269.35 with nobody worse off.")
  expect tab.value("Price cut") == "" and tab.value("Days of delay") == "0"
  tab.press("ctrl+z")
  expect first_chain(tab)[1] == "Mar 8"
  tab.click("Redo")
  tab.reload()
  expect first_chain(tab)[1] == "Mar 10"
}

test "a change in one tab reaches another, which can't then undo it" {
  (first, second) = (open_tab("/"), open_tab("/"))
  first.type("Days of delay", "1")
  first.click("Keep changes")
  first.type("Days of delay", "20")
  second.type("Days of delay", "1")
  second.click("Keep changes")
  expect first_chain(first)[1] == "Mar 10" and first.is_disabled("Undo")
  expect first.is_visible("Another tab changed the board, so the what-if was discarded.")
}

test "the page says all that's being supposed, across several deals" {
  tab = open_tab("/")
  tab.type("Days of delay", "2")
  tab.type("Price cut in dollars", "1500")
  expect tab.texts(css(".control output")) == ["Mar 10, 2 days later"]
  suppose_collapse(tab, "31 Quarry Road")
  expect small_print(tab).split_text("; ").list() == [
    "Not saved. Supposing 14 Alder Lane is set for Mar 10",
    "14 Alder Lane sells for $1,500.00 less",
    "31 Quarry Road falls through.",
  ]
}

const caveat = "The limits below are for this deal alone, without the rest of your what-if."

// The two sales bring $10,000 more than the purchase needs, and either can lose that, but not both.
test "a limit says that it leaves out what's supposed about another deal" {
  deals = [home(address: "Ash"), home(address: "Oak"), needing(190_000)]
  tab = open_board(board_of(deals, [(1, 3), (2, 3)]))
  tab.type("Price cut in dollars", "10000")
  tab.type("Deal to try", "Oak")
  tab.type("Price cut in dollars", "5000")
  expect tab.is_visible("1 household worse off")
  expect tab.is_visible("It can lose $10,000.00 with nobody worse off.") and tab.is_visible(caveat)
}

test "the limits carry a warning just when something is supposed about another deal" {
  (control, setting) =
    each(("Days of delay", "3"), ("Price cut in dollars", "500"), ("…falls through", ""))
  tab = open_tab("/")
  if setting == "" { tab.click(control) } else { tab.type(control, setting) }
  for address in tab.texts(css(".what-if option")) {
    tab.type("Deal to try", address)
    expect tab.is_visible(caveat) == (address != "14 Alder Lane")
  }

  tab.click("Keep changes")
  expect not tab.is_visible(caveat)
}

test "each buyer whose deal can't close is worse off, until the what-if is kept or discarded" {
  tab = open_board(anns_short_move())
  suppose_collapse(tab, "1 Elm Street")
  expect verdict(tab) == "2 deals can't close · 2 households worse off"
  expect tab.texts(css(".households h3")) == ["Bob Ray", "Ann Lee"]
  expect findings(tab) == [
    "Can no longer buy 1 Elm Street",
    "Can no longer buy 2 Oak Road",
    "$200,000.00 short of the cash to buy 2 Oak Road",
  ]
  expect badges(tab) == ["new", "new", "worse"]

  (button, shortfall) = each(("Keep changes", "$200,000.00"), ("Discard", "$80,000.00"))
  tab.click(button)
  expect findings(tab) == ["{shortfall} short of the cash to buy 2 Oak Road"]
}

test "a late purchase that falls through leaves its buyer worse off, and solves nothing" {
  late = Deal { ..oak(cash_needed: 200_000), deadline: march(3) }
  tab = open_board(board_of([elm(), late], [(1, 2)]))
  expect tab.texts(css(".totals dd")) == ["$80,000.00", "1", "0 households", "0"]
  suppose_collapse(tab, "2 Oak Road")
  expect verdict(tab) == "1 deal can't close · 1 household worse off"
  expect tab.texts(css(".households h3")) == ["Ann Lee"]
  expect findings(tab)
    == ["Can no longer buy 2 Oak Road", "Nowhere to stay from Mar 5, since 2 Oak Road can't close"]
  expect badges(tab) == ["new", "new"]
  expect tab.texts(css(".totals dd")) == ["$0.00", "0", "1 household", "0"]
}

test "a collapse that frees the money for another purchase solves just that one's shortfall" {
  cabin = Deal { ..oak(cash_needed: 60_000), address: "5 Lake Trail" }
  tab = open_board(board_of([elm(), oak(cash_needed: 200_000), cabin], [(1, 2), (1, 3)]))
  suppose_collapse(tab, "2 Oak Road")
  expect verdict(tab) == "1 deal can't close · 1 household worse off · 1 problem goes away"
}

test "a collapse doesn't solve what its seller owes" {
  tab = open_board(board_of([Deal { ..elm(), payoff: 400_000.01 }], []))
  suppose_collapse(tab, "1 Elm Street")
  expect verdict(tab) == "1 deal can't close · 1 household worse off"
  expect tab.texts(css(".households h3")) == ["Bob Ray"]
}

// What a line is about. A household has one gap, whichever purchase it names.
fn matter(trouble: Trouble) -> Text {
  match trouble.harm {
    :unhoused(_, _) => "home for {trouble.household.lower_ascii()}"
    :underwater(_) => "payoff of {trouble.deal}"
    else => "{trouble.harm.kind().name} for {trouble.deal}"
  }
}

test "any collapse lists the buyers that it stops, and counts only the problems that it mends" {
  set_time_limit(120s)
  tab = open_tab("/")
  for seed in 0..25 {
    plan = Forecast(board_of_cents(u64(seed)), today)
    tab.store(:local, "board", json.encode(plan.board))
    for id, deal in plan.board.deals {
      if deal.is_closed() or plan.closing(id).day is none { continue }
      suppose_collapse(tab, "{id}")

      var after = copy plan.board
      after.revise(id, Deal { ..deal, has_collapsed: true })
      left = find_all(Forecast(after, today)).map(matter)
      mended = find_all(plan)
        .filter(trouble => trouble.deal != id or trouble.harm is :unhoused(_, _))
        .count(trouble => not left.has(matter(trouble)))
      stopped = plan.closings.values()
        .filter(closing => closing.day is not none and closing.waits_for.has(id))
        .map(closing => "Can no longer buy {plan.deal(closing.id).address}")

      expect findings(tab).filter(line => line.starts_with("Can no")).sorted() == stopped.sorted()
      hurt = tab.count(css(".households article:has(.badge.danger)"))
      var parts: List<Text> = [
        "{stopped.size.with_noun("deal", "deals")} can't close",
        "{hurt.with_noun("household", "households")} worse off",
      ]
      if mended > 0 {
        parts.push(mended.with_noun("problem goes away", "problems go away"))
      }

      expect verdict(tab) == parts.join(" · ")
      tab.click("Discard")
    }
  }
}

// 14 Alder Lane is agreed for Monday, March 8.
test "a slide onto a weekend supposes the Monday, and that's what is kept" {
  tab = open_tab("/")
  tab.type("Days of delay", each("5", "6"))
  expect tab.texts(css(".control output")) == ["Mar 15, 7 days later"]
  expect tab.value("Days of delay") == "7"
  tab.click("Keep changes")
  tab.click("14 Alder Lane")
  expect deal_dates(tab)[0] == "Agreed for Mar 15"
}

test "the arrow keys step over a long weekend either way, on a date or the slider" {
  (control, forward, back) = each(
    (".marker", "right", "left"),
    ("#delay", "right", "left"),
    ("#delay", "up", "down"),
    ("#delay", "shift+right", "shift+left"),
  )
  tab = open_board(board_of([Deal { ..home(), day: today + 88 }], []))
  for (key, day) in [(forward, "Jun 1"), (forward, "Jun 2"), (back, "Jun 1"), (back, "May 28")] {
    tab.press_in(css(control), key)
    expect first_chain(tab) == [day]
  }

  expect not has_what_if(tab)
}

test "the arrow keys stop at the slider's ends" {
  (end, key, day) = each(("60", "right", "Jul 27"), ("-60", "left", "Mar 29"))
  tab = open_board(board_of([Deal { ..home(), day: today + 88 }], []))
  tab.type("Days of delay", end)
  tab.press_in("Days of delay", key)
  expect first_chain(tab) == [day]
}
