import test_tabs { BrowserTab, css, open_tab }

with test_tabs

fn open_stages() -> BrowserTab {
  tab = open_tab("/")
  tab.resize(1440, 900)
  tab.click("Stages")
  tab
}

fn counts(tab: BrowserTab) -> List<Text> { tab.texts(css(".stages h2 small")) }

test "each column lists its deals in closing order" {
  tab = open_stages()
  expect counts(tab) == ["3", "3", "4", "1"]
  expect tab.texts(css(".stage-under_contract .figures"))
    == ["Mar 18 · $442,000.00", "Mar 19 · $281,500.00", "Mar 25 · $640,000.00"]
}

test "a card that's dragged changes stage, but can't skip the checks on closing" {
  tab = open_stages()
  card = css(".figures", text: "Mar 18 · $442,000.00")
  tab.drag(card, css(".stage-financed ul"))
  expect counts(tab) == ["2", "3", "5", "1"]
  tab.drag(card, css(".stage-closed ul"))
  expect tab.is_visible("The sale of 220 Harbor View has to close first.")
  tab.click("Cancel")
  expect counts(tab) == ["2", "3", "5", "1"]
}

test "just the circle's cards say that they close jointly" {
  tab = open_tab("/")
  tab.click("Stages")
  expect tab.texts(css(".deal:has(.joint) .address")).sorted()
    == ["3 Millpond Way", "410 Summit Avenue", "58 Juniper Street"]
}
