import test_tabs { BrowserTab, css, open_tab, wait }

with test_tabs

fn settings(tab: BrowserTab) -> List<Text> {
  ["Date known", "Date fished", "Reporting deadline"].map(name => tab.value(name))
}

test "the address follows the view, and a reload or a link brings it back" {
  tab = open_tab("/")
  wait(1s)
  expect tab.address() == "/"

  tab.click("Invent another history")
  tab.click("Zoom into 2012")
  tab.type("Reporting deadline", "21")
  wait(1s)
  expect tab.address() == "/?history=2&known=2021-08-14&fished=2012-12-31&deadline=21"
  figures = tab.texts(css(".figures dd"))

  tab.reload()
  expect settings(tab) == ["2021-08-14", "2012-12-31", "21"]
  expect tab.texts(css(".figures dd")) == figures
}

test "another history has other catches at the same dates" {
  tab = open_tab("/")
  before = tab.texts(css(".figures dd"))
  expect tab.is_visible("Invented history no. 1")
  tab.click("Invent another history")
  expect tab.is_visible("Invented history no. 2")
  expect tab.texts(css(".figures dd")) != before
  expect settings(tab) == ["2021-08-14", "2021-07-24", "7"]
}

test "a damaged link opens the nearest view that there is" {
  tab = open_tab("/?history=-4&known=9999-01-01&fished=2021-02-30&deadline=100000")
  expect settings(tab) == ["2026-12-31", "2021-07-24", "90"]
  expect tab.is_visible("Invented history no. 1")
}

test "the last history is followed by the first" {
  tab = open_tab("/?history=9999")
  tab.click("Invent another history")
  expect tab.is_visible("Invented history no. 1")
}
