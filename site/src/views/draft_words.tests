import test_tabs { css, open_tab }
import ../page_helpers { the_box }

with test_tabs

test "exceptions are named beside each replay, and nothing is said when there are none" {
  tab = open_tab("/?deadline=30&meridian=14&calder=30&skerry=exempt")
  tab.click(css(".bar .name", text: "3 days"))
  for place in [".season-replay", ".treaty .summary", ".treaty .stakes", ".treaty .by-season"] {
    expect tab.texts(css("{place} .fine-print"))
      == ["Exceptions: Meridian 14 days, Calder 30 days, Skerry exempt"]
  }

  tab.click("Clear exceptions")
  expect tab.count(css(".fine-print")) == 0 and tab.value("Treaty deadline") == "3"
}

test "a draft that covers corrections says so beside each replay, with or without exceptions" {
  (link, named) = each(
    ("", "Deadlines cover corrections"),
    ("&skerry=exempt", "Exceptions: Skerry exempt. Deadlines cover corrections"),
  )
  tab = open_tab("/?corrections=yes{link}")
  tab.click("Keep the draft as the rival")
  for place in [".season-replay", ".treaty .summary", ".treaty .stakes", ".treaty .by-season"] {
    expect tab.texts(css("{place} .fine-print")) == [named]
  }

  tab.click(the_box)
  expect tab.texts(css(".fine-print")).all(it => it == "Exceptions: Skerry exempt")
  expect tab.texts(css(".under-rival small")) == ["Report within 7 days. {named}"]
}
