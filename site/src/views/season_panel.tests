import test_tabs { BrowserTab, css, open_tab }
import ../histories { day, whole_season }
import ../model { reported }
import ../page_helpers { tonnes_in }

with test_tabs

fn figures(tab: BrowserTab) -> List<Int> { tab.texts(css(".figures dd")).map(it => tonnes_in(it)) }

test "the figures are for what was fished by one date and reported by the other" {
  (fished, known) = each(
    ("2021-07-24", "2021-08-14"),
    ("2021-05-01", "2021-06-01"),
    ("2021-05-01", "2026-12-31"),
    ("2021-12-31", "2021-01-01"),
  )
  tab = open_tab("/")
  tab.type("Date fished", fished)
  tab.type("Date known", known)
  shown = figures(tab)
  expect shown[0] == reported(whole_season(2021), day(fished), day(known))
  expect shown[2] == shown[0] + shown[1]
  expect (shown[1] == 0) == (known == "2026-12-31")
  expect tab.is_visible("Together, {(F64(shown[2]) / 180.0).to_fixed(0)}% of quota")
}

test "the heading doesn't speak of fishing that's still to come" {
  tab = open_tab("/?known=2021-03-05&fished=2021-09-01")
  expect tab.is_visible("Fished by 5 Mar, as known on 5 Mar 2021")
}

test "a season that hadn't opened shows nothing, and offers a way on" {
  tab = open_tab("/")
  tab.type("Date known", "2020-12-31")
  expect tab.is_visible("The 2021 season hasn't opened") and tab.count(css(".figures")) == 0
  tab.click("Skip to the end of 2021")
  expect tab.is_visible("Fished by 31 Dec, as known on 31 Dec 2021")
}
