import test_tabs { BrowserTab, css, open_tab, wait }
import ../histories { day, in_hindsight, whole_season }
import ../model { all_within, overshoot }
import ../page_helpers { chosen, the_box }

with test_tabs

fn rows(tab: BrowserTab) -> List<Text> { tab.texts(css(".comparison tbody tr")) }

fn row(tab: BrowserTab, name: Str) -> Text {
  rows(tab).first_where(it => it.starts_with(name)) else panic("there is no such row")
}

test "a rival stays as it was kept, and can be swapped with the draft and opened afresh" {
  tab = open_tab("{in_hindsight}&deadline=7")
  expect rows(tab) == [] and not tab.is_visible("Swap the two")
  tab.click("Keep the draft as the rival")
  tab.type("Treaty deadline", "14")
  for fleet in ["Meridian", "Tessaly"] { tab.type("{fleet}'s deadline", "0 days") }
  for fleet in ["Norvik", "Skerry"] { tab.type("{fleet}'s deadline", "Exempt") }
  expect rows(tab)[..8] == [
    "General deadline 14 days 7 days",
    "Meridian's terms 0 days General",
    "Tessaly's terms 0 days General",
    "Norvik's terms Exempt General",
    "Skerry's terms Exempt General",
    "Overshoot that remains 18,553 t 22,181 t −3,628 t",
    "Reports hurried 41% 55%",
    "Meridian gives up 16,227 t 15,356 t +871 t",
  ]
  expect rows(tab)[11..]
    == ["Skerry gives up 6,637 t 6,144 t +493 t", "All fleets give up 56,998 t 53,370 t +3,628 t"]

  tab.click("Swap the two")
  expect tab.value("Treaty deadline") == "7" and chosen(tab) == List.filled(5, "general")
  expect row(tab, "Overshoot") == "Overshoot that remains 22,181 t 18,553 t +3,628 t"

  wait(1s)
  expect tab.address()
    == "{in_hindsight}&deadline=7&rival=14&rival-skerry=exempt&rival-norvik=exempt&rival-tessaly=0&rival-meridian=0"
  expect rows(open_tab(tab.address())) == rows(tab)
}

test "both drafts follow the date known, with a warning while reports are out" {
  tab = open_tab(
    "/?history=1&known=2021-08-14&fished=2021-07-24&deadline=30&meridian=14&skerry=exempt&rival=7"
  )
  expect tab.has_text(css(".treaty"), "16 seasons had ended")
  expect row(tab, "Overshoot") == "Overshoot that remains 28,909 t 15,902 t +13,007 t"
  expect tab.has_text(css(".rival"), "Reports are still out for 2021.")

  tab.type("Date known", "2026-12-31")
  expect row(tab, "Overshoot") == "Overshoot that remains 39,231 t 22,181 t +17,050 t"
  expect not tab.has_text(css(".rival"), "Reports are still out")
}

test "both drafts follow the history" {
  (season, known) = (whole_season(2006, history: 2), day("2007-03-01"))
  draft = overshoot(season, known, draft: all_within(30))
  rival = overshoot(season, known, draft: all_within(3).giving(:tessaly, 20))
  tab = open_tab("/?known=2007-03-01&deadline=30&rival=3&rival-tessaly=20")
  tab.click("Invent another history")
  expect row(tab, "Overshoot")
    == "Overshoot that remains {tonnes(draft)} {tonnes(rival)} +{tonnes(draft - rival)}"
}

test "clearing the exceptions leaves the rival's, and keeping the draft again replaces it" {
  tab = open_tab("/?deadline=30&meridian=14&rival=7&rival-calder=exempt")
  tab.click("Clear exceptions")
  expect rows(tab)[..2] == ["General deadline 30 days 7 days", "Calder's terms General Exempt"]
  tab.click("Keep the draft as the rival")
  expect rows(tab)[0] == "General deadline 30 days 30 days"
  expect rows(tab).count(it => it.ends_with(" +0 t")) == 7
}

test "dropping the rival leaves the draft, and hands on the focus" {
  tab = open_tab("{in_hindsight}&deadline=30&meridian=14&rival=7&rival-calder=exempt")
  tab.press_in("Drop the rival", "enter")
  expect rows(tab) == [] and tab.is_focused("Keep the draft as the rival")
  wait(1s)
  expect tab.address() == "{in_hindsight}&deadline=30&meridian=14"
}

test "until a season has ended, only what the two drafts say is compared" {
  tab = open_tab("/?known=2006-02-05&fished=2006-02-05&rival=21")
  expect rows(tab) == ["General deadline 7 days 21 days"]
}

test "each draft has its own setting for corrections, which is compared and swapped" {
  start = "/?history=1&known=2008-12-31&fished=2008-12-31&deadline=3"
  tab = open_tab("{start}&corrections=yes&rival=3")
  expect rows(tab)[..5] == [
    "General deadline 3 days 3 days",
    "Deadlines cover corrections Yes No",
    "Overshoot that remains 1,350 t 2,386 t −1,036 t",
    "Reports hurried 66% 66%",
    "Meridian gives up 1,846 t 1,483 t +363 t",
  ]

  tab.click("Swap the two")
  expect not tab.is_checked(the_box)
  expect rows(tab)[1..3]
    == ["Deadlines cover corrections No Yes", "Overshoot that remains 2,386 t 1,350 t +1,036 t"]
  wait(1s)
  expect tab.address() == "{start}&rival=3&rival-corrections=yes"

  tab.click(the_box)
  expect rows(tab)[1] == "Deadlines cover corrections Yes Yes"
}

test "if neither draft covers corrections, there's no line about them and no figure moves" {
  tab = open_tab(
    "{in_hindsight}&deadline=7&tessaly=30&corrections=1&rival=14&rival-meridian=0&rival-norvik=exempt&rival-corrections=no"
  )
  expect not tab.is_checked(the_box) and rows(tab).all(it => not it.contains("corrections"))
  expect row(tab, "Overshoot") == "Overshoot that remains 30,744 t 24,328 t +6,416 t"
  expect row(tab, "Meridian gives") == "Meridian gives up 12,619 t 14,658 t −2,039 t"
  expect row(tab, "All fleets") == "All fleets give up 44,807 t 51,223 t −6,416 t"
  expect tab.texts(css(".by-fleet tbody tr > :nth-child(5)"))[..3]
    == ["+36,555 t", "+4,395 t", "+4,074 t"]
}
