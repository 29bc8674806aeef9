import test_tabs { css, open_tab }
import ../histories { in_hindsight }
import ../page_helpers { chosen }

with test_tabs

test "each fleet can follow the general deadline, have its own or be exempt" {
  tab = open_tab("{in_hindsight}&meridian=500&tessaly=-3&calder=soon")
  expect chosen(tab) == ["90", "0", "general", "general", "general"]

  tab.type("Meridian's deadline", "0 days")
  tab.type("Tessaly's deadline", "General")
  tab.type("Treaty deadline", "14")
  tab.type("Tessaly's deadline", "0 days")
  tab.type("Norvik's deadline", "Exempt")
  tab.type("Skerry's deadline", "Exempt")
  expect chosen(tab) == ["0", "0", "general", "exempt", "exempt"]
  expect tab.texts(css(".bar[aria-pressed=true] .remaining")) == ["18,553 t"]
}

test "exempting every fleet changes nothing, and one button clears them all" {
  tab = open_tab(in_hindsight)
  for fleet in Fleet.all { tab.type("{fleet.short}'s deadline", "Exempt") }
  expect tab.texts(css(".remaining")) == List.filled(10, "75,551 t")
  expect tab.texts(css(".season-replay .headline")) == ["Closes 24 Jul the same day"]

  tab.press_in("Clear exceptions", "enter")
  expect chosen(tab) == List.filled(5, "general") and tab.is_focused("Clear exceptions")
  expect tab.texts(css(".remaining"))[2] == "22,181 t"
}

test "exceptions can be set before any season has ended" {
  tab = open_tab("/?known=2006-02-05&fished=2006-02-05")
  tab.type("Meridian's deadline", "14 days")
  expect tab.texts(css(".season-replay .fine-print")) == ["Exceptions: Meridian 14 days"]
  tab.type("Date known", "2021-08-14")
  expect chosen(tab)[0] == "14"
}
