import test_tabs { css, open_tab }
import ../histories { day, whole_season }
import ../rules/calendar { date_of }

with test_tabs

test "a correction shows on the day that it arrives, beside the figure that it replaces" {
  landing = whole_season(2021).landings.first_where(it => it.corrections.size == 2)
    else panic("nothing was corrected twice")
  (first, second) = (landing.corrections[0], landing.corrections[1])
  entry = "{first.tonnes} → {second.tonnes} t"

  tab = open_tab("/")
  tab.type("Date fished", "{date_of(landing.fished)}")
  tab.type("Date known", "{date_of(second.received)}")
  expect tab.texts(css(".mail .weight")).has(entry)
  expect tab.texts(css(".mail .received"))[0] == short_date(second.received)
  tab.type("Date known", "{date_of(second.received - 1)}")
  expect not tab.texts(css(".mail .weight")).has(entry)
}

test "a first report says how long it took" {
  landing =
    whole_season(2021).landings.first_where(it => it.fleet == :meridian) else panic("no landing")
  took = landing.report.received - landing.fished
  tab = open_tab("/?fished={date_of(landing.fished)}&known={date_of(landing.report.received + 1)}")
  expect tab.texts(css(".mail .fleet-meridian small"))
    .has("Fished {short_date(landing.fished)}, took {took} days")
}

test "the list says so when nothing has come in" {
  tab = open_tab("/")
  tab.type("Date known", "2021-01-01")
  expect tab.is_visible("Nothing has come in yet.") and tab.count(css(".mail li")) == 0
}

test "a letter that arrives in the next year says so" {
  tab = open_tab("/?known=2020-12-31&fished=2020-12-31")
  expect tab.count(css(".next-year")) == 0
  tab.type("Date known", "2021-12-31")
  expect tab.texts(css(".next-year")).first() == "2021"
}

test "the list has the last twelve letters about fishing up to the date fished" {
  (fished, known) = (each("2021-07-24", "2021-04-10"), "2021-08-14")
  var sent = List<(Int, Int, Text)>()
  for landing in whole_season(2021).landings.filter(it => it.fished <= day(fished)) {
    var replaced = ""
    for figure in ([landing.report] + landing.corrections).filter(it => it.received <= day(known)) {
      sent.push(
        (figure.received, landing.fished, "{landing.fleet.title}: {replaced}{figure.tonnes} t")
      )
      replaced = "{figure.tonnes} → "
    }
  }

  // Of those that came on the same day, the latest fishing is first.
  last = sent.sorted_by(it => (-it.0, -it.1))[..12].list()
  tab = open_tab("/?fished={fished}&known={known}")
  (senders, weights) = (tab.texts(css(".mail .sender")), tab.texts(css(".mail .weight")))
  expect List.filled_by(senders.size, at => "{senders[at]}: {weights[at]}") == last.map(it => it.2)
  expect tab.texts(css(".mail .received")) == last.map(it => short_date(it.0))
}
