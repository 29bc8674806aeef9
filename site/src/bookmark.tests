import test_tabs { BrowserTab, css, open_tab, wait }
import ./histories { day }
import ./page_helpers { the_box }
import ./records { Logbook, NoSubstitute, Records }
import ./rules/samples { ShortDraft }

with test_tabs

fn settings(tab: BrowserTab) -> List<Text> {
  ["Date known", "Date fished", "Reporting deadline"].map(name => tab.value(name))
}

test "the address follows the view, and a reload or a link brings it back" {
  tab = open_tab("/")
  wait(1s)
  expect tab.address() == "/"

  tab.click("Invent another history")
  tab.click("Zoom into 2012")
  tab.type("Reporting deadline", "21")
  wait(1s)
  expect tab.address() == "/?history=2&known=2021-08-14&fished=2012-12-31&deadline=21"
  figures = tab.texts(css(".figures dd"))

  tab.reload()
  expect settings(tab) == ["2021-08-14", "2012-12-31", "21"]
  expect tab.texts(css(".figures dd")) == figures
}

test "another history has other catches at the same dates" {
  tab = open_tab("/")
  before = tab.texts(css(".figures dd"))
  expect tab.is_visible("Invented history no. 1")
  tab.click("Invent another history")
  expect tab.is_visible("Invented history no. 2")
  expect tab.texts(css(".figures dd")) != before
  expect settings(tab) == ["2021-08-14", "2021-07-24", "7"]
}

test "a damaged link opens the nearest view that there is" {
  tab = open_tab("/?history=-4&known=9999-01-01&fished=2021-02-30&deadline=100000")
  expect settings(tab) == ["2026-12-31", "2021-07-24", "90"]
  expect tab.is_visible("Invented history no. 1")
}

test "the last history is followed by the first" {
  tab = open_tab("/?history=9999")
  tab.click("Invent another history")
  expect tab.is_visible("Invented history no. 1")
}

fn read_address(address: Str) -> Bookmark {
  parts = address[1..].split('&').list().map(part => part.cut('='))
  read(name => parts.first_where(it => it.0 == name)?.1.map(it => Text(it)))
}

test read_clause {
  "14"                    => :own(14)
  "0"                     => :own(0)
  "90"                    => :own(90)
  "91"                    => :own(90)
  "-3"                    => :own(0)
  "99999999999999999999"  => :own(90)
  "-99999999999999999999" => :own(0)
  "exempt"                => :exempt
  "soon"                  => :general
  "1.5"                   => :general
  ""                      => :general
  "99999999999999999999x" => :general
}

test "any draft and rival are read back from their address" (
  short: ShortDraft,
  other: ShortDraft?,
  covers: (Bool, Bool),
) {
  bookmark = Bookmark {
    draft: short.draft(covers: covers.0),
    rival: other?.draft(covers: covers.1),
  }

  expect read_address(bookmark.address()) == bookmark
}

test "exceptions outlast the general deadline, the dates and the history" {
  tab = open_tab("/?meridian=500&tessaly=-3&calder=soon&skerry=exempt")
  tab.type("Reporting deadline", "21")
  tab.type("Date known", "2013-01-01")
  tab.click("Zoom into 2012")
  tab.click("Invent another history")
  wait(1s)
  expect tab.address()
    == "/?history=2&known=2013-01-01&fished=2012-12-31&deadline=21&skerry=exempt&tessaly=0&meridian=90"
}

test "a rival has its own parts, and there's none without a readable general deadline" {
  both = read_address("?deadline=30&skerry=exempt&rival=500&rival-meridian=-1&rival-calder=soon")
  expect both.draft == Draft { general: 30 }.with_clause(:skerry, :exempt)
  expect both.rival == Draft { general: 90 }.with_clause(:meridian, :own(0))
  expect read_address("?rival=0").rival == Draft { general: 0 }
  for part in ["", "&rival=", "&rival=soon", "&rival=exempt"] {
    expect read_address("?rival-skerry=3{part}") == Bookmark {}
  }
}

test "only a yes covers corrections, and a draft that doesn't writes no such part" {
  bookmark = read_address("?rival=3&corrections={each("1", "no", "YES", "")}&rival-corrections=yes")
  expect bookmark.draft == Draft { general: 7 }
  expect bookmark.rival == Draft { general: 3, covers_corrections: true }
  expect bookmark.address().ends_with("&deadline=7&rival=3&rival-corrections=yes")
  expect read_address("?rival-corrections=yes") == Bookmark {}
}

test "covering corrections outlasts the deadlines, the dates and the history" {
  tab = open_tab("/?corrections=yes")
  tab.type("Reporting deadline", "21")
  tab.type("Skerry's deadline", "Exempt")
  tab.type("Date known", "2013-01-01")
  tab.click("Zoom into 2012")
  tab.click("Invent another history")
  wait(1s)
  expect tab.address()
    == "/?history=2&known=2013-01-01&fished=2012-12-31&deadline=21&skerry=exempt&corrections=yes"
}

test "the address keeps up during Play, and adds no step for Back" {
  set_time_limit(120s)
  tab = open_tab("/?history=2")
  tab.visit("/?known=2021-01-01")
  tab.set_frame_rate(4)
  for control in ["Play", "Keep the draft as the rival", the_box] {
    tab.click(control)
    wait(250ms)
  }

  a_second_ago = tab.value("Date known")
  wait(1s)
  address = tab.address()
  known = "{date_of(read_address(address[1..]).known)}"
  expect address == "/?history=1&known={known}&fished=2021-07-24&deadline=7&corrections=yes&rival=7"
  expect a_second_ago <= known <= tab.value("Date known") and tab.is_visible("Pause")

  tab.back()
  expect tab.address() == "/?history=2"

  tab.visit(address)
  wait(1s)
  expect tab.value("Date known") == known and tab.is_visible("Play")
  expect tab.is_checked(the_box)
    and tab.texts(css(".under-rival small")) == ["Report within 7 days"]
}

type Change = play | known | fished | deadline | history

// How many tenths of a second pass after each change.
type Tenths = Int where 1 <= it <= 4

fn showing(tab: BrowserTab) -> Bookmark {
  number = tab.texts(css(".masthead small"))[0].cut_last(' ').1
  Bookmark {
    history: number?.to_int() else panic("the history has no number"),
    known: day(tab.value("Date known")),
    fished: day(tab.value("Date fished")),
    draft: Draft { general: tab.value("Treaty deadline").to_int() else panic("it isn't a number") },
  }
}

test "however the page keeps changing, its address is under a second old, and changes sparingly" (
  changes: [(Change, Tenths); 8],
) with Records = NoSubstitute {} {
  set_time_limit(120s)

  // The address needs no seasons, and the page is much quicker without any.
  for _ in 0..=changes.size { Records.substitute.answer_next(List<Logbook>()) }
  tab = open_tab("/?known=2021-01-01")
  tab.set_frame_rate(10)
  var shown = [showing(tab)].list(), addresses = [tab.address()].list()
  for at, (change, tenths) in changes {
    match change {
      :play => tab.click(css(".play"))
      :known => tab.type("Date known slider", "{day("2021-03-01") + at}")
      :fished => tab.type("Date fished slider", "{day("2021-03-01") + at}")
      :deadline => tab.type("Treaty deadline", "{10 + at}")
      :history => tab.click("Invent another history")
    }

    for _ in 0..tenths {
      // Each tenth of a second adds the page at its start and at its end.
      shown.push(showing(tab))
      wait(100ms)
      shown.push(showing(tab))
      addresses.push(tab.address())
      expect shown[max(shown.size - 20, 0)..].has(read_address(tab.address()[1..]))

      // Safari allows 100 changes in 30 seconds, so any three tenths of a second may have one.
      recent = addresses[max(addresses.size - 4, 0)..]
      expect Set.of(recent).size <= 2
    }
  }
}

test "a number that's too long for an Int is out of range like any other" {
  long = "99999999999999999999"
  tab = open_tab("/?deadline={long}&rival={long}")
  expect tab.texts(css(".comparison tbody tr"))[..2]
    == ["General deadline 90 days 90 days", "Overshoot that remains 53,266 t 53,266 t +0 t"]

  tab.visit("/?deadline=-{long}")
  expect tab.texts(css(".bar[aria-pressed=true] :is(.name, .remaining)")) == ["0 days", "7,896 t"]
  tab.visit("/?history={long}")
  expect tab.is_visible("Invented history no. 9999")
  tab.visit("/?history=-{long}&deadline=soon")
  expect tab.is_visible("Invented history no. 1") and tab.value("Treaty deadline") == "7"
}

type Digit = Int where 0 <= it <= 9
type Length = Int where 0 <= it <= 40

// It finds the parts in a link that the page wrote, so that it covers any that's added later.
test "in every part of a link that takes a number, one of any length is the nearest in range" (
  is_negative: Bool,
  leading_zeros: Length,
  digits: [Digit; 2],
  trailing_zeros: Length,
) {
  sign = if is_negative { "-" } else { "" }
  number = "{sign}{"0".repeat(leading_zeros)}{digits[0]}{digits[1]}{"0".repeat(trailing_zeros)}"

  // Five zeros are enough to put it beyond every range.
  size = (10 * digits[0] + digits[1]) * 10.pow(min(trailing_zeros, 5))
  meant = if is_negative { -size } else { size }

  draft = Draft { general: 1, clauses: [:own(1); Fleet.all.size] }
  parts = Bookmark { draft, rival: draft }.address()[1..].split('&').list().map(it => Text(it))
  expect parts.count(it => it.ends_with("=1")) == 13
  for part in parts.filter(it => it.ends_with("=1")) {
    name = part.cut('=').0
    nearest = if name == "history" { meant.clamp(1, 9999) } else { meant.clamp(0, 90) }
    given = parts.map(it => if it == part { "{name}={number}" } else { it })
    expected = parts.map(it => if it == part { "{name}={nearest}" } else { it })
    expect read_address("?{given.join("&")}").address() == "?{expected.join("&")}"
  }
}

test "dates beyond both ends of the record open its last season, which can be skipped to" {
  tab = open_tab("/?known=1999-01-01&fished=2030-06-01")
  expect (tab.value("Date known"), tab.value("Date fished")) == ("2006-01-01", "2025-12-31")
  expect tab.is_visible("The 2025 season hasn't opened")

  tab.click("Skip to the end of 2025")
  expect (tab.value("Date known"), tab.value("Date fished")) == ("2025-12-31", "2025-12-31")
  expect tab.has_text(css(".treaty"), "20 seasons had ended by 31 Dec 2025.")
  expect tab.texts(css(".treaty > hgroup .provisional"))
    == ["The 2025 season is provisional, so its figures may still change."]
}
