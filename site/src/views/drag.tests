import test_tabs { BrowserTab, css, open_blank_tab, open_tab }
import ../histories { day }
import ../page_helpers { point_across }

with test_tabs

const phone = (390, 640)

// A touch screen has to be added before the page loads.
fn open_on_touch_screen(link: Str, size: (Int, Int)? = none) -> BrowserTab {
  tab = open_blank_tab()
  tab.add_touch_screen()
  if size is some((width, height)) { tab.resize(width, height) }
  tab.visit(link)
  tab
}

test "dragging across the chart moves the date known, and stops at its edge" {
  tab = open_tab("/")
  point_across(tab, "#catch-plot", 0.25)
  expect tab.value("Date known") == "2021-08-14"
  tab.pointer_down()
  expect tab.value("Date known") == "2021-04-02"
  point_across(tab, "#catch-plot", -0.03)
  tab.pointer_up()
  point_across(tab, "#catch-plot", 0.5)
  expect (tab.value("Date known"), tab.value("Date fished")) == ("2021-01-01", "2021-07-24")
}

test "a handle is picked up where it is, and moves only its own date" {
  tab = open_tab("/")
  point_across(tab, ".fished .handle", 0.1)
  tab.pointer_down()
  expect tab.value("Date fished") == "2021-07-24"
  point_across(tab, ".fished .lane", -0.06)
  tab.pointer_up()
  expect tab.value("Date fished") < "2021-01-15" and tab.value("Date known") == "2021-08-14"
}

test "only the main button moves the date" {
  tab = open_tab("/")
  point_across(tab, "#catch-plot", 0.25)
  tab.right_click(css("#catch-plot"))
  expect tab.value("Date known") == "2021-08-14"
  tab.click(css("#catch-plot"))
  expect tab.value("Date known") != "2021-08-14"
}

test "a finger that scrolls the page over the chart leaves the date alone, but a tap sets it" {
  tab = open_on_touch_screen("/", size: phone)
  tab.finger_down(css("#catch-plot"), 40.0, 100.0)
  tab.finger_move(css("#catch-plot"), 42.0, 20.0)
  tab.finger_up()
  expect tab.value("Date known") == "2021-08-14"
  tab.tap(css("#catch-plot"))
  expect tab.value("Date known") == "2021-07-02"
}

test "scrolling over the chart doesn't stop it playing, but a sideways drag takes over" {
  tab = open_on_touch_screen("/", size: phone)
  tab.set_frame_rate(2)
  tab.click("Play")
  tab.finger_down(css("#catch-plot"), 40.0, 100.0)
  tab.finger_move(css("#catch-plot"), 42.0, 20.0)
  tab.finger_up()
  expect tab.is_visible("Pause")

  tab.finger_down(css("#catch-plot"), 100.0, 100.0)
  tab.finger_move(css("#catch-plot"), 0.0, 100.0)
  expect tab.is_visible("Play") and tab.value("Date known") == "2021-01-01"
}

test "a drag that's interrupted puts the date back" {
  tab = open_on_touch_screen("/", size: phone)
  tab.finger_down(css("#catch-plot"), 100.0, 100.0)
  tab.finger_move(css("#catch-plot"), 0.0, 100.0)
  expect tab.value("Date known") == "2021-01-01"
  tab.cancel_touch()
  expect tab.value("Date known") == "2021-08-14"
}

test "tapping the handle of a date known that's past the chart leaves that date alone" {
  tab = open_on_touch_screen("/?fished=2009-06-01")
  tab.tap(css(".known .handle"))
  expect tab.value("Date known") == "2021-08-14"
}

test "a handle that's pressed and let go without being dragged changes no date" {
  (handle, known) = (each(".known", ".fished"), each("2009-08-14", "2021-08-14"))
  tab = open_on_touch_screen("/?fished=2009-06-01&known={known}")
  target = css("{handle} .handle")

  // A finger rolls by several days' width as it taps, and a mouse by less than one.
  for slip in [0.0, 5.0, -5.0] {
    tab.finger_down(target, 20.0, 10.0)
    tab.finger_move(target, 20.0 + slip, 12.0)
    tab.finger_up()
    expect (tab.value("Date known"), tab.value("Date fished")) == (known, "2009-06-01")
  }

  tab.point_at(target, 20.0, 10.0)
  tab.pointer_down()
  tab.point_at(target, 20.0, 12.0)
  tab.pointer_up()
  expect (tab.value("Date known"), tab.value("Date fished")) == (known, "2009-06-01")

  // It can still be dragged from there.
  tab.pointer_down()
  tab.point_at(target, -40.0, 12.0)
  tab.pointer_up()
  (name, start) = if handle == ".known" {
    ("Date known", min(day(known), day("2009-12-31")))
  } else {
    ("Date fished", day("2009-06-01"))
  }

  expect start - 40 < day(tab.value(name)) < start - 10
}
