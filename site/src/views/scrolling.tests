import json
import test_tabs { BrowserTab, css, open_blank_tab }
import ./helpers { cell, small_project }

with test_tabs

fn open_phone() -> BrowserTab {
  tab = open_blank_tab()
  tab.add_touch_screen()
  tab.resize(390, 800)
  tab.visit("/")
  tab
}

fn slider() -> Text { css(".range-slider") }

// Puts a finger this far along the slider, moves it by so many pixels, and lifts it.
fn swipe(tab: BrowserTab, along: F64, right: F64, down: F64) {
  (x, y) = (along * tab.bounding_box(slider()).width, 12.0)
  tab.finger_down(slider(), x, y)
  tab.finger_move(slider(), x + right, y + down)
  tab.finger_up()
}

fn floors(tab: BrowserTab) -> List<Text> {
  tab.texts(css("output")) + [tab.value("Lowest floor"), tab.value("Highest floor")]
}

test "a swipe up from a clause's slider only scrolls, and a drag sideways is saved" {
  set_time_limit(120s)
  tab = open_phone()
  tab.click("Edit Height")
  top = tab.bounding_box(slider()).y
  swipe(tab, 0.66, 0.0, -150.0)
  expect tab.bounding_box(slider()).y < top - 100.0
  expect floors(tab) == ["Floor 2 and up", "2", "32"] and tab.is_disabled("Undo")
  expect tab.is_visible("2906, $1,092,500, Open")

  swipe(tab, 0.98, -116.0, 0.0)
  expect floors(tab) == ["Floors 2–21", "2", "21"]
  tab.reload()
  expect tab.is_visible("2906, $978,500, Open")
}

test "a swipe up from the slider for releases leaves the floors that were chosen" {
  set_time_limit(120s)
  tab = open_phone()
  tab.click("Releases")
  tab.type("Highest floor", "15")
  swipe(tab, 0.8, 0.0, -150.0)
  expect floors(tab) == ["On floors 1 to 15", "1", "15"]
  swipe(tab, 0.49, 116.0, 0.0)
  expect floors(tab) == ["On floors 1 to 26", "1", "26"]
}

// The browser doesn't scroll for these, so it never takes the finger over.
test "a tap moves a thumb, but not a flick, two fingers, or a touch that stops the page" {
  set_time_limit(120s)
  tab = open_phone()
  tab.click("Edit Height")
  swipe(tab, 0.66, 0.0, -12.0)
  for (finger, x) in [(1, 100.0), (2, 260.0)] { tab.finger_down(slider(), x, 12.0, finger: finger) }
  for (finger, x) in [(1, 100.0), (2, 260.0)] {
    tab.finger_move(slider(), x, -60.0, finger: finger)
  }

  for finger in [2, 1] { tab.finger_up(finger: finger) }

  // A test's page never glides, so this says that it does.
  tab.fire_event(css("#rules"), "scroll")
  swipe(tab, 0.66, 0.0, 0.0)
  expect floors(tab) == ["Floor 2 and up", "2", "32"] and tab.is_disabled("Undo")

  tab.fire_event(css("#rules"), "scrollend")
  swipe(tab, 0.66, 0.0, 0.0)
  expect floors(tab) == ["Floors 2–21", "2", "21"] and tab.is_visible("2906, $978,500, Open")
}

// Swipes up or down from each control in a pane, and from all along a slider. A handle that's there
// to be dragged up and down is left out.
fn expect_only_scrolling(tab: BrowserTab, pane: Str) {
  (shown, saved) = (tab.screen(), tab.stored(:unsent, "project"))
  frame = tab.bounding_box(css(pane))
  var points = List<(F64, F64)>()
  for it in tab.bounding_boxes(css("{pane} :is(input, select, button:not(.sortable-handle))")) {
    points.push((it.x + it.width / 2.0, it.y + it.height / 2.0))
  }

  if tab.count(css("{pane} .range-slider")) > 0 {
    it = tab.bounding_box(slider())
    for step in 0..=11 {
      points.push((it.x + 8.0 + (it.width - 16.0) * F64(step) / 11.0, it.y + 12.0))
    }
  }

  for at, point in points {
    (x, y) = (point.0 - frame.x, point.1 - frame.y)
    right = [0.0, 25.0, -25.0][at % 3]

    // The finger has to stay on the screen.
    down = if y < 100.0 or (at % 2 == 0 and y < 400.0) { 90.0 } else { -90.0 }
    tab.finger_down(css(pane), x, y)
    tab.finger_move(css(pane), (x + right).clamp(1.0, 380.0), y + down)
    tab.finger_up()
    expect tab.screen() == shown and tab.stored(:unsent, "project") == saved
  }
}

test "a swipe up or down changes nothing, whichever control it starts on" {
  set_time_limit(6m)
  tab = open_phone()
  tab.store(:unsent, "project", json.encode(small_project()))
  tab.reload()
  for (opener, pane) in [
    (Text("Clauses"), ".summary"),
    (Text("Clauses"), "#rules"),
    (Text("Edit Lucky two"), "#rules"),
    (Text("Ranking"), "#rules"),
    (Text("Releases"), "#rules"),
    (cell(301), "#checks"),
  ] {
    tab.click(opener)
    expect_only_scrolling(tab, pane)
  }
}
