import test_tabs { BrowserTab, css, open_blank_tab }

with test_tabs

fn open_phone() -> BrowserTab {
  tab = open_blank_tab()
  tab.add_touch_screen()
  tab.resize(390, 800)
  tab.visit("/")
  tab
}

fn slider() -> Text { css(".range-slider") }

// Puts a finger this far along the slider, moves it by so many pixels, and lifts it.
fn swipe(tab: BrowserTab, along: F64, right: F64, down: F64) {
  (x, y) = (along * tab.bounding_box(slider()).width, 12.0)
  tab.finger_down(slider(), x, y)
  tab.finger_move(slider(), x + right, y + down)
  tab.finger_up()
}

fn floors(tab: BrowserTab) -> List<Text> {
  tab.texts(css("output")) + [tab.value("Lowest floor"), tab.value("Highest floor")]
}

test "a swipe up from a clause's slider only scrolls, and a drag sideways is saved" {
  set_time_limit(120s)
  tab = open_phone()
  tab.click("Edit Height")
  top = tab.bounding_box(slider()).y
  swipe(tab, 0.66, 0.0, -150.0)
  expect tab.bounding_box(slider()).y < top - 100.0
  expect floors(tab) == ["Floor 2 and up", "2", "32"] and tab.is_disabled("Undo")
  expect tab.is_visible("2906, $1,092,500, Open")

  swipe(tab, 0.98, -116.0, 0.0)
  expect floors(tab) == ["Floors 2–21", "2", "21"]
  tab.reload()
  expect tab.is_visible("2906, $978,500, Open")
}

test "a swipe up from the slider for releases leaves the floors that were chosen" {
  set_time_limit(120s)
  tab = open_phone()
  tab.click("Releases")
  tab.type("Highest floor", "15")
  swipe(tab, 0.8, 0.0, -150.0)
  expect floors(tab) == ["On floors 1 to 15", "1", "15"]
  swipe(tab, 0.49, 116.0, 0.0)
  expect floors(tab) == ["On floors 1 to 26", "1", "26"]
}
