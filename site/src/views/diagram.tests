import test_tabs { BrowserTab, css }
import ./helpers { cell, cells, open_small }

with test_tabs

fn tones(tab: BrowserTab) -> List<Int> {
  [101, 102, 201, 202, 301, 302].map(number => {
    List
        .filled_by(10, tone => Int(tone))
        .first_where(tone => tab.count(css("#apartment-{number}.tone-{tone}")) == 1)
      else -1
  })
}

fn legend(tab: BrowserTab) -> List<Text> { tab.texts(css(".legend li")).filter(it => it != "") }

test "each apartment shows its price" {
  tab = open_small()
  expect cells(tab) == "450k 880k 520k 900k 500k 880k"
  expect tab.is_visible("101, $450,000, Sold") and tab.is_visible("202, $900,000, Open")
  expect tab.texts(css(".floor-numbers li")) == ["3", "2", "1"]
}

test "the colors follow what's chosen, and the legend says what they mean" {
  tab = open_small()
  expect tones(tab) == [0, 8, 6, 9, 4, 8]
  expect legend(tab) == ["$9,000", "$11,250"]
  tab.type("Color by", "Price")
  expect tones(tab) == [0, 9, 1, 9, 1, 9]
  expect legend(tab) == ["$450,000", "$900,000"]
  tab.type("Color by", "Outlook")
  expect tones(tab) == [2, 6, 2, 6, 2, 6]
  expect legend(tab) == ["Wall", "Street", "Skyline", "Park", "Harbor"]
  tab.type("Color by", "Layout")
  expect tones(tab) == [2, 4, 2, 4, 2, 4]
  tab.type("Color by", "Balcony")
  expect tones(tab) == [0, 4, 0, 4, 0, 4]
  tab.type("Color by", "Noise")
  expect tones(tab) == [0, 9, 9, 9, 9, 9]
  expect legend(tab) == ["Loud", "Moderate", "Quiet"]
}

test "floors are drawn from the ground up, and doors from left to right" {
  tab = open_small()
  [low, beside, above] =
    [101, 102, 201].map(number => tab.bounding_box(cell(number))) else panic("there are three")
  expect (beside.x - low.x - low.width).abs() < 1.0
    and beside.y == low.y
    and beside.width > low.width
  expect (low.y - above.y - above.height).abs() < 1.0 and above.x == low.x
}
