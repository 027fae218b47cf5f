import test_tabs { BoundingBox, BrowserTab, css }
import ../rules/apartment { Floors }
import ../rules/clause { Scope }
import ../rules/fixtures { clause_of, launch_day }
import ../rules/project
import ../rules/publishing
import ../rules/sample
import ./helpers { cell, cells, open_project, open_small }

with test_tabs

fn tones(tab: BrowserTab) -> List<Int> {
  [101, 102, 201, 202, 301, 302].map(number => {
    List
        .filled_by(10, tone => Int(tone))
        .first_where(tone => tab.count(css("#apartment-{number}.tone-{tone}")) == 1)
      else -1
  })
}

fn legend(tab: BrowserTab) -> List<Text> { tab.texts(css(".legend li")).filter(it => it != "") }

test "each apartment shows its price" {
  tab = open_small()
  expect cells(tab) == "450k 880k 520k 900k 500k 880k"
  expect tab.is_visible("101, $450,000, Sold") and tab.is_visible("202, $900,000, Open")
  expect tab.texts(css(".floor-numbers li")) == ["3", "2", "1"]
}

test "the colors follow what's chosen, and the legend says what they mean" {
  tab = open_small()
  expect tones(tab) == [0, 8, 6, 9, 4, 8]
  expect legend(tab) == ["$9,000", "$11,250"]
  tab.type("Color by", "Price")
  expect tones(tab) == [0, 9, 1, 9, 1, 9]
  expect legend(tab) == ["$450,000", "$900,000"]
  tab.type("Color by", "Outlook")
  expect tones(tab) == [2, 6, 2, 6, 2, 6]
  expect legend(tab) == ["Wall", "Street", "Skyline", "Park", "Harbor"]
  tab.type("Color by", "Layout")
  expect tones(tab) == [2, 4, 2, 4, 2, 4]
  tab.type("Color by", "Balcony")
  expect tones(tab) == [0, 4, 0, 4, 0, 4]
  tab.type("Color by", "Noise")
  expect tones(tab) == [0, 9, 9, 9, 9, 9]
  expect legend(tab) == ["Loud", "Moderate", "Quiet"]
}

test "floors are drawn from the ground up, and doors from left to right" {
  tab = open_small()
  [low, beside, above] =
    [101, 102, 201].map(number => tab.bounding_box(cell(number))) else panic("there are three")
  expect (beside.x - low.x - low.width).abs() < 1.0
    and beside.y == low.y
    and beside.width > low.width
  expect (low.y - above.y - above.height).abs() < 1.0 and above.x == low.x
}

// Where the arc is on the screen, as squares along it that are as wide as its stroke.
fn strokes(tab: BrowserTab) -> List<BoundingBox> {
  path = tab.attribute(css(".arc"), "d") else panic("there's an arc")
  [x1, y1, x2, y2, x3, y3] =
    path.split(' ').list().filter_map(it => it.to_float()) else panic("it's one curve")
  facade = tab.bounding_box(css(".facade"))
  List.filled_by(201, step => {
    (done, left) = (F64(step) / 200.0, 1.0 - F64(step) / 200.0)
    x = left * left * x1 + 2.0 * left * done * x2 + done * done * x3
    y = left * left * y1 + 2.0 * left * done * y2 + done * done * y3
    BoundingBox {
      x: facade.x + facade.width * x / 100.0 - 1.5,
      y: facade.y + facade.height * y / 100.0 - 1.5,
      width: 3.0,
      height: 3.0,
    }
  })
}

test "the arc between a pair crosses neither of its prices" {
  set_time_limit(120s)
  var offered = sample.project()
  offer = clause_of(:multiply(-1000), scope: Scope { lowest: 9, highest: 11, outlooks: [:park] })
  expect project.add_clause(edit offered.rules, offer) is not none
  tab = open_project(offered)
  tab.click(cell(910))
  tab.click(css(".flag", showing: "910 is cheaper than 803"))
  expect tab.texts(css(".cell:not(.dim)")) == ["823k", "781k"]
  for (width, height) in [(1400, 900), (390, 800)] {
    tab.resize(width, height)
    for price in tab.bounding_boxes(css(".cell:not(.dim) span")) {
      expect strokes(tab).count(it => it.overlaps(price)) == 0
    }
  }
}

test "each published price has a tag that's far wider than a cell's edge, and fits in its cell" {
  set_time_limit(120s)
  tab = open_project(publishing.published(sample.project(), Floors { highest: 15 }, launch_day))
  for (width, height) in [(1280, 720), (390, 800)] {
    tab.resize(width, height)
    frames = tab.bounding_boxes(css(".cell.published"))
    tags = tab.bounding_boxes(css(".cell.published span"))
    expect frames.size == 147
    for at, tag in tags {
      expect frames[at].width / 3.0 < tag.width < frames[at].width
        and tag.height < frames[at].height
    }
  }
}
