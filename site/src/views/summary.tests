import test_tabs { css, role, wait }
import ../rules/fixtures { flat }
import ../rules/project { Project }
import ../rules/tower { Tower }
import ./helpers { cell, cells, enter, figure, open_project, open_small, small_project }

with test_tabs

test "a new target moves the base rate and the open prices, but not the sold one" {
  tab = open_small()
  expect figure(tab, "total") == ["$4,130,000", "5 open, 1 sold, 0 fixed"]
  tab.type("Round prices to", "$1")
  expect figure(tab, "rate")[0] == "$10,000.00"

  // With the park's premium, the open apartments count as 364 m².
  enter(tab, "Revenue target", "4.494m")
  expect tab.value("Revenue target") == "$4,494,000"
  expect figure(tab, "rate")[0] == "$11,000.00"
  expect cells(tab) == "450k 968k 570k 988k 550k 968k"
  expect figure(tab, "gap") == ["None", "The prices add up to the target exactly"]
}

test "the gap that rounding leaves is shown, with its direction" {
  tab = open_small()
  enter(tab, "Revenue target", "4,130,300")
  expect figure(tab, "total")[0] == "$4,130,000"
  expect figure(tab, "gap") == ["$300 short", "Left by rounding. No base rate comes closer"]
  enter(tab, "Revenue target", "4,129,600")
  expect figure(tab, "gap")[0] == "$400 over"
}

test "a target that's out of reach says so" {
  tab = open_small()
  expect tab.count(role(:alert)) == 0

  // The sale, the two $20,000 premiums and three prices of one step come to $493,000.
  enter(tab, "Revenue target", "400k")
  expect figure(tab, "gap") == ["$93,000 over", "Even a base rate of $0 brings in more"]
  expect tab.has_text(role(:alert), "5 open prices ran into $0")
  enter(tab, "Revenue target", "400m")
  expect figure(tab, "gap") == ["$35,510,000 short", "No base rate reaches the target"]
}

test "a target that can't be read is refused, with the reason" {
  tab = open_small()
  for text in ["lots", "0", "-4m", "4,5m", "1001b"] {
    enter(tab, "Revenue target", text)
    expect tab.texts(role(:alert))
      == ["“{text}” wasn't used. Enter whole dollars from $1 to $1,000,000,000,000."]
    expect tab.value("Revenue target") == "$4,130,000" and tab.is_disabled("Undo")
  }

  enter(tab, "Revenue target", "5m")
  expect tab.count(role(:alert)) == 0
}

test "a refusal doesn't move what's being clicked, and goes after a while" {
  tab = open_small()
  before = tab.bounding_box("Edit Park")
  tab.type("Revenue target", "9000000000000000")
  tab.focus("Edit Park")
  expect tab.count(role(:alert)) == 1 and tab.bounding_box("Edit Park") == before
  wait(9s)
  expect tab.count(role(:alert)) == 0
}

test "a tower with nothing open has no base rate, whether or not it meets the target" {
  tower = Tower([flat(1, status: :sold(450_000)), flat(2, status: :fixed(500_000))])
  tab = open_project(Project { ..small_project(), tower })
  expect figure(tab, "total") == ["$950,000", "0 open, 1 sold, 1 fixed"]
  expect figure(tab, "gap") == ["$3,180,000 short", "Every price is sold or fixed"]
  expect figure(tab, "rate")[0] == "None"
  enter(tab, "Revenue target", "950k")
  expect figure(tab, "gap") == ["None", "The prices add up to the target exactly"]
  expect figure(tab, "rate")[0] == "None"
}

test "a published price is held, and has its own count, mark and cause" {
  tab = open_small()
  expect not tab.has_text(css(".marks"), "Published")
  tower = Tower([flat(1), flat(3, status: :published(500_000))])
  other = open_project(Project { ..small_project(), tower })
  expect figure(other, "total") == ["$4,130,000", "1 open, 1 published, 0 sold, 0 fixed"]
  expect other.texts(css(".cell.published")) == ["500k"]
    and other.has_text(css(".marks"), "Published")
  expect other.texts(css(".cause span")) == ["Published prices"]
  other.click(cell(101))
  enter(other, "Your own price", "400k")
  expect figure(other, "gap") == ["$3,230,000 short", "Every price is published, sold or fixed"]
  expect figure(other, "rate")[0] == "None"
}
