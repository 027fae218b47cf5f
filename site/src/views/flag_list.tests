import test_tabs { BrowserTab, css, open_tab }
import ./helpers { cell, enter, flagged, open_small, publish_floors, rate_counts_and_gap }

with test_tabs

fn causes(tab: BrowserTab) -> List<Text> { tab.texts(css(".cause span, .cause b")) }

test "each pair is listed with its shortfall and its cause, and is marked on the tower" {
  tab = open_small()
  expect tab.is_visible("2 pairs out of order")
  expect flagged(tab) == ["301 is cheaper than 201", "302 is cheaper than 202"]
  expect tab.texts(css(".shortfall")) == ["by $20,000", "by $20,000"]
  expect tab.texts(css(".flag small")) == ["“Lucky two”", "“Lucky two”"]
  expect causes(tab) == ["“Lucky two”", "2"]
  expect tab.texts(css(".cell.too-cheap")) == ["500k", "880k"]
  expect tab.texts(css(".cell.too-dear")) == ["520k", "900k"]
  expect tab.texts(css(".clause .badge")) == ["2 pairs"]
}

test "choosing a cause shows only its pairs" {
  tab = open_small()

  // At $8,000 a square meter, 201 and 301 fall below the $450,000 that 101 sold for.
  enter(tab, "Revenue target", "3,402,000")
  expect causes(tab) == ["Sold prices", "2", "“Lucky two”", "2"]
  expect tab.texts(css(".shortfall")) == ["by $50,000", "by $30,000", "by $20,000", "by $20,000"]
  expect tab.count(css(".cause i[style*='width: 50%']")) == 2
  tab.click(css(".cause", showing: "Sold prices"))
  expect flagged(tab) == ["301 is cheaper than 101", "201 is cheaper than 101"]
  expect tab.texts(css(".cell:not(.dim)")) == ["450k", "420k", "400k"]
  tab.click(css(".cause", showing: "Sold prices"))
  expect flagged(tab).size == 4
}

test "switching off the clause that's named puts the prices in order" {
  tab = open_small()
  tab.click(css(".cause"))
  tab.click("Switch it off")
  expect tab.is_visible("Every price is in order")
  expect tab.count(css(".cell.too-cheap, .cell.too-dear, .dim")) == 0
}

test "what's promised for switching off a clause is what happens" {
  tab = open_tab("/")
  tab.click(css(".cause", showing: "Launch offer"))
  promise = tab.texts(css(".remedy p"))[0]
  tab.click("Switch it off")
  expect promise
    == "With it switched off, the tower would have {tab.texts(css(".count"))[0]} pairs out of order."
}

// README.md gives this as its example.
test "switching off the sample's launch offer leaves 22 of its 40 pairs" {
  tab = open_tab("/")
  expect rate_counts_and_gap(tab) == ["$9,776.55", "279 open, 18 sold, 3 fixed", "$300 over"]
  expect tab.value("Revenue target") == "$268,000,000" and tab.is_visible("40 pairs out of order")
  expect causes(tab)[..2] == ["“Launch offer”", "18"]
  tab.click(css(".cause", showing: "Launch offer"))
  expect tab.is_visible("With it switched off, the tower would have 22 pairs out of order.")
  tab.click("Switch it off")
  expect rate_counts_and_gap(tab) == ["$9,769.52", "279 open, 18 sold, 3 fixed", "$800 over"]
  expect tab.is_visible("22 pairs out of order")
  tab.click("Undo")
  expect tab.is_visible("40 pairs out of order")
}

test "area and each kind of held price have a count and advice of their own" {
  set_time_limit(120s)
  tab = open_tab("/")
  publish_floors(tab, 1, 15)
  for step in ["Ranking", "Rank by area"] { tab.click(step) }
  expect tab.is_visible("536 pairs out of order")
  for (cause, count, advice) in [
    (
      "Unranked area",
      "278",
      "Area isn't ranked, so a small apartment can count as better than a large one.",
    ),
    (
      "Published prices",
      "235",
      "A published price stays put. Reopen the apartment, or its floors under Releases, to let the rules price it.",
    ),
    (
      "Sold prices",
      "46",
      "A sold price can't move. Change the rules or the target, or fix its neighbors' prices by hand.",
    ),
    (
      "Fixed prices",
      "9",
      "Open the fixed apartment to change its price, or to let the rules price it.",
    ),
  ] {
    tab.click(css(".cause", showing: cause))
    expect tab.texts(css(".chosen :is(.cause b, .remedy p)")) == [count, advice]
  }
}

test "a long list of pairs is shown a part at a time" {
  tab = open_tab("/")
  expect tab.is_visible("40 pairs out of order") and flagged(tab).size == 25
  tab.click("Show 15 more")
  expect flagged(tab).size == 40 and not tab.is_visible("Show 15 more")
}

test "the pairs can be narrowed after the apartment on show has gone" {
  tab = open_small()
  tab.click("Project")
  tab.click("Reset to the sample")
  tab.click("Replace")
  tab.click(cell(2006))
  tab.click("Undo")
  tab.click("Undo it")
  tab.click(css(".cause"))
  expect tab.is_visible("Switch it off")
}

test "a cause that was mended doesn't narrow the list when it comes back" {
  tab = open_small()
  tab.click(css(".cause"))
  tab.click("Switch it off")
  tab.click("Undo")
  expect tab.is_visible("All pairs, widest first") and flagged(tab).size == 2
}
