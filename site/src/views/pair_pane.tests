import test_tabs { BrowserTab, css }
import ../rules/clause { Clause, Scope }
import ../rules/fixtures { flat, reopened_at, rules_of, without_cuts }
import ../rules/pricing { Rules }
import ../rules/project { Project }
import ../rules/tower { Tower }
import ./helpers { cell, enter, nearly_sold_out, open_project, open_small }

with test_tabs

fn comparing(tab: BrowserTab, pair: Str) {
  tab.type("Round prices to", "$1")
  tab.click(css(".flag", showing: pair))
}

test "a pair is compared part by part, with the clause that's responsible picked out" {
  tab = open_small()
  comparing(tab, "302 is cheaper than 202")
  expect tab.texts(css("#verdict"))
    == ["302 is at least as good as 202, yet costs $20,000 less. Responsible: “Lucky two”."]
  expect tab.texts(css(".parts td, tfoot td"))
    == ["$800,000", "$800,000", "+$80,000", "+$80,000", "–", "+$20,000", "$880,000", "$900,000"]
  expect tab.texts(css(".blamed th")) == ["Lucky two"]
  expect tab.texts(css(".ahead")) == ["Floor 3"]
  expect tab.texts(css(".cell:not(.dim)")) == ["900k", "880k"]
}

test "a sale that's responsible is picked out too" {
  tab = open_small()
  enter(tab, "Revenue target", "3,402,000")
  comparing(tab, "201 is cheaper than 101")
  expect tab.texts(css(".blamed > *")) == ["Held price", "–", "+$50,000"]
  expect tab.texts(css(".ahead")) == ["Floor 2", "Quiet"]
  tab.click("Open 101")
  expect tab.is_visible("Apartment 101")
}

test "mending the clause shows that the pair is in order" {
  tab = open_small()
  comparing(tab, "302 is cheaper than 202")
  tab.click("Edit “Lucky two”")
  enter(tab, "Amount", "0")
  expect tab.texts(css("#verdict")) == ["These two are no longer out of order."]
  expect tab.count(css(".blamed, .arc")) == 0
}

test "pointing at a pair draws an arc from the better apartment to the worse" {
  tab = open_small()
  expect tab.count(css(".arc")) == 0
  tab.hover(css(".flag", showing: "301 is cheaper than 201"))

  // The left-hand cells are 140 of 310 wide, and the three rows are centered at 1/6, 1/2 and 5/6.
  expect tab.attribute(css(".arc"), "d") == "M 45.2 16.7 Q 48.2 33.3 45.2 50.0"
  expect tab.texts(css(".cell.joined")) == ["520k", "500k"]
  tab.hover(cell(101))
  expect tab.count(css(".arc, .joined")) == 0
}

test "twins whose prices cross are still out of order" {
  twins = Tower([flat(1), flat(1, door: 2, status: :sold(600_000))])
  tab = open_project(Project { name: "Twins", tower: twins, rules: rules_of([]) })
  comparing(tab, "101 is cheaper than 102")
  enter(tab, "Revenue target", "1.3m")
  expect tab.has_text(css("#verdict"), "102 is at least as good as 101, yet costs $100,000 less.")
}

test "the base is picked out when the worse apartment is simply larger" {
  tab = open_small()
  tab.click("Ranking")
  for feature in ["area", "layout", "outlook", "balcony"] { tab.click("Rank by {feature}") }
  comparing(tab, "301 is cheaper than 102")
  expect tab.texts(css(".blamed th")) == ["Base", "Park"]
  expect tab.texts(css(".features th")) == ["Floor", "Noise"]
}

test "the list, the counts, the badges and the comparison all name both of a pair's clauses" {
  clauses: List<Clause> = [
    Clause {
      id: 1,
      name: "Lucky eight",
      effect: :add(5000),
      scope: Scope { lowest: 8, highest: 8 },
    },
    Clause {
      id: 2,
      name: "Park offer",
      effect: :add(-40_000),
      scope: Scope { lowest: 9, highest: 11, outlooks: [:park] },
    },
  ]
  tab = open_project(Project {
    name: "Two",
    tower: Tower([
      flat(8, area: 80, layout: :two_bed),
      flat(9, area: 80, layout: :two_bed, outlook: :park),
    ]),
    rules: Rules { clauses, target: 1_565_000, step: 1 },
  })

  expect tab.texts(css(".flag small")) == ["“Lucky eight”, “Park offer”"]
  expect tab.texts(css(".cause span, .cause b")) == ["“Lucky eight”", "1", "“Park offer”", "1"]
  expect tab.texts(css(".clause .badge")) == ["1 pair", "1 pair"]

  tab.click(css(".flag"))
  expect tab.texts(css("#verdict")) == [
    "901 is at least as good as 801, yet costs $45,000 less. Responsible: “Lucky eight”, “Park offer”.",
  ]
  expect tab.texts(css(".blamed > *"))
    == ["Lucky eight", "–", "+$5,000", "Park offer", "−$40,000", "–"]
  expect tab.is_visible("Edit “Lucky eight”") and tab.is_visible("Edit “Park offer”")
}

test "while nothing is open, two prices are compared as one part each" {
  tab = open_project(nearly_sold_out())
  tab.click(cell(901))
  enter(tab, "Your own price", "700k")
  tab.click(css(".flag"))
  expect tab.texts(css(".parts tr > *")) == ["Held price", "$700,000", "$790,000"]
  expect tab.texts(css(".blamed th")) == ["Held price"]
  expect tab.has_text(css("#verdict"), "Responsible: Fixed prices, Sold prices.")
}

test "a lift that puts a pair out of order is named, and picked out" {
  tower = Tower([reopened_at(flat(1), 600_000), flat(2)])
  tab = open_project(Project { name: "Lifted", tower, rules: without_cuts(rules_of([])) })
  expect tab.texts(css(".cause span, .cause b")) == ["No price cuts", "1"]
  tab.click(css(".cause"))
  expect tab.has_text(css(".remedy"), "The worse apartment is lifted to its last published price.")
  tab.click(css(".flag"))
  expect tab.texts(css("#verdict"))
    == ["201 is at least as good as 101, yet costs $200,000 less. Responsible: No price cuts."]
  expect tab.texts(css(".blamed > *")) == ["No price cuts", "–", "+$200,000"]
}
