import test_tabs { BrowserTab, css, open_tab, role }
import ../rules/apartment { Apartment, Floor }
import ../rules/fixtures { clause_of, flat, reopened_at, rules_of }
import ../rules/project { Project }
import ../rules/tower { Tower }
import ./helpers {
  cell, cells, enter, lifted_sample, nearly_sold_out, open_project, open_small, publish_floors,
  reopened_sample,
}

with test_tabs

fn editing(name: Str) -> BrowserTab {
  tab = open_small()
  tab.type("Round prices to", "$1")
  tab.click("Edit {name}")
  tab
}

fn reach(tab: BrowserTab) -> Text { tab.texts(css(".reach"))[0] }

test "the diagram shows what the open clause adds to each apartment" {
  tab = editing("Park")
  expect cells(tab) == " +80k  +80k  +80k"
  expect reach(tab) == "Covers 3 apartments, and is worth +$240,000 across 3 open prices."
  tab.click("All clauses")
  expect cells(tab) == "450k 880k 520k 900k 500k 880k"
  expect tab.is_focused("Edit Park")
}

test "an amount can be changed, made a discount, and repeated for each floor" {
  tab = editing("Lucky two")
  enter(tab, "Amount", "-5k")
  expect cells(tab) == "  −5k −5k  "
  tab.type("Highest floor", "4")
  tab.click("Repeat for each floor up")
  expect cells(tab) == "  −5k −5k −10k −10k"
  tab.click("Add per m²")
  enter(tab, "Amount for each m²", "30")
  expect cells(tab) == "  +1.5k +2.4k +3k +4.8k"
  tab.click("Add per m²")
  expect tab.value("Amount for each m²") == "$30"
  tab.click("All clauses")
  expect tab.texts(css(".clause .scope"))[1] == "Floor 2 and up"
}

test "a percentage is refused if it would take a whole price away" {
  tab = editing("Park")
  enter(tab, "Percent of the price so far", "-100")
  expect tab.texts(role(:alert))
    == ["“-100” wasn't used. Enter a percentage, to two decimals, from −99% to 500%."]
  enter(tab, "Percent of the price so far", "2.5")
  tab.click("All clauses")
  expect tab.texts(css(".clause .effect"))[0] == "+2.5%"
}

test "the toggles choose which apartments are covered, and a sold one gets nothing" {
  tab = editing("Lucky two")
  tab.type("Lowest floor", "1")
  expect cells(tab) == "Sold +20k +20k +20k  "
  expect reach(tab) == "Covers 4 apartments, and is worth +$60,000 across 3 open prices."
  tab.click("Quiet")
  tab.click("Street")
  expect cells(tab) == "  +20k   "
  tab.click("2 bed")
  expect reach(tab) == "No apartment matches all of that."
  tab.click("Any outlook")
  expect cells(tab) == " +20k  +20k  "
  tab.click("2 bed")
  tab.click("No balcony")
  expect cells(tab) == "  +20k   "
  tab.click("Applied")
  expect reach(tab) == "Switched off. It would cover 1 apartment."
}

test "the slider follows Undo" {
  tab = editing("Lucky two")
  tab.type("Highest floor", "3")
  expect tab.texts(css("output")) == ["Floors 2–3"]
  tab.click("Undo")
  expect tab.texts(css("output")) == ["Floor 2"] and tab.value("Highest floor") == "2"
}

test "a name that's typed is kept on leaving, unless it's blank" {
  tab = editing("Park")
  enter(tab, "Name", "  ")
  expect tab.value("Name") == "Park"
  tab.type("Name", " Green view ")
  tab.click("All clauses")
  expect tab.texts(css(".clause strong")) == ["Green view", "Lucky two"]
}

test "a deleted clause comes back with Undo" {
  tab = editing("Park")
  tab.click("Delete clause")
  expect tab.texts(css(".clause strong")) == ["Lucky two"]
  tab.click("Undo")
  expect tab.texts(css(".clause strong")) == ["Park", "Lucky two"]
}

test "undoing a new clause closes its editor" {
  tab = open_small()
  tab.click("Add clause")
  tab.click("Noise discount")
  expect tab.value("Name") == "Noise discount"
  tab.click("Undo")
  expect tab.count(css(".clause")) == 2
}

test "while nothing is open, the diagram still shows which apartments a clause covers" {
  tab = open_project(nearly_sold_out())
  tab.click(cell(901))
  tab.click("Sell at $848,000")
  tab.click("Edit Park view")
  expect cells(tab) == " Sold"
  tab.click("Applied")
  expect cells(tab) == " "
}

fn caption(tab: BrowserTab) -> Text { tab.texts(css(".caption")).join(" ").trim() }

test "a discount keeps its figures, and both places say that its prices are lifted" {
  set_time_limit(120s)
  tab = open_project(reopened_sample(31))
  for step in ["Add clause", "Noise discount"] { tab.click(step) }
  enter(tab, "Percent of the price so far", "-10")
  lifted = "52 of its 52 open prices are lifted, so “No price cuts” sets those."
  expect reach(tab).ends_with("is worth −$3,260,303 across 52 open prices. {lifted}")
  expect caption(tab) == "What “Noise discount” does to each price {lifted}"
  expect tab.texts(cell(101)) == ["−35.3k"]
}

test "only a clause that covers lifted prices speaks of them" {
  set_time_limit(120s)
  tab = open_project(lifted_sample())
  tab.click("Edit Park view")
  for said in [reach(tab), caption(tab)] {
    expect said.ends_with(" 46 of its 80 open prices are lifted, so “No price cuts” sets those.")
  }

  for step in ["All clauses", "Edit Harbor view"] { tab.click(step) }
  expect reach(tab).ends_with(" open prices.")
  expect caption(tab) == "What “Harbor view” does to each price"
}

test "one lifted price is spoken of while its clause is on, and not once it's off" {
  set_time_limit(120s)
  tab = open_tab("/")
  publish_floors(tab, 12, 12)
  for step in [cell(1210), "Reopen 1210…", "Reopen", "No price cuts", "Clauses", "Edit Park view"] {
    tab.click(step)
  }

  enter(tab, "Percent of the price so far", "5")
  expect tab.is_visible("1210, $879,500, Open") and tab.is_visible("1 price is lifted, by $6,000")
  for said in [reach(tab), caption(tab)] {
    expect said.ends_with(" 1 of its 78 open prices is lifted, so “No price cuts” sets that one.")
  }

  tab.click("Applied")
  expect tab.is_visible("1 price is lifted, by $38,500")
  for said in [reach(tab), caption(tab)] { expect not said.contains("lifted") }
}

type Past = never_published | published_low | published_high | sold_since

data Drawn { past: Past, is_covered: Bool }

type Flats = List<Drawn> where it.size <= 6

// With a target of $1 the base rate is $0, so every open price runs into $0. The rules then ask
// $1,000 if the clause applies, and otherwise $1. A buyer who pays anything else has a lifted
// price.
test "whatever the page says that the rules do to a price, it owns up to each that's lifted" (
  drawn: Flats,
  is_on: Bool,
  forbids_cuts: Bool,
) {
  set_time_limit(4m)

  // If every open price had been published, the base rate could be above $0.
  flats = drawn + [Drawn { past: :never_published, is_covered: false }]
  apartments = List.filled_by(flats.size, at => {
    it = flat(Floor(at + 1), noise: if flats[at].is_covered { :loud } else { :quiet })
    match flats[at].past {
      :never_published => it
      :published_low => reopened_at(it, 1000)
      :published_high => reopened_at(it, 5000)
      :sold_since => Apartment { ..reopened_at(it, 5000), status: :sold(2000) }
    }
  })

  var rules = rules_of([clause_of(:add(1000), scope: Scope { noises: [:loud] })], target: 1)
  (rules.clauses[0].is_on, rules.forbids_cuts) = (is_on, forbids_cuts)
  tab = open_project(Project { name: "", tower: Tower(apartments), rules })
  var covered = 0, lifted = 0, stopped = 0
  for at, it in flats {
    if it.past is :sold_since { continue }
    applies = is_on and it.is_covered
    is_as_asked = tab.texts(cell(101 + 100 * at)) == [if applies { "1k" } else { "1" }]
    if is_as_asked { stopped += 1 }
    if applies { covered += 1 }
    if applies and not is_as_asked { lifted += 1 }
  }

  expect tab.texts(role(:alert))[0].starts_with("{stopped} open price")
  tab.click("Edit Clause 1")
  for said in [reach(tab), caption(tab)] {
    expect said.contains("lifted") == (lifted > 0)
      and said.contains("No price cuts") == (lifted > 0)
    expect lifted == 0 or said.contains(" {lifted} of its {covered} open price")
  }
}
