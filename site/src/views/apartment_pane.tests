import json
import test_tabs { BrowserTab, css, open_tab, role }
import ../rules/fixtures { flat }
import ../rules/money
import ../rules/project { Project }
import ../rules/tower { Tower }
import ./helpers {
  cell, cells, enter, flagged, half_published, nearly_sold_out, newest_download, open_project,
  open_small, question, small_project,
}

with test_tabs

fn showing(number: Int) -> BrowserTab {
  tab = open_small()
  tab.type("Round prices to", "$1")
  tab.click(cell(number))
  tab
}

fn amounts(tab: BrowserTab) -> List<Text> { tab.texts(css(".receipt dd")) }

test "a price is listed with its parts and their working" {
  tab = showing(202)
  expect tab.texts(css("#features")) == ["Floor 2 · 80 m² · 2 bed · Park · Balcony · Quiet"]
  expect tab.texts(css(".receipt dt"))
    == ["Base 80 m² × $10,000.00", "Park +10%", "Lucky two +$20,000", "Price $11,250/m²"]
  expect amounts(tab) == ["$800,000", "+$80,000", "+$20,000", "$900,000"]
  expect flagged(tab) == ["302 is cheaper than 202"]
  tab.click(cell(101))
  expect amounts(tab) == ["$500,000", "−$50,000", "$450,000"]
  expect flagged(tab).is_empty()
}

test "the parts on the screen add up to the price on the screen" {
  tab = open_tab("/")
  for number in [101, 105, 803, 1002, 2006, 2505, 3108] {
    tab.click(cell(number))
    shown = amounts(tab).map(text => money.read_dollars(text) else panic("{text} isn't a sum"))
    expect shown.size >= 3 and shown[..shown.size - 1].sum() == shown[shown.size - 1]
  }
}

test "fixed and sold prices stay put while the rules change around them" {
  tab = showing(301)
  enter(tab, "Your own price", "533,333")
  tab.click(cell(202))
  tab.type("Your own price", "911k")
  tab.click("Sell at $911,000")
  enter(tab, "Revenue target", "9m")
  tab.click("Apply Park")
  tab.click("Apply Lucky two")
  tab.type("Round prices to", "$5,000")
  tab.reload()
  for label in ["101, $450,000, Sold", "202, $911,000, Sold", "301, $533,333, Fixed"] {
    expect tab.is_visible(label)
  }

  // The other $7,105,667 is spread over 210 m². Rounding allows $7,100,000 or $7,110,000.
  expect cells(tab) == "450k 2,710k 1,690k 911k 533k 2,710k"
}

test "a blank field holds the price as it is, and a fixed price can be freed" {
  tab = showing(301)
  tab.click("Fix at $500,000")
  expect tab.texts(css("#status")) == ["Fixed"]
  enter(tab, "Revenue target", "4,494,000")
  expect amounts(tab).last() == "$500,000"
  tab.click("Let the rules price it")
  expect amounts(tab).last() == "$550,000"
}

test "a price that can't be read can't be used, and doesn't follow to the next apartment" {
  tab = showing(301)
  for text in ["0", "-5", "cheap", "2b"] {
    enter(tab, "Your own price", text)
    expect tab.is_disabled("Fix") and tab.is_disabled("Sell")
    expect tab.texts(role(:alert)) == ["Enter whole dollars from $1 to $1,000,000,000."]
  }

  tab.click(cell(302))
  expect tab.value("Your own price") == "" and tab.count(css(".cell.fixed")) == 0
}

test "a sale is only canceled once that's confirmed" {
  tab = showing(101)
  tab.click("Cancel sale…")
  tab.click("Keep it")
  expect tab.texts(css("#status")) == ["Sold"]
  tab.click("Cancel sale…")
  tab.click("Cancel the sale")
  expect tab.texts(css("#status")) == ["Open"]
  tab.click("Undo")
  expect tab.is_visible("101, $450,000, Sold")
}

test "a sale in another tab takes the form away" {
  tab = showing(301)
  tab.type("Your own price", "1")
  other = open_tab("/")
  other.click(cell(301))
  other.click("Sell at $500,000")
  expect tab.texts(css("#status")) == ["Sold"] and not tab.is_visible("Your own price")
}

test "the form says which prices would be in order" {
  tab = showing(201)
  expect tab.texts(css("#bounds"))
    == ["As its neighbors are priced now, it's in order from $450,000 to $500,000."]
  tab.click(cell(302))
  expect tab.has_text(css("#bounds"), "at $900,000 or more.")
}

test "correcting an apartment's features prices it again" {
  tab = showing(301)
  tab.click("Correct its features")
  tab.type("Its outlook", "Park")
  tab.type("Its layout", "Studio")
  tab.type("Its balcony", "Terrace")
  tab.type("Its noise", "Loud")
  enter(tab, "Its area in m²", "60")
  expect tab.texts(css("#features")) == ["Floor 3 · 60 m² · Studio · Park · Terrace · Loud"]

  // $3,640,000 is now spread over what counts as 380 m², of which it has 66.
  expect cells(tab) == "450k 843k 499k 863k 632k 843k"
}

test "the arrow keys move around the tower, and Escape goes back to the pairs" {
  tab = open_small()
  tab.focus(cell(101))
  for key in ["up", "right", "up", "up", "enter"] { tab.press(key) }
  expect tab.is_visible("Apartment 302")
  tab.press("escape")
  expect tab.is_visible("2 pairs out of order")
}

test "the working counts the floors of a clause, and says what the rules ask for a sold apartment" {
  tab = showing(101)
  expect tab.texts(css(".receipt dt"))[1] == "Held price rules ask $500,000"
  tab.click("Add clause")
  tab.click("Floor premium")
  tab.click(cell(301))
  expect tab.texts(css(".receipt dt"))[1] == "Floor premium +$1,000 × 2 floors"
  expect amounts(tab)[1] == "+$2,000"
}

test "every kind of bounds is put into words" {
  for (least, most, words) in [
    (0, 0, "at any price."), (0, 7, "at $7 or less."), (7, 7, "only at $7."),
    (8, 7, "suit them all."),
  ] {
    expect describe_bounds(Bounds { least: Price.of(least), most: Price.of(most) }).ends_with(words)
  }
}

test "a yes doesn't cancel another sale than the one that it was asked about" {
  tab = showing(101)
  tab.click("Cancel sale…")

  // Another tab loads a backup in which the apartment sold for more.
  saved = tab.stored(:unsent, "project") else panic("it was saved")
  tab.store(:unsent, "project", saved.replace("450000", "470000"))
  tab.click("Cancel the sale")
  expect tab.is_visible("101, $470,000, Sold")
  expect tab.has_text(css(".toast"), "That sale has changed since you were asked")
}

test "a sale is at the price on its button, though pressing that enters a typed target" {
  tab = showing(301)
  tab.type("Revenue target", "4,494,000")
  tab.click("Sell at $500,000")
  expect tab.attribute(cell(301), "aria-label") == "301, $500,000, Sold"
  expect tab.value("Revenue target") == "$4,494,000"
}

type Press = click | tap

test "a press holds the price that its button showed, whichever field it leaves" {
  set_time_limit(4m)
  fields = [
    ("Revenue target", "5m", "$5,000,000"),
    ("Percent of the price so far", "25", "25%"),
    ("Its area in m²", "60", "60"),
  ]
  for press in Press.all {
    for (verb, status) in [("Fix", "Fixed"), ("Sell", "Sold")] {
      for (field, typed, entered) in fields {
        tab = showing(301)
        tab.click("Edit Park")
        tab.click("Correct its features")
        tab.type(field, typed)
        match press {
          :click => tab.click("{verb} at $500,000")
          :tap => tab.tap("{verb} at $500,000")
        }

        expect tab.attribute(cell(301), "aria-label") == "301, $500,000, {status}"
        tab.reload()
        tab.click("Edit Park")
        tab.click(cell(301))
        tab.click("Correct its features")
        expect tab.value(field) == entered
        tab.close()
      }
    }
  }
}

test "a press that's given up doesn't set the price of a later one" {
  tab = showing(301)
  tab.hover("Sell at $500,000")
  tab.pointer_down()
  tab.hover(css("#features"))
  tab.pointer_up()
  enter(tab, "Revenue target", "4,494,000")
  tab.press_in("Sell at $550,000", "enter")
  expect tab.attribute(cell(301), "aria-label") == "301, $550,000, Sold"
}

test "while nothing is open a price is one part, and the usual parts return afterward" {
  tab = open_project(nearly_sold_out())
  tab.click(cell(901))
  tab.click("Sell at $848,000")
  tab.click(cell(801))
  expect tab.texts(css(".receipt dt")) == ["Held price", "Price $9,875/m²"]
  expect amounts(tab) == ["$790,000", "$790,000"]
  tab.click("Download price list")
  expect newest_download(tab).text().lines().map(it => it.trim()) == [
    "Apartment,Floor,Door,Layout,Area,Outlook,Balcony,Noise,Status,Price,Base,1. Park view,Rounding,Held price",
    "801,8,1,2 bed,80,Street,No balcony,Quiet,Sold,790000,0,0,0,790000",
    "901,9,1,2 bed,80,Park,No balcony,Quiet,Sold,848000,0,0,0,848000",
  ]

  tab.click(cell(901))
  tab.click("Cancel sale…")
  tab.click("Cancel the sale")
  tab.click(cell(801))
  expect amounts(tab) == ["$799,528", "+$472", "−$10,000", "$790,000"]
  expect tab.texts(css(".receipt dt"))[2] == "Held price rules ask $800,000"
}

test "a published price keeps its parts when its clause is deleted and its area corrected" {
  tab = open_project(half_published())
  enter(tab, "Revenue target", "1,748,000")
  tab.click("Edit Park view")
  tab.click("Delete clause")
  tab.click(cell(901))
  tab.click("Correct its features")
  enter(tab, "Its area in m²", "85")
  expect tab.texts(css("#release, #asking"))
    == ["Published in release 1, on Mar 1, 2027.", "The rules now ask $956,250."]
  expect tab.texts(css(".receipt dt"))
    == ["Base 80 m² × $10,000.00", "Park view +6%", "Price $10,600/m²"]
  expect amounts(tab) == ["$800,000", "+$48,000", "$848,000"]

  // With nothing open, the rules ask nothing.
  tab.click(cell(801))
  tab.click("Fix at $900,000")
  tab.click(cell(901))
  expect tab.count(css("#asking")) == 0 and amounts(tab) == ["$800,000", "+$48,000", "$848,000"]
}

test "a published price that's in no release has a fixed price's parts" {
  tower = Tower([flat(1), flat(3, status: :published(2_000_000))])
  tab = open_project(Project { ..small_project(), tower })
  tab.type("Round prices to", "$1")
  tab.click(cell(301))
  expect tab.texts(css("#release")) == ["Published by a CSV file, in no release."]
  expect amounts(tab) == ["$2,130,000", "−$130,000", "$2,000,000"]
}

test "a canceled sale returns to the published price, unless the apartment had been reopened" {
  tab = open_project(half_published())
  tab.click(cell(901))
  expect tab.is_visible("Fix at $848,000")
  enter(tab, "Your own price", "860,000")
  tab.type("Your own price", "855,000")
  tab.click("Sell at $855,000")
  tab.click("Cancel sale…")
  expect question(tab)[1] == "It sold for $855,000. It will be published at $848,000 again."
  tab.click("Cancel the sale")
  expect tab.is_visible("901, $848,000, Published") and tab.has_text(css("#release"), "release 1,")

  tab.click("Reopen 901…")
  expect question(tab) == [
    "Reopen apartment 901?",
    "1 published apartment will be open, and priced by the rules again. No release changes.",
  ]
  tab.click("Reopen")
  tab.click("Undo")
  expect question(tab) == [] and tab.is_visible("901, $848,000, Published")
  tab.click("Redo")
  expect question(tab) == ["Redo this step?", "That drops or changes 1 published price."]
  tab.click("Redo it")
  tab.click("Sell at $848,000")
  tab.click("Cancel sale…")
  expect question(tab)[1] == "It sold for $848,000. The rules will price it again."
  tab.click("Cancel the sale")
  expect tab.is_visible("901, $848,000, Open")
}

test "Undo can remove the release of the apartment that's on show" {
  tab = showing(301)
  tab.click("Releases")
  tab.click("Publish…")
  tab.click("Publish")
  tab.click("Undo")
  tab.click("Undo it")
  expect tab.texts(css("#status, #release")) == ["Open"]
    and amounts(tab) == ["$500,000", "$500,000"]
}

test "a yes doesn't cancel a sale that no longer returns to the price that it was asked about" {
  tab = open_project(half_published())
  tab.click(cell(901))
  tab.click("Sell at $848,000")
  tab.click("Cancel sale…")
  var resold = half_published()
  resold.tower.reopen(:one(901))
  expect resold.tower.change_price(1, :sell(848_000))
  tab.store(:unsent, "project", json.encode(resold))
  tab.click("Cancel the sale")
  expect tab.is_visible("901, $848,000, Sold")
  expect tab.has_text(css(".toast"), "That sale has changed since you were asked")
}
