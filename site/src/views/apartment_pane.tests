import test_tabs { BrowserTab, css, open_tab, role }
import ../rules/money
import ./helpers { cell, cells, enter, flagged, nearly_sold_out, open_project, open_small }

with test_tabs

fn showing(number: Int) -> BrowserTab {
  tab = open_small()
  tab.type("Round prices to", "$1")
  tab.click(cell(number))
  tab
}

fn amounts(tab: BrowserTab) -> List<Text> { tab.texts(css(".receipt dd")) }

test "a price is listed with its parts and their working" {
  tab = showing(202)
  expect tab.texts(css("#features")) == ["Floor 2 · 80 m² · 2 bed · Park · Balcony · Quiet"]
  expect tab.texts(css(".receipt dt"))
    == ["Base 80 m² × $10,000.00", "Park +10%", "Lucky two +$20,000", "Price $11,250/m²"]
  expect amounts(tab) == ["$800,000", "+$80,000", "+$20,000", "$900,000"]
  expect flagged(tab) == ["302 is cheaper than 202"]
  tab.click(cell(101))
  expect amounts(tab) == ["$500,000", "−$50,000", "$450,000"]
  expect flagged(tab).is_empty()
}

test "the parts on the screen add up to the price on the screen" {
  tab = open_tab("/")
  for number in [101, 105, 803, 1002, 2006, 2505, 3108] {
    tab.click(cell(number))
    shown = amounts(tab).map(text => money.read_dollars(text) else panic("{text} isn't a sum"))
    expect shown.size >= 3 and shown[..shown.size - 1].sum() == shown[shown.size - 1]
  }
}

test "fixed and sold prices stay put while the rules change around them" {
  tab = showing(301)
  enter(tab, "Your own price", "533,333")
  tab.click(cell(202))
  tab.type("Your own price", "911k")
  tab.click("Sell at $911,000")
  enter(tab, "Revenue target", "9m")
  tab.click("Apply Park")
  tab.click("Apply Lucky two")
  tab.type("Round prices to", "$5,000")
  tab.reload()
  for label in ["101, $450,000, Sold", "202, $911,000, Sold", "301, $533,333, Fixed"] {
    expect tab.is_visible(label)
  }

  // The other $7,105,667 is spread over 210 m². Rounding allows $7,100,000 or $7,110,000.
  expect cells(tab) == "450k 2,710k 1,690k 911k 533k 2,710k"
}

test "a blank field holds the price as it is, and a fixed price can be freed" {
  tab = showing(301)
  tab.click("Fix at $500,000")
  expect tab.texts(css("#status")) == ["Fixed"]
  enter(tab, "Revenue target", "4,494,000")
  expect amounts(tab).last() == "$500,000"
  tab.click("Let the rules price it")
  expect amounts(tab).last() == "$550,000"
}

test "a price that can't be read can't be used, and doesn't follow to the next apartment" {
  tab = showing(301)
  for text in ["0", "-5", "cheap", "2b"] {
    enter(tab, "Your own price", text)
    expect tab.is_disabled("Fix") and tab.is_disabled("Sell")
    expect tab.texts(role(:alert)) == ["Enter whole dollars from $1 to $1,000,000,000."]
  }

  tab.click(cell(302))
  expect tab.value("Your own price") == "" and tab.count(css(".cell.fixed")) == 0
}

test "a sale is only canceled once that's confirmed" {
  tab = showing(101)
  tab.click("Cancel sale…")
  tab.click("Keep it")
  expect tab.texts(css("#status")) == ["Sold"]
  tab.click("Cancel sale…")
  tab.click("Cancel the sale")
  expect tab.texts(css("#status")) == ["Open"]
  tab.click("Undo")
  expect tab.is_visible("101, $450,000, Sold")
}

test "a sale in another tab takes the form away" {
  tab = showing(301)
  tab.type("Your own price", "1")
  other = open_tab("/")
  other.click(cell(301))
  other.click("Sell at $500,000")
  expect tab.texts(css("#status")) == ["Sold"] and not tab.is_visible("Your own price")
}

test "the form says which prices would be in order" {
  tab = showing(201)
  expect tab.texts(css("#bounds"))
    == ["As its neighbors are priced now, it's in order from $450,000 to $500,000."]
  tab.click(cell(302))
  expect tab.has_text(css("#bounds"), "at $900,000 or more.")
}

test "correcting an apartment's features prices it again" {
  tab = showing(301)
  tab.click("Correct its features")
  tab.type("Its outlook", "Park")
  tab.type("Its layout", "Studio")
  tab.type("Its balcony", "Terrace")
  tab.type("Its noise", "Loud")
  enter(tab, "Its area in m²", "60")
  expect tab.texts(css("#features")) == ["Floor 3 · 60 m² · Studio · Park · Terrace · Loud"]

  // $3,640,000 is now spread over what counts as 380 m², of which it has 66.
  expect cells(tab) == "450k 843k 499k 863k 632k 843k"
}

test "the arrow keys move around the tower, and Escape goes back to the pairs" {
  tab = open_small()
  tab.focus(cell(101))
  for key in ["up", "right", "up", "up", "enter"] { tab.press(key) }
  expect tab.is_visible("Apartment 302")
  tab.press("escape")
  expect tab.is_visible("2 pairs out of order")
}

test "the working counts the floors of a clause, and says what the rules ask for a sold apartment" {
  tab = showing(101)
  expect tab.texts(css(".receipt dt"))[1] == "Held price rules ask $500,000"
  tab.click("Add clause")
  tab.click("Floor premium")
  tab.click(cell(301))
  expect tab.texts(css(".receipt dt"))[1] == "Floor premium +$1,000 × 2 floors"
  expect amounts(tab)[1] == "+$2,000"
}

test "every kind of bounds is put into words" {
  for (least, most, words) in [
    (0, 0, "at any price."), (0, 7, "at $7 or less."), (7, 7, "only at $7."),
    (8, 7, "suit them all."),
  ] {
    expect describe_bounds(Bounds { least: Price.of(least), most: Price.of(most) }).ends_with(words)
  }
}

test "a yes doesn't cancel another sale than the one that it was asked about" {
  tab = showing(101)
  tab.click("Cancel sale…")

  // Another tab loads a backup in which the apartment sold for more.
  saved = tab.stored(:unsent, "project") else panic("it was saved")
  tab.store(:unsent, "project", saved.replace("450000", "470000"))
  tab.click("Cancel the sale")
  expect tab.is_visible("101, $470,000, Sold")
  expect tab.has_text(css(".toast"), "That sale has changed since you were asked")
}

test "a sale is at the price on its button, though pressing that enters a typed target" {
  tab = showing(301)
  tab.type("Revenue target", "4,494,000")
  tab.click("Sell at $500,000")
  expect tab.attribute(cell(301), "aria-label") == "301, $500,000, Sold"
  expect tab.value("Revenue target") == "$4,494,000"
}

type Press = click | tap

test "a press holds the price that its button showed, whichever field it leaves" {
  set_time_limit(4m)
  fields = [
    ("Revenue target", "5m", "$5,000,000"),
    ("Percent of the price so far", "25", "25%"),
    ("Its area in m²", "60", "60"),
  ]
  for press in Press.all {
    for (verb, status) in [("Fix", "Fixed"), ("Sell", "Sold")] {
      for (field, typed, entered) in fields {
        tab = showing(301)
        tab.click("Edit Park")
        tab.click("Correct its features")
        tab.type(field, typed)
        match press {
          :click => tab.click("{verb} at $500,000")
          :tap => tab.tap("{verb} at $500,000")
        }

        expect tab.attribute(cell(301), "aria-label") == "301, $500,000, {status}"
        tab.reload()
        tab.click("Edit Park")
        tab.click(cell(301))
        tab.click("Correct its features")
        expect tab.value(field) == entered
        tab.close()
      }
    }
  }
}

test "a press that's given up doesn't set the price of a later one" {
  tab = showing(301)
  tab.hover("Sell at $500,000")
  tab.pointer_down()
  tab.hover(css("#features"))
  tab.pointer_up()
  enter(tab, "Revenue target", "4,494,000")
  tab.press_in("Sell at $550,000", "enter")
  expect tab.attribute(cell(301), "aria-label") == "301, $550,000, Sold"
}

test "while nothing is open a price is one part, and the usual parts return afterward" {
  tab = open_project(nearly_sold_out())
  tab.click(cell(901))
  tab.click("Sell at $848,000")
  tab.click(cell(801))
  expect tab.texts(css(".receipt dt")) == ["Held price", "Price $9,875/m²"]
  expect amounts(tab) == ["$790,000", "$790,000"]
  tab.click("Download price list")
  expect tab.downloads()[0].text().lines().map(it => it.trim()) == [
    "Apartment,Floor,Door,Layout,Area,Outlook,Balcony,Noise,Status,Price,Base,1. Park view,Rounding,Held price",
    "801,8,1,2 bed,80,Street,No balcony,Quiet,Sold,790000,0,0,0,790000",
    "901,9,1,2 bed,80,Park,No balcony,Quiet,Sold,848000,0,0,0,848000",
  ]

  tab.click(cell(901))
  tab.click("Cancel sale…")
  tab.click("Cancel the sale")
  tab.click(cell(801))
  expect amounts(tab) == ["$799,528", "+$472", "−$10,000", "$790,000"]
  expect tab.texts(css(".receipt dt"))[2] == "Held price rules ask $800,000"
}
