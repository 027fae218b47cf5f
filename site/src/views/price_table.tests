import test_tabs { BrowserTab, css, open_tab, role }
import ./helpers { enter, open_small }

with test_tabs

fn column_texts(tab: BrowserTab, position: Int) -> Text {
  tab.texts(css(".price-table tbody tr > :nth-child({position})")).join(" ")
}

test "the table has each apartment's figures, and follows the rules" {
  tab = open_small()
  tab.click(role(:tab, "Price list"))
  expect List.filled_by(8, at => column_texts(tab, at + 1)) == [
    "101 102 201 202 301 302",
    "1 bed 2 bed 1 bed 2 bed 1 bed 2 bed",
    "50 80 50 80 50 80",
    "Street Park Street Park Street Park",
    "Sold Open Open Open Open Open",
    "  1 1 1 1",
    "$9,000 $11,000 $10,400 $11,250 $10,000 $11,000",
    "$450,000 $880,000 $520,000 $900,000 $500,000 $880,000",
  ]
  enter(tab, "Revenue target", "4,494,000")
  expect column_texts(tab, 8) == "$450,000 $968,000 $570,000 $988,000 $550,000 $968,000"
  tab.click("Open 202")
  expect tab.is_visible("Apartment 202")
}

test "the total is of every row that matches, on any page" {
  tab = open_tab("/")
  tab.click(role(:tab, "Price list"))
  expect tab.texts(css("#table-total")) == ["Total for 300 apartments: $268,000,300"]
  tab.type("Search", "fixed")
  expect tab.texts(css("#table-total")) == ["Total for 3 apartments: $3,715,000"]
}

test "the balcony and the noise can be shown too" {
  tab = open_small()
  tab.click(role(:tab, "Price list"))
  tab.click("Columns")
  for name in ["Balcony", "Noise"] { tab.click(name) }
  expect column_texts(tab, 5) == "No balcony Balcony No balcony Balcony No balcony Balcony"
  expect column_texts(tab, 6) == "Loud Quiet Quiet Quiet Quiet Quiet"
}

test "a price is found by searching for it as the table shows it" {
  tab = open_small()
  tab.click(role(:tab, "Price list"))
  for text in ["$880,000", "880,000", "880000"] {
    tab.type("Search", text)
    expect column_texts(tab, 1) == "102 302"
  }
}
