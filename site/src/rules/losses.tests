import ./fixtures { flat }

test "a sold or fixed price is lost if its apartment goes, or its price or its status changes" {
  tower = Tower([
    flat(1, status: :sold(5)),
    flat(2, status: :sold(5)),
    flat(3, status: :fixed(5)),
    flat(4, status: :sold(5)),
    flat(5),
  ])
  other = Tower([
    flat(1, area: 9, status: :sold(5)),
    flat(2, status: :sold(6)),
    flat(3, status: :sold(5)),
  ])
  expect count_sold_or_fixed_changed(tower, other) == 3
  expect sales_changed(tower, other)
    == [Sale { number: 201, price: 5 }, Sale { number: 401, price: 5 }]
  expect sales_changed(other, tower)
    == [Sale { number: 201, price: 6 }, Sale { number: 301, price: 5 }]
}

test "a published price isn't counted as a sold or fixed one" {
  published = Tower([flat(1, status: :published(5))])
  expect count_sold_or_fixed_changed(published, Tower([flat(1)])) == 0
}
