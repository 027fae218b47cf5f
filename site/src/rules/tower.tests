import ./fixtures { flat }

test "apartments are put in order of their numbers" {
  tower = Tower([flat(12, door: 4), flat(2, door: 11), flat(12)])
  expect tower.apartments.map(it => it.number()) == [211, 1201, 1204]
  expect tower.position_of(1204) == 2
  expect tower.position_of(1202) is none
}

test "a tower needs some apartments, each with its own number" {
  expect Tower([]) fails :empty
  expect Tower([flat(3), flat(1), flat(3, area: 80)]) fails :repeated(301)
  expect Tower(List.filled(max_apartments + 1, flat(1))) fails :too_many
}

test "a sold price can't be changed until the sale is canceled" {
  var tower = Tower([flat(1)])
  expect tower.set_status(0, :sold(500_000))
  for status in [Status.open, :fixed(1), :sold(2)] { expect not tower.set_status(0, status) }
  tower.set_features(0, flat(1, area: 90).features)
  expect tower.apartments == [flat(1, area: 90, status: :sold(500_000))]
  tower.cancel_sale(0)
  expect tower.apartments[0].status == :open
}

test "a hold is lost if its apartment goes, or its price or its status changes" {
  tower = Tower([
    flat(1, status: :sold(5)),
    flat(2, status: :sold(5)),
    flat(3, status: :fixed(5)),
    flat(4, status: :sold(5)),
    flat(5),
  ])
  other = Tower([
    flat(1, area: 9, status: :sold(5)),
    flat(2, status: :sold(6)),
    flat(3, status: :sold(5)),
  ])
  expect tower.count_holds_lost_in(other) == 3
  expect tower.sales_lost_in(other)
    == [Sale { number: 201, price: 5 }, Sale { number: 401, price: 5 }]
  expect other.sales_lost_in(tower)
    == [Sale { number: 201, price: 6 }, Sale { number: 301, price: 5 }]
}

test "a published price comes back when its fixed price is freed, or its sale canceled" {
  published = Tower([flat(1, status: :published(5))])
  var tower = copy published
  expect tower.set_status(0, :fixed(6)) and tower.set_status(0, :open) and tower == published
  expect tower.set_status(0, :open) and tower == published
  expect tower.set_status(0, :fixed(6)) and tower.set_status(0, :sold(7))
  tower.cancel_sale(0)
  expect tower == published and published.count_holds_lost_in(Tower([flat(1)])) == 0
}
