import ./fixtures { flat }

test "apartments are put in order of their numbers" {
  tower = Tower([flat(12, door: 4), flat(2, door: 11), flat(12)])
  expect tower.apartments.map(it => it.number()) == [211, 1201, 1204]
  expect tower.position_of(1204) == 2
  expect tower.position_of(1202) is none
}

test "a tower needs some apartments, each with its own number" {
  expect Tower([]) fails :empty
  expect Tower([flat(3), flat(1), flat(3, area: 80)]) fails :repeated(301)
  expect Tower(List.filled(max_apartments + 1, flat(1))) fails :too_many
}

test "a sold price can't be changed until the sale is canceled" {
  var tower = Tower([flat(1)])
  expect tower.change_price(0, :sell(500_000))
  for change in [PriceChange.free, :fix(1), :sell(2)] { expect not tower.change_price(0, change) }
  tower.set_features(0, flat(1, area: 90).features)
  expect tower.apartments == [flat(1, area: 90, status: :sold(500_000))]
  tower.cancel_sale(0)
  expect tower.apartments[0].status == :open
}

test "a published price comes back when its fixed price is freed, or its sale canceled" {
  published = Tower([flat(1, status: :published(5))])
  var tower = copy published
  expect tower.change_price(0, :fix(6)) and tower.change_price(0, :free) and tower == published
  expect tower.change_price(0, :free) and tower == published
  expect tower.change_price(0, :fix(6)) and tower.change_price(0, :sell(7))
  tower.cancel_sale(0)
  expect tower == published
}
