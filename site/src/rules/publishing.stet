// Publishes floors at the prices that are showing, and works out what to say of that first.
import time { Date }
import ./apartment { Apartment, Floors }
import ./money { Rate }
import ./packed { as_new }
import ./pairs
import ./price_list { PriceList }
import ./pricing { Rules }
import ./project { Project, max_releases }
import ./quote { Quote }
import ./release { Release, as_kept }

pub type Refusal = nothing_open | too_many_releases

// Why these floors can't be published, or none if they can.
pub fn refusal(project: Project, floors: Floors) -> Refusal? {
  spec is_any_open = any it in project.tower.apartments {
    it.status is :open and floors.lowest <= it.floor <= floors.highest
  }

  claim (result is none) == (is_any_open and project.releases.size < 50)
  claim (result == :nothing_open) == not is_any_open

  if not project.tower.apartments.any(it => it.is_open_on(floors)) { return :nothing_open }
  if project.releases.size >= max_releases { :too_many_releases } else { none }
}

// The open apartments on these floors, with the prices and parts that the page shows for them.
spec fn showing(project: Project, floors: Floors) -> [Quote] {
  PriceList(project.rules, project.tower).quotes.filter(it => it.apartment.is_open_on(floors))
}

// `pairs` counts the pairs out of order that include one of the apartments. `republished` counts
// those that were published before, and the rises and falls are from their last published prices.
pub data Preview {
  count: Size,
  total: Int,
  pairs: Size,
  republished: Size,
  rises: Size,
  falls: Size,
}

pub fn preview(project: Project, floors: Floors) -> Preview {
  claim result.count == showing(project, floors).size
  claim result.total == showing(project, floors).sum(it => Int(it.price))

  quotes = PriceList(project.rules, project.tower).quotes
  chosen = quotes.filter(it => it.apartment.is_open_on(floors))
  changes = chosen.filter_map(it => it.price - try it.apartment.publication.last_price())
  Preview {
    count: chosen.size,
    total: chosen.sum(it => Int(it.price)),
    pairs: pairs.find(project.ranking, quotes).count(it => {
      quotes[it.better].apartment.is_open_on(floors)
        or quotes[it.worse].apartment.is_open_on(floors)
    }),
    republished: changes.size,
    rises: changes.count(it => it > 0),
    falls: changes.count(it => it < 0),
  }
}

pub fn published(project: Project, floors: Floors, date: Date) -> Project {
  require refusal(project, floors) is none
  spec earlier = project.releases.size
  spec shown = PriceList(project.rules, project.tower).quotes

  // Each open apartment on those floors is published at the price showing, and no other changes.
  claim result.tower.apartments.size == project.tower.apartments.size
  claim every at, was in project.tower.apartments {
    result.tower.apartments[at]
      == if was.is_open_on(floors) { was.published_at(shown[at].price, earlier + 1) } else { was }
  }

  // A price that was already held doesn't move.
  claim every at, was in project.tower.apartments {
    was.status is :open or result.tower.apartments[at].status == was.status
  }

  // There's one more release, which has just those apartments, with the parts that were showing.
  claim result.releases.size == earlier + 1 and result.releases[..earlier] == project.releases
  claim result.releases[earlier].date == date
  claim are_alike(result.releases[earlier].quotes(), showing(project, floors))
  claim (result.name, result.rules, result.ranking)
    == (project.name, project.rules, project.ranking)

  list = PriceList(project.rules, project.tower)
  rate = list.rate else panic("an apartment is open")
  chosen = list.quotes.filter(it => it.apartment.is_open_on(floors))
  var tower = copy project.tower, releases = copy project.releases
  releases.push(Frozen.of(release_of(chosen, project.rules, rate, date)))
  tower.publish(floors, list.quotes.map(it => it.price), releases.size)
  Project { ..project, tower, releases }
}

fn release_of(shown: [Quote], rules: Rules, rate: Rate, date: Date) -> Release {
  proved require every it in shown { it.apartment.status is :open and it.follows(rules, rate) }
  claim result.date == date
  claim are_alike(result.quotes(), shown)

  release = Release(date, rules, rate, shown.map(it => it.apartment))
  prove if release.quotes() returns kept { are_alike(kept, shown) } by {
    if release.quotes() returns kept { stay_alike(kept, shown, rules, rate) }
  }

  release
}

// An open apartment's parts only depend on the rules, the rate, and what a release keeps of it.
proof fn stay_alike(kept: [Quote], shown: [Quote], rules: Rules, rate: Rate) {
  require kept.map(it => it.apartment) == shown.map(it => as_kept(it.apartment, rules))
  require every it in kept { it.follows(rules, rate) }
  require every it in shown { it.apartment.status is :open and it.follows(rules, rate) }
  claim are_alike(kept, shown)

  prove every at in 0..shown.size { kept[at].apartment == as_kept(shown[at].apartment, rules) }
}

spec fn are_alike(kept: [Quote], shown: [Quote]) -> Bool {
  kept.size == shown.size and every at in 0..shown.size {
    kept[at].apartment.status is :open
      and as_new(kept[at].apartment) == as_new(shown[at].apartment)
      and kept[at].price == shown[at].price
      and kept[at].parts == shown[at].parts
  }
}
