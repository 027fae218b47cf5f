import json
import ./apartment { Area, Floor, Status }
import ./clause { Percent }
import ./fixtures { clause_of, flat, launch_day, rules_of }
import ./money { Price }
import ./pricing { Target }
import ./spreadsheet
import ./tower { Tower }

fn three_floors() -> Project {
  rules = rules_of([clause_of(:multiply(-100), is_per_floor: true)], target: 1_470_000, step: 500)
  Project { name: "", tower: Tower([flat(1), flat(2), flat(3)]), rules }
}

test "a preview counts a pair once, and compares with a price from a CSV file" {
  // The prices are $495,000, $490,000 and $485,000, so all three pairs are out of order.
  var project = three_floors()
  expect preview(project, Floors { lowest: 3 })
    == Preview { count: 1, total: 485_000, pairs: 2, republished: 0, rises: 0, falls: 0 }
  project.tower = Tower(List.filled_by(3, at => flat(Floor(at + 1), status: :published(490_000))))
  project.tower.reopen(:floors(Floors {}))
  expect preview(project, Floors {})
    == Preview { count: 3, total: 1_470_000, pairs: 3, republished: 3, rises: 1, falls: 1 }
}

test "floors with nothing open are refused, and so is a 51st release" {
  var project = three_floors()
  expect refusal(project, Floors { lowest: 4 }) == :nothing_open
  expect refusal(project, Floors { lowest: 3, highest: 1 }) == :nothing_open
  for _ in 0..50 {
    project = published(project, Floors {}, launch_day)
    expect refusal(project, Floors {}) == :nothing_open
    project.tower.reopen(:one(201))
  }

  expect refusal(project, Floors {}) == :too_many_releases
}

type Place = Int where 0 <= it <= 2

type Step =
  | publish(Place, Place)
  | reopen(Place, Place)
  | reopen_one(Place)
  | fix(Place, Price)
  | sell(Place, Price)
  | free(Place)
  | cancel(Place)
  | resize(Place, Area)
  | retarget(Target)
  | rewrite(Percent)
  | switch_cuts

type Steps = List<Step> where it.size <= 40

fn floors_of(from: Place, to: Place) -> Floors {
  Floors { lowest: Floor(from + 1), highest: Floor(to + 1) }
}

// What the ticket says of one apartment. `way_back` is its status once it's neither sold nor fixed.
data Model {
  status: Status = :open,
  way_back: Status = :open,
  release: Int = 0,
  last: Price? = none,
}

test "any steps leave the prices and releases that a plain model has" (steps: Steps) {
  var project = three_floors(), models = List.filled(3, Model {}), files = List<Text>()
  var is_switch_on = false
  for step in steps {
    quotes = PriceList(project.rules, project.tower).quotes
    match step {
      :publish(from, to) => {
        chosen = [0, 1, 2].filter(at => from <= at <= to and models[at].status is :open)
        expect (refusal(project, floors_of(from, to)) is none) == not chosen.is_empty()
        if chosen.is_empty() { continue }
        asked = preview(project, floors_of(from, to))
        expect asked.rises
          == chosen.count(at => models[at].last is some(it) and it < quotes[at].price)
        expect asked.falls
          == chosen.count(at => models[at].last is some(it) and it > quotes[at].price)
        files.push(
          spreadsheet.write(project.rules, chosen.map(at => quotes[at]))
            .replace("Open", "Published")
        )
        project = published(project, floors_of(from, to), launch_day)
        for at in chosen {
          status = Status.published(quotes[at].price)
          models[at] = Model {
            status,
            way_back: status,
            release: files.size,
            last: quotes[at].price,
          }
        }
      }
      :reopen(from, to) => {
        project.tower.reopen(:floors(floors_of(from, to)))
        for at in from..=to { reopen_model(edit models[at]) }
      }
      :reopen_one(at) => {
        project.tower.reopen(:one(100 * at + 101))
        reopen_model(edit models[at])
      }
      :fix(at, price) => if project.tower.change_price(at, :fix(price)) {
        models[at].status = :fixed(price)
      }
      :sell(at, price) => if project.tower.change_price(at, :sell(price)) {
        models[at].status = :sold(price)
      }
      :free(at) => if project.tower.change_price(at, :free) {
        models[at].status = models[at].way_back
      }
      :cancel(at) => {
        project.tower.cancel_sale(at)
        if models[at].status is :sold(_) { models[at].status = models[at].way_back }
      }
      :resize(at, area) => project.tower.set_features(at, flat(1, area: area).features)
      :retarget(target) => project.rules.target = target
      :rewrite(percent) => project.rules.clauses[0].effect = :multiply(percent)
      :switch_cuts => {
        is_switch_on = not is_switch_on
        project.rules.forbids_cuts = is_switch_on
      }
    }

    for at, it in PriceList(project.rules, project.tower).quotes {
      expect it.apartment.status == models[at].status
      if models[at].status is :open {
        asked = it.asking_price else panic("there's a base rate")
        expect it.price == if is_switch_on { max(asked, models[at].last else 1) } else { asked }
      }

      if models[at].status is :published(price) {
        expect it.price == price
          and it.apartment.publication == :standing(price, models[at].release)
      }
    }
  }

  expect project.releases.map(it => spreadsheet.write(it.rules, it.rows())) == files
  expect json.try_decode<Project>(json.encode(project)) == project
}

fn reopen_model(edit model: Model) {
  if model.status is :published(_) { model = Model { last: model.last } }
}
