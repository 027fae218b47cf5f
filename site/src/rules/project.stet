// All that the page saves, and the changes that can be made to its list of clauses.
import json { Json }
import ./apartment { Apartment }
import ./clause { Clause }
import ./price_list { PriceList }
import ./pricing { Rules }
import ./ranking { Ranking }
import ./release { Release }
import ./tower { Sale, Tower }

pub const max_clauses = 60
pub const max_releases = 50

// Release 1 comes first. They're frozen so that Undo's steps can share them.
pub data Project {
  name: Text,
  tower: Tower,
  rules: Rules,
  ranking: Ranking = Ranking {},
  releases: List<Frozen<Release>> = [],
}
  where rules.clauses.size <= max_clauses
    and has_distinct_ids(rules.clauses)
    and releases.size <= max_releases
    and tower.apartments.all(it => agrees_with_release(it, releases))

pub Project is Json

fn has_distinct_ids(clauses: [Clause]) -> Bool {
  clauses.all(clause => clauses.count(other => other.id == clause.id) == 1)
}

// A published price that names a release is the one in that release.
fn agrees_with_release(apartment: Apartment, releases: [Frozen<Release>]) -> Bool {
  :standing(price, some(number)) = apartment.publication else return true
  1 <= number <= releases.size and releases[number - 1].price_of(apartment.number()) == price
}

// How many releases would go, if another project took this one's place.
pub fn Project.count_releases_lost_in(self, other: Project) -> Size {
  claim (result == 0) == @are_releases_kept_in(other)

  var lost: Size = 0
  for at, release in @releases {
    if at >= other.releases.size or other.releases[at] != release { lost += 1 }
  }

  lost
}

// Every release here is there too, unchanged and under the same number.
pub spec fn Project.are_releases_kept_in(self, other: Project) -> Bool {
  every at, release in @releases { at < other.releases.size and other.releases[at] == release }
}

// How many of these apartments would cost less in this project than their last published prices.
pub fn Project.count_cuts(self, apartments: [Apartment]) -> Size {
  quotes = PriceList(@rules, @tower).quotes
  apartments.count(was => {
    was.publication.last_price() is some(last)
      and quotes.any(it => it.apartment.number() == was.number() and it.price < last)
  })
}

// What Undo and Redo ask about before they take a step. `last_prices` counts the open, sold and
// fixed apartments that would be left with no last published price.
pub data Losses { sales: List<Sale>, releases: Size, published: Size, last_prices: Size }

pub fn Losses.is_empty(self) -> Bool {
  @sales.is_empty() and @releases == 0 and @published == 0 and @last_prices == 0
}

pub fn Project.losses_in(self, next: Project) -> Losses {
  claim result.sales == @tower.sales_lost_in(next.tower)
  claim result.last_prices == @tower.count_last_prices_gone_in(next.tower)
  claim result.is_empty() == @is_safe_step_to(next)
  claim @tower.do_last_prices_remain_in(next.tower)
    or result.published > 0
    or result.last_prices > 0

  Losses {
    sales: @tower.sales_lost_in(next.tower),
    releases: @count_releases_lost_in(next),
    published: @tower.count_unpublished_in(next.tower),
    last_prices: @tower.count_last_prices_gone_in(next.tower),
  }
}

pub spec fn Project.is_safe_step_to(self, next: Project) -> Bool {
  @tower.are_sales_kept_in(next.tower)
    and @are_releases_kept_in(next)
    and @tower.do_published_prices_stand_in(next.tower)
    and @tower.do_last_prices_remain_in(next.tower)
}

// Puts the clause last, with a name and an id of its own. It returns the id, or none if there's no
// room.
pub fn add_clause(edit rules: Rules, clause: Clause) -> Int? {
  claim (result is none) == (old rules.clauses.size >= max_clauses)
  claim match result {
    some(id) => rules.clauses
        == old rules.clauses
          + [Clause { ..clause, id, name: free_name(old rules.clauses, clause.name) }]
      and not (old rules.clauses).any(it => it.id == id)
    none => identical(rules, old rules)
  }

  // It can't be mistaken for another when it's named as a cause.
  claim if result is not none {
    every it in old rules.clauses { it.name != rules.clauses[rules.clauses.size - 1].name }
  }

  if rules.clauses.size >= max_clauses { return none }
  var id = 1
  while rules.clauses.any(other => other.id == id) { id += 1 }
  rules.clauses.push(Clause { ..clause, id, name: free_name(rules.clauses, clause.name) })
  id
}

// A name that's taken gets the lowest number from 2 up that makes it free.
fn free_name(clauses: [Clause], wanted: Str) -> Text {
  claim if not is_taken(clauses, wanted) { result == wanted }
  claim if is_taken(clauses, wanted) {
    any number: Int {
      number >= 2
        and result == "{wanted} {number}"
        and every lower in 2..number { is_taken(clauses, "{wanted} {lower}") }
    }
  }

  if not is_taken(clauses, wanted) { return wanted }
  var number = 2
  while is_taken(clauses, "{wanted} {number}") { number += 1 }
  "{wanted} {number}"
}

fn is_taken(clauses: [Clause], name: Str) -> Bool { clauses.any(it => it.name == name) }

// Does nothing if the clause has gone.
pub fn change_clause(edit rules: Rules, id: Int, make_change: pure fn(edit Clause)) {
  if edit rules.clauses.first_where(it => it.id == id) is some(found) { make_change(edit found) }
}

pub fn remove_clause(edit rules: Rules, id: Int) { rules.clauses.retain(it => it.id != id) }
