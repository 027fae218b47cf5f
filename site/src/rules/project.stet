// All that the page saves, and the changes that can be made to its list of clauses.
import json { Json }
import ./apartment { Apartment }
import ./clause { Clause }
import ./pricing { Rules }
import ./ranking { Ranking }
import ./release { Release }
import ./tower { Tower }

pub const max_clauses = 60
pub const max_releases = 50

// Release 1 comes first. They're frozen so that Undo's steps can share them.
pub data Project {
  name: Text,
  tower: Tower,
  rules: Rules,
  ranking: Ranking = Ranking {},
  releases: List<Frozen<Release>> = [],
}
  where rules.clauses.size <= max_clauses
    and has_distinct_ids(rules.clauses)
    and releases.size <= max_releases
    and tower.apartments.all(it => agrees_with_release(it, releases))

pub Project is Json

fn has_distinct_ids(clauses: [Clause]) -> Bool {
  clauses.all(clause => clauses.count(other => other.id == clause.id) == 1)
}

// A published price that names a release is the one in that release.
fn agrees_with_release(apartment: Apartment, releases: [Frozen<Release>]) -> Bool {
  :standing(price, some(number)) = apartment.publication else return true
  1 <= number <= releases.size and releases[number - 1].price_of(apartment.number()) == price
}

// Puts the clause last, with a name and an id of its own. It returns the id, or none if there's no
// room.
pub fn add_clause(edit rules: Rules, clause: Clause) -> Int? {
  claim (result is none) == (old rules.clauses.size >= max_clauses)
  claim match result {
    some(id) => rules.clauses
        == old rules.clauses
          + [Clause { ..clause, id, name: free_name(old rules.clauses, clause.name) }]
      and not (old rules.clauses).any(it => it.id == id)
    none => identical(rules, old rules)
  }

  // It can't be mistaken for another when it's named as a cause.
  claim if result is not none {
    every it in old rules.clauses { it.name != rules.clauses[rules.clauses.size - 1].name }
  }

  if rules.clauses.size >= max_clauses { return none }
  var id = 1
  while rules.clauses.any(other => other.id == id) { id += 1 }
  rules.clauses.push(Clause { ..clause, id, name: free_name(rules.clauses, clause.name) })
  id
}

// A name that's taken gets the lowest number from 2 up that makes it free.
fn free_name(clauses: [Clause], wanted: Str) -> Text {
  claim if not is_taken(clauses, wanted) { result == wanted }
  claim if is_taken(clauses, wanted) {
    any number: Int {
      number >= 2
        and result == "{wanted} {number}"
        and every lower in 2..number { is_taken(clauses, "{wanted} {lower}") }
    }
  }

  if not is_taken(clauses, wanted) { return wanted }
  var number = 2
  while is_taken(clauses, "{wanted} {number}") { number += 1 }
  "{wanted} {number}"
}

fn is_taken(clauses: [Clause], name: Str) -> Bool { clauses.any(it => it.name == name) }

// Does nothing if the clause has gone.
pub fn change_clause(edit rules: Rules, id: Int, make_change: pure fn(edit Clause)) {
  if edit rules.clauses.first_where(it => it.id == id) is some(found) { make_change(edit found) }
}

pub fn remove_clause(edit rules: Rules, id: Int) { rules.clauses.retain(it => it.id != id) }
