// All that the page saves, and the changes that can be made to its list of clauses.
import json { Json }
import ./clause { Clause }
import ./pricing { Rules }
import ./ranking { Ranking }
import ./tower { Tower }

pub const max_clauses = 60

pub data Project { name: Text, tower: Tower, rules: Rules, ranking: Ranking = Ranking {} }
  where rules.clauses.size <= max_clauses and has_distinct_ids(rules.clauses)

pub Project is Json

fn has_distinct_ids(clauses: [Clause]) -> Bool {
  clauses.all(clause => clauses.count(other => other.id == clause.id) == 1)
}

// Puts the clause last under an id of its own, which it returns. It's none if there's no room.
pub fn add_clause(edit rules: Rules, clause: Clause) -> Int? {
  claim (result is none) == (old rules.clauses.size >= max_clauses)
  claim match result {
    some(id) => rules.clauses == old rules.clauses + [Clause { ..clause, id }]
      and not (old rules.clauses).any(it => it.id == id)
    none => identical(rules, old rules)
  }

  // It can't be mistaken for another when it's named as a cause.
  claim if result is not none {
    every it in old rules.clauses { it.name != rules.clauses[rules.clauses.size - 1].name }
  }

  if rules.clauses.size >= max_clauses { return none }
  var id = 1
  while rules.clauses.any(other => other.id == id) { id += 1 }
  rules.clauses.push(Clause { ..clause, id })
  id
}

// Does nothing if the clause has gone.
pub fn change_clause(edit rules: Rules, id: Int, make_change: pure fn(edit Clause)) {
  if edit rules.clauses.first_where(it => it.id == id) is some(found) { make_change(edit found) }
}

pub fn remove_clause(edit rules: Rules, id: Int) { rules.clauses.retain(it => it.id != id) }
