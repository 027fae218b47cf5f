// What the person is looking at. None of it is saved. Things are known here by their ids and
// numbers, so whatever has gone from the project is simply not found.
import ./rules/blame { Cause }
import ./work

var clause_id: Int? = none
var chosen_cause: Cause? = none

// The position of the clause whose editor is open.
pub live clause_at = work.rules.clauses.find_where(it => it.id == @clause_id)

// The cause that the list of pairs is narrowed to, for as long as it has any.
pub live cause: Cause? = if @chosen_cause is some(it) and work.tally.has(it) { it } else { none }

pub live flags =
  work.flags.filter(flag => if @cause is some(it) { flag.causes.has(it) } else { true })

pub fn toggle_cause(cause: Cause) {
  @chosen_cause = if @cause == cause { none } else { cause }
}

pub fn open_clause(id: Int) { @clause_id = id }
pub fn close_clause() { @clause_id = none }
