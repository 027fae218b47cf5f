// What the person is looking at. None of it is saved. Things are known here by their ids and
// numbers, so whatever has gone from the project is simply not found.
import ./work

var clause_id: Int? = none

// The position of the clause whose editor is open.
pub live clause_at = work.rules.clauses.find_where(it => it.id == @clause_id)

pub fn open_clause(id: Int) { @clause_id = id }
pub fn close_clause() { @clause_id = none }
