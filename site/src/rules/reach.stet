// How far one clause reaches into the price list, for its editor and for the tower's caption.
import ./clause { Clause }
import ./quote { Quote }

// `covered` counts the apartments that meet its conditions, whether or not it's on, and `open` the
// open ones among them. `worth` is what it adds to those before any lift, and `lifted` counts those
// that are lifted. Both of those are 0 while it's off.
pub data Reach { covered: Size = 0, open: Size = 0, worth: Int = 0, lifted: Size = 0 }

// `at` is the clause's position in the rules that made the quotes.
pub fn Reach.new(clause: Clause, at: Size, quotes: [Quote]) -> Reach {
  var reach = Reach {}
  for it in quotes {
    if not clause.scope.covers(it.apartment) { continue }
    reach.covered += 1
    if it.apartment.status is not :open { continue }
    reach.open += 1
    reach.worth += it.amount_from(:clause(at)) else 0
    if clause.is_on and it.is_lifted() { reach.lifted += 1 }
  }

  reach
}
