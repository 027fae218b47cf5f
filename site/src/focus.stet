// What the person is looking at. None of it is saved. Things are known here by their ids and
// numbers, so whatever has gone from the project is simply not found.
import ./rules/audit { Flag }
import ./rules/blame { Cause }
import ./rules/pairs { Pair }
import ./work

type Subject = overview | apartment(number: Int) | pair(better: Int, worse: Int)

pub table RulesTab | label: Str {
  clauses          | "Clauses"
  ranking          | "Ranking"
  releases         | "Releases"
}

pub var rules_tab = RulesTab.clauses
var clause_id: Int? = none
var release_number: Int? = none
var chosen_cause: Cause? = none
var subject = Subject.overview
var pointed_at: Pair? = none

// The position of the clause whose editor is open.
pub live clause_at = work.rules.clauses.find_where(it => it.id == @clause_id)

// The position of the release that's being compared with today.
pub live release_at: Size? = match @release_number {
  some(number) if number <= work.releases.size => Size(number - 1)
  else => none
}

// The next release would have the same number.
task forget_removed_release {
  restart on @release_at

  if @release_at is none { close_comparison() }
}

pub live apartment_at: Size? = match @subject {
  :apartment(number) => work.tower.position_of(number)
  else => none
}

pub live pair: Pair? = match @subject {
  :pair(better, worse) => pair_of(better, worse)
  else => none
}

// A change can leave two equal apartments out of order the other way round.
fn pair_of(better: Int, worse: Int) -> Pair? {
  (first, second) = (try work.tower.position_of(better), try work.tower.position_of(worse))
  flipped = Pair { better: second, worse: first }
  if work.flags.any(it => it.pair == flipped) {
    flipped
  } else {
    Pair { better: first, worse: second }
  }
}

pub live is_overview = @apartment_at is none and @pair is none

// The cause that the list of pairs is narrowed to.
pub live cause: Cause? = if @is_overview { @chosen_cause } else { none }

task forget_mended_cause {
  restart on work.tally

  if @chosen_cause is some(it) and not work.tally.has(it) { @chosen_cause = none }
}

// The pairs that are listed, and marked on the tower.
pub live flags = work.flags.filter(flag => is_in_view(flag))

// The pair that the tower joins with an arc.
pub live joined = @flags.first_where(it => it.pair == @pair or it.pair == @pointed_at)?.pair

fn is_in_view(flag: Flag) -> Bool {
  if @pair is some(it) { return flag.pair == it }
  if @apartment_at is some(at) { return flag.pair.better == at or flag.pair.worse == at }
  if @cause is some(it) { flag.causes.has(it) } else { true }
}

pub fn toggle_cause(cause: Cause) {
  @chosen_cause = if @cause == cause { none } else { cause }
}

pub fn show_rules_tab(tab: RulesTab) {
  @rules_tab = tab
  close_clause()
  close_comparison()
}

pub fn open_clause(id: Int) {
  show_rules_tab(:clauses)
  @clause_id = id
  bring_into_view("rules")
}

pub fn close_clause() { @clause_id = none }

pub fn compare_release(number: Int) {
  show_rules_tab(:releases)
  @release_number = number
  bring_into_view("rules")
}

pub fn close_comparison() { @release_number = none }

pub fn show_overview() { show(:overview) }
pub fn show_apartment(number: Int) { show(:apartment(number)) }
pub fn show_pair(better: Int, worse: Int) { show(:pair(better, worse)) }

fn show(next: Subject) {
  @subject = next
  @pointed_at = none
  bring_into_view("checks")
}

pub fn point_at(pair: Pair?) { @pointed_at = pair }

pub fn start_over() {
  (@subject, @clause_id, @chosen_cause, @pointed_at) = (:overview, none, none, none)
  close_comparison()
}

// Goes back by one level.
pub fn step_back() {
  if not @is_overview {
    show_overview()
  } else if @clause_at is not none {
    close_clause()
  } else if @release_at is not none {
    close_comparison()
  } else {
    @chosen_cause = none
  }
}

// A pane scrolls by itself on a wide screen, and with the page on a narrow one.
fn bring_into_view(pane: Str) {
  Window.scroll(pane, 0, 0)
  Window.scroll_into_view(pane)
}
