import ./apartment { Apartment, Floor, Status }
import ./fixtures { flat, rules_of }
import ./losses
import ./project { Project }

// What an apartment may be in a project. With no clauses and a target of $1, an open one costs $1.
table State          | last: Int? | price: Int? {
  gone               | none       | none
  open               | none       | 1
  sold               | none       | 500
  fixed_low          | none       | 499
  published          | 500        | 500
  published_lower    | 400        | 400
  published_higher   | 600        | 600
  reopened           | 500        | 1
  reopened_higher    | 600        | 1
  sold_standing      | 500        | 450
  fixed_standing     | 500        | 700
  sold_once_reopened | 500        | 500
}

fn apartment_in(state: State, at: Size) -> Apartment? {
  price = Price(try state.price)
  status: Status = match state {
    :gone | :open | :reopened | :reopened_higher => :open
    :sold | :sold_standing | :sold_once_reopened => :sold(price)
    :fixed_low | :fixed_standing => :fixed(price)
    :published | :published_lower | :published_higher => :published(price)
  }

  publication: Publication = match state.last {
    none => :unpublished
    some(last) if state is :reopened | :reopened_higher | :sold_once_reopened =>
      :reopened(Price(last))
    some(last) => :standing(Price(last), none)
  }

  Apartment { ..flat(Floor(at + 1)), status, publication }
}

fn project_of(states: [State]) -> Project {
  var apartments = [flat(100)].list()
  for at, state in states {
    if apartment_in(state, at) is some(it) { apartments.push(it) }
  }

  Project { name: "", tower: Tower(apartments), rules: rules_of([], target: 1) }
}

// The number that comes just before these words, or 0 if they aren't said.
fn count_before(text: Str, words: Str) -> Int {
  (before, some(_)) = text.cut_text(words) else return 0
  before.words().list().last()?.to_int() else panic("there's no count before {words}")
}

type Steps = List<(State, State)> where it.size <= 8

test "the questions count each last published price that's lost, whatever the statuses" (
  steps: Steps,
) {
  (seen, next) = (project_of(steps.map(it => it.0)), project_of(steps.map(it => it.1)))
  var not_kept = 0, cheaper = 0, left_with_none = 0
  for (was, now) in steps {
    last = was.last else continue

    // The question has a count of its own for these.
    if was is :published | :published_lower | :published_higher { continue }
    if now.last == last { continue }
    not_kept += 1
    if now.price is some(price) and price < last { cheaper += 1 }
    if now.last is none { left_with_none += 1 }
  }

  asked = load_detail(losses.of_load(seen, next), next.tower, :backup)
  expect count_before(asked, " last published price") == not_kept
  expect count_before(asked, " of those apartments would then cost less") == cheaper

  lost = losses.of_step(seen, next)
  expect count_before(step_detail(lost), " last published price") == left_with_none
  expect lost.is_empty() == (step_detail(lost) == "")
}
