// The project that's open, and all that follows from it. It's saved in the browser at each change.
import storage
import time { Date }
import extra/undo
import widgets/dialog
import widgets/toasts
import ./rules/apartment { Apartment, Features, Floors, Publication, Selection }
import ./rules/audit
import ./rules/clause { Clause }
import ./rules/losses
import ./rules/money { Price }
import ./rules/price_list { PriceList }
import ./rules/pricing { Rules }
import ./rules/project { Project }
import ./rules/publishing
import ./rules/questions
import ./rules/ranking { Ranking }
import ./rules/sample
import ./rules/tower { PriceChange, reopened, with_price_change }

var history = undo.History<Project>.new(max_steps: 200)

// Earlier versions of the page saved here. It's only read, and stands in until the first change.
live older_store = storage.slot("project", sample.project(), area: :local)

// Only `:unsent` outlasts a crash. Undo mustn't take back what another tab has done, which may be a
// sale.
live store = storage.slot(
  "project",
  @older_store.value,
  area: :unsent,
  shows_notice: false,
  on.outside_change: @history.clear(),
)

pub live current = @store.value
pub live tower = @current.tower
pub live rules = @current.rules
pub live ranking = @current.ranking
pub live releases = @current.releases
pub live prices = PriceList(@rules, @tower)
pub live flags = audit.flags(@rules, @ranking, @prices)
pub live tally = audit.tally(@flags)
pub live is_any_published = @tower.apartments.any(it => it.status is :published(_))

pub live is_saved_work_unreadable =
  @store.is_unreadable or (@store.found is none and @older_store.is_unreadable)

pub live has_save_failed = @store.has_failed
pub live can_undo = @history.can_undo()
pub live can_redo = @history.can_redo()

// Makes a change to the newest saved project, as one step for Undo. app.stet lists the functions
// that may call this, and each of them claims what its change leaves alone.
fn change<R: Owned>(make_change: pure fn(edit Project) -> R) -> R {
  @store.read_again()
  before = copy @current
  outcome = @store.change(make_change)
  if @current != before { @history.record(before) }
  outcome
}

// This can't reach the tower, which is where held prices are kept.
pub fn change_rules(make_change: pure fn(edit Rules)) {
  change(it => {
    claim identical(it, Project { ..old it, rules: it.rules })

    make_change(edit it.rules)
  })
}

pub fn add_clause(clause: Clause) -> Int? {
  change(it => {
    claim identical(it, Project { ..old it, rules: it.rules })

    project.add_clause(edit it.rules, clause)
  })
}

pub fn change_clause(id: Int, make_change: pure fn(edit Clause)) {
  change_rules(it => project.change_clause(edit it, id, make_change))
}

pub fn remove_clause(id: Int) { change_rules(it => project.remove_clause(edit it, id)) }

pub fn set_ranking(chosen: Ranking) {
  change(it => {
    claim identical(it, Project { ..old it, ranking: chosen })

    it.ranking = copy chosen
  })
}

// Returns false if the apartment is sold, or has gone.
pub fn change_price(number: Int, chosen: PriceChange) -> Bool {
  change(it => {
    claim identical(it, Project { ..old it, tower: it.tower })
    claim result == (old it).tower.apartments.any(was => is_unsold(was, number))
    claim it.tower.apartments == (old it).tower.apartments.map(was => {
      if is_unsold(was, number) { with_price_change(was, chosen) } else { was }
    })

    it.tower.position_of(number) is some(at) and it.tower.change_price(at, chosen)
  })
}

spec fn is_unsold(apartment: Apartment, number: Int) -> Bool {
  apartment.number() == number and apartment.status is not :sold(_)
}

// Returns false if the apartment is no longer sold at that price, with that publication to return
// to, since another tab has changed it.
pub fn cancel_sale(number: Int, price: Price, publication: Publication) -> Bool {
  change(it => {
    claim identical(it, Project { ..old it, tower: it.tower })
    claim result == (old it).tower.apartments.any(was => is_sale(was, number, price, publication))
    claim it.tower.apartments == (old it).tower.apartments.map(was => {
      if is_sale(was, number, price, publication) { with_price_change(was, :free) } else { was }
    })

    at = it.tower.position_of(number) else return false
    found = it.tower.apartments[at]
    if found.status != :sold(price) or found.publication != publication { return false }
    it.tower.cancel_sale(at)
    true
  })
}

spec fn is_sale(apartment: Apartment, number: Int, price: Price, publication: Publication) -> Bool {
  apartment.number() == number
    and apartment.status == :sold(price)
    and apartment.publication == publication
}

pub fn set_features(number: Int, features: Features) {
  change(it => {
    claim identical(it, Project { ..old it, tower: it.tower })
    claim it.tower.apartments == (old it).tower.apartments.map(was => {
      if was.number() == number { Apartment { ..was, features } } else { was }
    })

    if it.tower.position_of(number) is some(at) { it.tower.set_features(at, features) }
  })
}

pub fn rename(name: Str) {
  change(it => {
    claim identical(it, Project { ..old it, name })

    it.name = name
  })
}

// `seen` is the project whose prices the person agreed to. This returns false if it has changed
// since.
pub fn publish(seen: Project, floors: Floors, date: Date) -> Bool {
  change(it => {
    claim result == (old it == seen)
    claim it == if result { publishing.published(seen, floors, date) } else { old it }

    if it != seen { return false }
    it = publishing.published(seen, floors, date)
    true
  })
}

// Returns false if the project has changed since it was seen.
pub fn reopen(seen: Project, selection: Selection) -> Bool {
  change(it => {
    claim identical(it, Project { ..old it, tower: it.tower })
    claim result == (old it == seen)
    claim it.tower.apartments == (old it).tower.apartments.map(was => {
      if result { reopened(was, selection) } else { was }
    })

    if it != seen { return false }
    it.tower.reopen(selection)
    true
  })
}

// `seen` is the project that the person agreed to give up. This returns false if it has changed
// since, as it may then have a sale that they weren't warned of.
pub fn replace_project(seen: Project, next: Project) -> Bool {
  change(it => {
    claim result == (old it == seen)
    claim it == if result { next } else { old it }

    if it != seen { return false }
    it = copy next
    true
  })
}

pub table Way | label: Str | keys: Str {
  undo        | "Undo"     | "mod+z"
  redo        | "Redo"     | "mod+shift+z"
}

// Takes one step of Undo or Redo, and asks first if that would lose a sale, a release, a
// published price or a last published one.
pub action retrace(way: Way) {
  skip if running

  @store.read_again()
  seen = copy @current
  next = look_ahead(way) else return
  lost = losses.of_step(seen, next)
  if not lost.is_empty() {
    is_sure = await dialog.confirm(
      "{way.label} this step?",
      detail: questions.step_detail(lost),
      accept: "{way.label} it",
      is_destructive: true,
    )
    if not is_sure { return }
    @store.read_again()
  }

  // Another tab's change ends the history, even if it has since put the project back as it was.
  if look_ahead(way) == next and @current == seen {
    restore(way, seen, next)
  } else {
    toasts.show(
      "Your work changed while you were being asked, so {way.label} did nothing.",
      kind: :warning,
    )
  }
}

// Where a step would lead. The history can only tell by taking it, so this then takes it back.
fn look_ahead(way: Way) -> Project? {
  var next = copy @current
  if not move_history(way, edit next) { return none }
  var back = copy next
  _ = move_history(if way is :undo { :redo } else { :undo }, edit back)
  next
}

fn move_history(way: Way, edit moved: Project) -> Bool {
  match way {
    :undo => @history.undo(edit moved)
    :redo => @history.redo(edit moved)
  }
}

// One press of Undo too many could take back a fixed price unnoticed.
fn restore(way: Way, seen: Project, restored: Project) {
  proved require seen == @current
  claim if losses.count_sold_or_fixed_changed(old @tower, restored.tower) > 0 { toasts.show called }

  lost = losses.count_sold_or_fixed_changed(@tower, restored.tower)
  if lost > 0 {
    toasts.show("That took back {lost.with_noun("sold or fixed price")}.", kind: :warning)
  }

  var left = copy seen
  _ = move_history(way, edit left)
  @store.set(restored)
}
