// The form for one clause. Each change takes effect at once, and is a step for Undo.
import icons { Icon }
import unicode
import widgets/range_slider { Range }
import widgets/toasts
import ../focus
import ../rules/apartment { Balcony, Floor, Layout, Noise, max_floor }
import ../rules/clause { Clause, Effect, Percent, Scope, Sum, SumPerM2 }
import ../rules/money
import ../rules/reach { Reach }
import ../rules/wording
import ../work
import ./floor_slider { FloorSlider }
import ./number_field { NumberField }

table Kind   | label: Str   | first_effect: Effect {
  multiply   | "Multiply"   | :multiply(100)
  add        | "Add"        | :add(5000)
  add_per_m2 | "Add per m²" | :add_per_m2(100)
}

table kind_of(effect: Effect) -> Kind {
  :multiply(_)   => :multiply
  :add(_)        => :add
  :add_per_m2(_) => :add_per_m2
}

// `at` is the clause's position in the rules.
pub view ClauseEditor(edited: Clause, at: Size) {
  fn change(make_change: pure fn(edit Clause)) { work.change_clause(edited.id, make_change) }

  fn rename(text: Str) {
    name = unicode.trim(text)
    if not name.is_empty() { change(it => it.name = name) }
  }

  fn close() {
    focus.close_clause()
    Window.focus("clause-{edited.id}")
  }

  fn delete() {
    toasts.show("Deleted “{edited.name}”. Undo brings it back.")
    work.remove_clause(edited.id)
    focus.close_clause()
  }

  <div class="detail clause-editor">
    <div class="detail-bar">
      <button class="ghost small" autofocus on.click={close()}>
        <Icon name={icons.arrow_left}/>"All clauses"
      </button>
      <label class="inline">
        "Applied"
        <input
          type="checkbox"
          role="switch"
          checked={edited.is_on}
          on.change={change(it => it.is_on = checked)}
        />
      </label>
    </div>
    <label>"Name" <input value={edited.name} maxlength="60" on.change={rename(value)}/></label>
    <EffectFields effect={edited.effect} on.set={change(it => it.effect = value)}/>
    <small class="muted">"Use a minus sign for a discount."</small>
    <label class="inline">
      <input
        type="checkbox"
        checked={edited.is_per_floor}
        on.change={change(it => it.is_per_floor = checked)}
      />
      "Repeat for each floor up"
    </label>
    if edited.is_per_floor {
      <small class="muted">
        "Once on floor {edited.scope.lowest}, twice on the next, and so on."
      </small>
    }
    <ScopeFields scope={edited.scope} on.set={change(it => it.scope = value)}/>
    <ReachNote edited={edited} at={at}/>
    <button class="ghost small danger" on.click={delete()}>
      <Icon name={icons.trash}/>"Delete clause"
    </button>
  </div>
}

view EffectFields(effect: Effect, on.set: Effect) {
  <div class="segmented" role="group" aria-label="Kind of premium">
    for kind in Kind.all {
      <button
        aria-pressed={kind == kind_of(effect)}
        on.click={if kind != kind_of(effect) { on.set(kind.first_effect) }}
      >
        {kind.label}
      </button>
    }
  </div>
  match effect {
    :multiply(percent) => <NumberField
      label="Percent of the price so far"
      number={percent}
      unit={:percent}
      least={clause.least_percent}
      most={clause.most_percent}
      on.set={on.set(:multiply(Percent(value)))}
    />
    :add(sum) => <NumberField
      label="Amount"
      number={sum}
      unit={:dollars}
      least={-clause.max_sum}
      most={clause.max_sum}
      on.set={on.set(:add(Sum(value)))}
    />
    :add_per_m2(sum) => <NumberField
      label="Amount for each m²"
      number={sum}
      unit={:dollars}
      least={-clause.max_sum_per_m2}
      most={clause.max_sum_per_m2}
      on.set={on.set(:add_per_m2(SumPerM2(value)))}
    />
  }
}

view ScopeFields(scope: Scope, on.set: Scope) {
  <h3>"Applies to"</h3>
  <FloorRange scope={scope} on.set={on.set(value)}/>
  <Choices
    legend="Outlook"
    all={work.ranking.outlooks}
    chosen={scope.outlooks}
    label={it => Text(it.label)}
    on.set={on.set(Scope { ..scope, outlooks: value })}
  />
  <Choices
    legend="Balcony"
    all={Balcony.all}
    chosen={scope.balconies}
    label={it => Text(it.label)}
    on.set={on.set(Scope { ..scope, balconies: value })}
  />
  <Choices
    legend="Noise"
    all={Noise.all}
    chosen={scope.noises}
    label={it => Text(it.label)}
    on.set={on.set(Scope { ..scope, noises: value })}
  />
  <Choices
    legend="Layout"
    all={Layout.all}
    chosen={scope.layouts}
    label={it => Text(it.label)}
    on.set={on.set(Scope { ..scope, layouts: value })}
  />
}

// The slider's last stop is one past the top floor, and stands for "and up". A drag is only saved
// when it ends.
view FloorRange(scope: Scope, on.set: Scope) {
  live named = if scope.highest == max_floor { scope.lowest } else { scope.highest }
  live end = min(max(work.tower.top_floor(), @named) + 1, max_floor)
  var range = Range { low: scope.lowest, high: min(scope.highest, @end) }
  live dragged = Scope {
    ..scope,
    lowest: Floor(@range.low),
    highest: Floor(if @range.high >= @end { max_floor } else { @range.high }),
  }

  task follow_scope {
    restart on scope, @end

    @range = Range { low: scope.lowest, high: min(scope.highest, @end) }
  }

  <div class="floor-range" on.change={on.set(@dragged)}>
    <output>{wording.floors(@dragged)}</output>
    <FloorSlider range={edit @range} last={@end}/>
  </div>
}

// A row of toggles. With none of them on, the clause doesn't ask about this feature.
view Choices<T: Key + Copy + Owned>(
  legend: Str,
  all: [T],
  chosen: [T],
  label: fn(T) -> Text,
  on.set: List<T>,
) {
  <div class="choices" role="group" aria-label={legend}>
    <span>{legend}</span>
    <div>
      <button
        aria-label="Any {unicode.lower(legend)}"
        aria-pressed={chosen.is_empty()}
        on.click={on.set([])}
      >
        "Any"
      </button>
      for choice in all key choice {
        <button
          aria-pressed={chosen.has(choice)}
          on.click={on.set(all.filter(it => chosen.has(it) != (it == choice)))}
        >
          {label(choice)}
        </button>
      }
    </div>
  </div>
}

view ReachNote(edited: Clause, at: Size) {
  live reach = Reach(edited, at, work.prices.quotes)

  <p class="reach" role="status">
    if @reach.covered == 0 {
      "No apartment matches all of that."
    } else if not edited.is_on {
      "Switched off. It would cover {@reach.covered.with_noun("apartment")}."
    } else {
      "Covers {@reach.covered.with_noun("apartment")}, and is worth {money.signed(@reach.worth)} across {@reach.open.with_noun("open price")}."
      if wording.lifts_under(@reach) is some(lifts) { " {lifts}" }
    }
  </p>
}
