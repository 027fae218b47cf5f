// The clauses, in the order that they're applied.
import icons { Icon }
import extra/sortable { Sortable }
import widgets/menus { Menu, MenuItem }
import ../focus
import ../rules/clause { Clause, Scope }
import ../rules/project { max_clauses }
import ../rules/wording
import ../work

// Where a new clause can start from. Its editor can then change any of it.
const starters: List<Clause> = [
  Clause {
    id: 1,
    name: "Floor premium",
    effect: :add(1000),
    is_per_floor: true,
    scope: Scope { lowest: 2 },
  },
  Clause {
    id: 2,
    name: "Outlook premium",
    effect: :multiply(200),
    scope: Scope { outlooks: [:harbor] },
  },
  Clause {
    id: 3,
    name: "Balcony premium",
    effect: :add(5000),
    scope: Scope { balconies: [:balcony, :terrace] },
  },
  Clause {
    id: 4,
    name: "Noise discount",
    effect: :multiply(-100),
    scope: Scope { noises: [:loud, :moderate] },
  },
  Clause {
    id: 5,
    name: "Layout premium",
    effect: :add_per_m2(100),
    scope: Scope { layouts: [:penthouse] },
  },
]

fn add(starter: Clause) {
  if work.add_clause(starter) is some(id) { focus.open_clause(id) }
}

pub view ClauseList() {
  live clauses = work.rules.clauses

  <div class="clauses">
    <div class="intro">
      <p class="muted">"Applied from the top down, after base rate × area."</p>
      <Menu class="small primary" disabled={@clauses.size >= max_clauses}>
        view label() { <Icon name={icons.plus}/>"Add clause" }
        for starter in starters {
          <MenuItem on.click={add(starter)}>{starter.name}</MenuItem>
        }
      </Menu>
    </div>
    if @clauses.is_empty() {
      <p class="empty">
        "With no clauses, every square meter costs the same. Add one to tell the apartments apart."
      </p>
    }
    <Sortable
      items={@clauses}
      id={it => it.id}
      name={it => it.name}
      label="Clauses"
      by_handle_only
      on.move={work.change_rules(rules => value.apply(edit rules.clauses, it => it.id))}
    >
      view row(clause) { <ClauseRow clause={clause}/> }
    </Sortable>
    if @clauses.size >= max_clauses {
      <p class="muted">"There can be up to {max_clauses} clauses."</p>
    }
  </div>
}

view ClauseRow(clause: Clause) {
  <div class="clause" class.off={not clause.is_on}>
    <button
      id="clause-{clause.id}"
      class="plain heading"
      aria-label="Edit {clause.name}"
      on.click={focus.open_clause(clause.id)}
    >
      <strong>{clause.name}</strong>
      <span class="effect">
        {wording.effect(clause.effect)} if clause.is_per_floor { <small>" a floor"</small> }
      </span>
      <small class="scope">{wording.scope(clause.scope)}</small>
      if work.tally.get(:clause(clause.id)) is some(count) {
        <span class="badge danger">{count.with_noun("pair")}</span>
      }
    </button>
    <input
      type="checkbox"
      role="switch"
      aria-label="Apply {clause.name}"
      checked={clause.is_on}
      on.change={work.change_clause(clause.id, it => it.is_on = checked)}
    />
  </div>
}
