// Prices a tower's apartments by rules, and finds those that cost less than a worse neighbor.
import widgets/dialog { ConfirmDialog }
import widgets/shortcuts { Command }
import widgets/tabs { Panel, Tabs }
import widgets/toasts { ToastList }
import widgets/tooltips { Tooltips }
import ./focus { RulesTab }
import ./rules/losses
import ./rules/publishing
import ./rules/questions { Origin }
import ./views/apartment_pane { ApartmentPane }
import ./views/clause_editor { ClauseEditor }
import ./views/clause_list { ClauseList }
import ./views/comparison_pane { ComparisonPane }
import ./views/diagram { Diagram }
import ./views/flag_list { FlagOverview }
import ./views/pair_pane { PairPane }
import ./views/price_table { PriceTable }
import ./views/ranking_pane { RankingPane }
import ./views/release_list { ReleaseList }
import ./views/summary { Summary }
import ./views/top_bar { TopBar }
import ./work

// These cover every handler on the page. The saved project only changes by Undo and Redo, or
// through the functions that are listed here.
claim never uses Storage.set except [work.change, work.restore]
claim never uses work.restore except [work.retrace]

claim never uses work.change except [
  work.change_rules,
  work.add_clause,
  work.set_ranking,
  work.rename,
  work.change_price,
  work.set_features,
  work.cancel_sale,
  work.publish,
  work.reopen,
  work.replace_project,
]

// A sale is only canceled after a yes to a question that names its apartment, its price and what it
// returns to.
claim before work.cancel_sale(number, price, publication) {
  any dialog.confirm(title, detail) returned true {
    title == questions.cancel_title(number)
      and detail == questions.cancel_detail(price, publication)
  }
}

// Floors are only published after a yes to the question about them, in the project as it was seen.
claim before work.publish(seen, floors, _) {
  any dialog.confirm(title, detail) returned true {
    title == questions.publish_title(floors)
      and detail == questions.publish_detail(publishing.preview(seen, floors))
  }
}

// Apartments are only reopened after a yes to a question that counts them.
claim before work.reopen(seen, selection) {
  any dialog.confirm(title, detail) returned true {
    title == questions.reopen_title(selection)
      and detail == questions.reopen_detail(seen.tower.count_published_in(selection))
  }
}

// The project is only replaced after a yes to a question that counts the held prices and the
// releases which will go.
claim before work.replace_project(seen, next) {
  any dialog.confirm(_, detail) returned true {
    any origin: Origin {
      detail == questions.load_detail(losses.of_load(seen, next), next.tower, origin)
    }
  }
}

// Undo and Redo keep every sale, release and published price, unless there was a yes to a question
// about those which will go.
claim before work.restore(_, seen, next) {
  losses.is_safe_step(seen, next) or any dialog.confirm(_, detail) returned true {
    detail == questions.step_detail(losses.of_step(seen, next))
  }
}

// No apartment is left without its last published price, unless there was a yes to a question that
// spoke of published prices. The other changes each claim to keep it, or to publish a new one.
claim before work.replace_project(seen, next) {
  losses.are_last_prices_kept(seen.tower, next.tower)
    or any dialog.confirm(_, detail) returned true { detail.contains("published price") }
}

claim before work.restore(_, seen, next) {
  losses.is_no_last_price_erased(seen.tower, next.tower)
    or any dialog.confirm(_, detail) returned true { detail.contains("published price") }
}

type Shortcut = undo | redo | back

// This isn't a constant, since the claims above would then have to prove that its keys are valid.
live commands: List<Command<Shortcut>> = [
  Command { id: :undo, label: "Undo", keys: work.Way.undo.keys },
  Command { id: :redo, label: "Redo", keys: work.Way.redo.keys },
  Command { id: :back, label: "Go back", keys: "escape" },
]

fn run(shortcut: Shortcut, event: KeyEvent) {
  match shortcut {
    :undo => work.retrace(:undo)
    :redo => work.retrace(:redo)
    :back => if not event.in_text_field { focus.step_back() }
  }
}

view Page() {
  var listener = shortcuts.Listener()

  <div class="app" on.keydown={if @listener.press(event, @commands) is some(id) { run(id, event) }}>
    <TopBar/>
    <main>
      <Summary/>
      <div class="desk">
        <section id="rules" tabindex="-1" class="pane" aria-label="Rules">
          <RulesPane/>
        </section>
        <section id="prices" class="pane" aria-label="Prices"><PricesPane/></section>
        <section id="checks" tabindex="-1" class="pane" aria-label="Checks">
          <ChecksPane/>
        </section>
      </div>
    </main>
    <ConfirmDialog/>
    <ToastList/>
    <Tooltips/>
  </div>
}

view RulesPane() {
  <Tabs
    id="rules-tabs"
    aria-label="Rules"
    items={RulesTab.all}
    selected={focus.rules_tab}
    on.select={focus.show_rules_tab(value)}
  >
    view label(tab) { {tab.label} }
  </Tabs>
  <Panel id="rules-tabs">
    if focus.rules_tab is :ranking {
      <RankingPane/>
    } else if focus.release_at is some(at) {
      <ComparisonPane number={at + 1} release={work.releases[at]}/>
    } else if focus.rules_tab is :releases {
      <ReleaseList/>
    } else if focus.clause_at is some(at) {
      edited = work.rules.clauses[at]
      <ClauseEditor key={edited.id} edited={edited} at={at}/>
    } else {
      <ClauseList/>
    }
  </Panel>
}

table PricesTab | label: Str {
  tower         | "Tower"
  list          | "Price list"
}

view PricesPane() {
  var shown = PricesTab.tower

  <Tabs
    id="prices-tabs"
    aria-label="Prices"
    items={PricesTab.all}
    selected={@shown}
    on.select={@shown = value}
  >
    view label(tab) { {tab.label} }
  </Tabs>
  <Panel id="prices-tabs">
    match @shown {
      :tower => <Diagram/>
      :list => <PriceTable/>
    }
  </Panel>
}

view ChecksPane() {
  if focus.apartment_at is some(at) {
    quote = work.prices.quotes[at]
    <ApartmentPane key={quote.apartment.number()} quote={quote} at={at}/>
  } else if focus.pair is some(pair) {
    <PairPane pair={pair}/>
  } else {
    <FlagOverview/>
  }
}
