// Two apartments side by side, with the parts that put them out of order picked out.
import icons { Icon }
import ../focus
import ../rules/audit { Flag }
import ../rules/blame { Cause }
import ../rules/money
import ../rules/pairs { Pair }
import ../rules/quote { Quote, Source }
import ../rules/ranking { Feature }
import ../rules/wording
import ../work

// The pair stays on show once it's in order, so that the person sees what their change did.
pub view PairPane(pair: Pair) {
  live better = work.prices.quotes[pair.better]
  live worse = work.prices.quotes[pair.worse]
  live flag = work.flags.first_where(it => it.pair == pair)
  live causes = @flag?.causes else []

  <div class="detail">
    <div class="detail-bar">
      <button class="ghost small" autofocus on.click={focus.show_overview()}>
        <Icon name={icons.arrow_left}/>"All pairs"
      </button>
    </div>
    <h2>"{@better.apartment.number()} and {@worse.apartment.number()}"</h2>
    <p
      id="verdict"
      class="alert"
      class.danger={@flag is not none}
      class.success={@flag is none}
      role="status"
    >
      {verdict(@flag, @better, @worse)}
    </p>
    <table>
      <thead><tr><td></td><Heading quote={@better}/><Heading quote={@worse}/></tr></thead>
      <tbody class="features">
        for feature in Feature.all if work.ranking.ranked.has(feature) {
          <FeatureRow feature={feature} better={@better} worse={@worse}/>
        }
      </tbody>
      <tbody class="parts">
        for source in sources(@better, @worse) key source {
          <tr class.blamed={is_blamed(source, @causes)}>
            <th scope="row">{wording.source(source, work.rules)}</th>
            <td>{amount_in(@better, source)}</td>
            <td>{amount_in(@worse, source)}</td>
          </tr>
        }
      </tbody>
      <tfoot>
        <tr>
          <th scope="row">"Price"</th>
          <td>{money.dollars(@better.price)}</td>
          <td>{money.dollars(@worse.price)}</td>
        </tr>
      </tfoot>
    </table>
    <div class="row">
      for cause in @causes key cause {
        if cause is :clause(id) {
          <button class="small" on.click={focus.open_clause(id)}>
            "Edit {wording.cause(cause, work.rules)}"
          </button>
        }
      }
    </div>
  </div>
}

fn verdict(flag: Flag?, better: Quote, worse: Quote) -> Text {
  found = flag else return "These two are no longer out of order."
  "{better.apartment.number()} is at least as good as {worse.apartment.number()}, yet costs {money.dollars(found.shortfall)} less. Responsible: {wording.causes(found.causes, work.rules)}."
}

fn sources(one: Quote, other: Quote) -> List<Source> {
  quote.all_sources(work.rules)
    .filter(it => one.amount_from(it) is not none or other.amount_from(it) is not none)
}

fn amount_in(quote: Quote, source: Source) -> Text {
  wording.amount(quote.parts.first_where(it => it.source == source) else return "–", quote)
}

fn is_blamed(source: Source, causes: [Cause]) -> Bool {
  match source {
    :base => causes.has(:area)
    :clause(at) => causes.has(:clause(work.rules.clauses[at].id))
    :rounding => false
    :lift => causes.has(:lift)
    :hold => causes.has(:sold_price) or causes.has(:fixed_price) or causes.has(:published_price)
  }
}

view Heading(quote: Quote) {
  number = quote.apartment.number()

  <th scope="col">
    <button class="link" aria-label="Open {number}" on.click={focus.show_apartment(number)}>
      "{number}"
    </button>
    <small>{quote.apartment.status.label()}</small>
  </th>
}

view FeatureRow(feature: Feature, better: Quote, worse: Quote) {
  lead =
    work.ranking.level(feature, better.apartment) - work.ranking.level(feature, worse.apartment)

  <tr>
    <th scope="row">{feature.label}</th>
    <td class.ahead={lead > 0}>{feature.describe(better.apartment)}</td>
    <td class.ahead={lead < 0}>{feature.describe(worse.apartment)}</td>
  </tr>
}
