// The revenue target, the base rate that meets it, any lifts, and the gap that's left.
import ../rules/money
import ../rules/price_list { Fit, Lifts }
import ../rules/pricing { max_target }
import ../rules/wording
import ../work
import ./number_field { NumberField }

table explanation(fit: Fit, is_any_published: Bool) -> Str {
  :exact           | _     => "The prices add up to the target exactly"
  :rounding        | _     => "Left by rounding. No base rate comes closer"
  :target_too_low  | _     => "Even a base rate of $0 brings in more"
  :no_cuts         | _     => "Coming closer would take a price cut"
  :target_too_high | _     => "No base rate reaches the target"
  :nothing_open    | false => "Every price is sold or fixed"
  :nothing_open    | true  => "Every price is published, sold or fixed"
}

fn describe_gap(gap: Int) -> Text {
  if gap == 0 { return "None" }
  "{money.dollars(gap.abs())} {if gap > 0 { "over" } else { "short" }}"
}

fn describe_lifts(lifts: Lifts) -> Text {
  match lifts.count {
    0 => "No price is lifted"
    1 => "1 price is lifted, by {money.dollars(lifts.total)}"
    else => "{lifts.count.with_commas()} prices are lifted, by {money.dollars(lifts.total)} in all"
  }
}

pub view Summary() {
  live prices = work.prices
  live at_a_limit = @prices.quotes.count(
    it => it.apartment.status is :open and it.has_hit_a_limit() and not it.is_lifted()
  )

  <section class="summary" aria-label="Revenue">
    <div class="inputs">
      <NumberField
        label="Revenue target"
        number={work.rules.target}
        unit={:dollars}
        least={1}
        most={max_target}
        on.set={work.change_rules(it => it.target = value)}
      />
      <label>
        "Round prices to"
        <select value={work.rules.step} on.change={work.change_rules(it => it.step = value)}>
          for step in pricing.steps { <option value="{step}">{money.dollars(step)}</option> }
        </select>
      </label>
      <div class="cuts">
        <label class="inline">
          <input
            type="checkbox"
            role="switch"
            aria-describedby="lifts"
            checked={work.rules.forbids_cuts}
            on.change={work.change_rules(it => it.forbids_cuts = checked)}
          />
          "No price cuts"
        </label>
        <small id="lifts">{describe_lifts(@prices.lifts())}</small>
      </div>
    </div>
    <dl>
      <div id="rate">
        <dt>"Base rate"</dt>
        <dd>
          if @prices.rate is some(rate) { {money.rate(rate)} } else { "None" }
        </dd>
        <dd>"for each m², before premiums"</dd>
      </div>
      <div id="total">
        <dt>"Price list total"</dt>
        <dd>{money.dollars(@prices.total)}</dd>
        <dd>{wording.statuses(work.tower.count_statuses())}</dd>
      </div>
      <div id="gap" class.out-of-reach={@prices.fit is not :exact | :rounding}>
        <dt>"Gap from target"</dt>
        <dd>{describe_gap(@prices.gap)}</dd>
        <dd>{explanation(@prices.fit, work.is_any_published)}</dd>
      </div>
    </dl>
  </section>
  if @at_a_limit > 0 {
    <p class="alert warning limit" role="alert">
      "{@at_a_limit.with_noun("open price")} ran into $0 or {money.dollars(money.max_price)} and stopped there. Check the target and the clauses."
    </p>
  }
}
