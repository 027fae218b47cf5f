// The pairs that are out of order, and what's behind them.
import icons { Icon }
import ../focus
import ../rules/audit { Flag }
import ../rules/blame { Cause }
import ../rules/money
import ../rules/wording
import ../work

const page_size = 25

pub view FlagOverview() {
  <div class="detail">
    if work.flags.is_empty() {
      <div class="all-clear">
        <Icon name={icons.circle_check}/>
        <h2>"Every price is in order"</h2>
        <p class="muted">
          "No apartment costs less than one that it matches or beats on every ranked feature."
        </p>
      </div>
    } else {
      <h2>
        <span class="count">{work.flags.size.with_commas()}</span>
        " {if work.flags.size == 1 { "pair" } else { "pairs" }} out of order"
      </h2>
      <p class="muted">
        "In each, one apartment is at least as good on every ranked feature, and yet it's cheaper."
      </p>
      <h3>"What's responsible"</h3>
      <ul class="causes">
        for cause, count in work.tally key cause { <CauseRow cause={cause} count={count}/> }
      </ul>
      <h3>
        if focus.cause is some(cause) {
          "Pairs from {wording.cause(cause, work.rules)}"
        } else {
          "All pairs, widest first"
        }
      </h3>
      <FlagList flags={focus.flags}/>
    }
  </div>
}

view CauseRow(cause: Cause, count: Int) {
  live is_chosen = focus.cause == cause

  <li class.chosen={@is_chosen}>
    <button class="plain cause" aria-pressed={@is_chosen} on.click={focus.toggle_cause(cause)}>
      <span>{wording.cause(cause, work.rules)}</span>
      <b>{count.with_commas()}</b>
      <i style.width="{100 * count / max(work.flags.size, 1)}%"></i>
    </button>
    if @is_chosen { <Remedy cause={cause}/> }
  </li>
}

view Remedy(cause: Cause) {
  <div class="remedy">
    match cause {
      :clause(id) => {
        left = audit.count_without(work.current, id)
        <p>"With it switched off, the tower would have {left.with_noun("pair")} out of order."</p>
        <div class="row">
          <button class="small" on.click={focus.open_clause(id)}>"Edit clause"</button>
          <button class="small" on.click={work.change_clause(id, it => it.is_on = false)}>
            "Switch it off"
          </button>
        </div>
      }
      :sold_price => <p>
        "A sold price can't move. Change the rules or the target, or fix its neighbors' prices by hand."
      </p>
      :fixed_price => <p>
        "Open the fixed apartment to change its price, or to let the rules price it."
      </p>
      :published_price => <p>
        "A published price stays put. Reopen the apartment, or its floors under Releases, to let the rules price it."
      </p>
      :area => <p>
        "Area isn't ranked, so a small apartment can count as better than a large one."
      </p>
      :lift => <p>
        "The worse apartment is lifted to its last published price. Raise the better one's price, fix either by hand, or turn off “No price cuts”."
      </p>
    }
  </div>
}

pub view FlagList(flags: [Flag]) {
  var room = page_size
  live hidden = max(flags.size - @room, 0)

  <ul class="flags">
    for flag in flags[..flags.size - @hidden] {
      better = work.prices.quotes[flag.pair.better].apartment.number()
      worse = work.prices.quotes[flag.pair.worse].apartment.number()
      <li>
        <button
          class="plain flag"
          on.click={focus.show_pair(better, worse)}
          on.pointerenter={focus.point_at(flag.pair)}
          on.pointerleave={focus.point_at(none)}
        >
          <span><b>"{better}"</b>" is cheaper than "<b>"{worse}"</b></span>
          <span class="shortfall">"by {money.dollars(flag.shortfall)}"</span>
          <small>{wording.causes(flag.causes, work.rules)}</small>
        </button>
      </li>
    }
  </ul>
  if @hidden > 0 {
    <button class="small" on.click={@room += page_size}>
      "Show {min(@hidden, page_size)} more"
    </button>
  }
}
