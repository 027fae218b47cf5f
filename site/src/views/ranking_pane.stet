// Which features decide that one apartment is at least as good as another.
import extra/sortable { Move, Sortable }
import ../rules/apartment { Outlook }
import ../rules/ranking { Feature, Ranking }
import ../work

table what_wins(feature: Feature) -> Str {
  :floor   => "Higher is better"
  :area    => "Larger is better"
  :layout  => "From a studio up to a penthouse"
  :outlook => "In the order below"
  :balcony => "A terrace, then a balcony, then neither"
  :noise   => "Quieter is better"
}

fn set_ranked(feature: Feature, is_ranked: Bool) {
  ranked =
    Feature.all.filter(it => if it == feature { is_ranked } else { work.ranking.ranked.has(it) })
  work.set_ranking(Ranking { ..work.ranking, ranked })
}

fn move_outlook(move: Move<Outlook>) {
  var outlooks = copy work.ranking.outlooks
  move.apply(edit outlooks, it => it)
  work.set_ranking(Ranking { ..work.ranking, outlooks })
}

pub view RankingPane() {
  live ranked = work.ranking.ranked

  <div class="detail">
    <p class="muted">
      "A pair is flagged when one apartment is at least as good on all of these, and is cheaper. The ranking never changes a price."
    </p>
    <h3>"Ranked features"</h3>
    for feature in Feature.all {
      <label class="feature">
        <span><strong>{feature.label}</strong><small>{what_wins(feature)}</small></span>
        <input
          type="checkbox"
          role="switch"
          aria-label="Rank by {feature.name}"
          checked={@ranked.has(feature)}
          disabled={@ranked == [feature]}
          on.change={set_ranked(feature, checked)}
        />
      </label>
    }
    if @ranked.size == 1 {
      <small class="muted">"At least one feature has to be ranked."</small>
    }
    <h3>"Outlooks, best first"</h3>
    <Sortable
      items={work.ranking.outlooks}
      id={it => it}
      name={it => Text(it.label)}
      label="Outlooks"
      on.move={move_outlook(value)}
    >
      view row(outlook) { {outlook.label} }
    </Sortable>
  </div>
}
