// The tower, with each apartment colored and priced.
import ../focus
import ../rules/elevation { Curve, Direction, Elevation, Frame, curve_between }
import ../rules/money
import ../rules/quote { Quote }
import ../rules/reach { Reach }
import ../rules/shading { Shading, Swatch }
import ../rules/wording
import ../work

var coloring = Shading.per_m2

// The position of the one cell that Tab stops at. The arrow keys reach the rest.
var cursor: Size = 0
live tab_stop = min(@cursor, work.tower.apartments.size - 1)

live elevation = Elevation(work.tower)

live shades = match focus.release_at {
  some(at) => shading.by_change(work.releases[at].value, work.prices.quotes)
  none => @coloring.shade(work.ranking, work.prices.quotes)
}

live too_cheap = Set.of(focus.flags.map(it => it.pair.better))
live too_dear = Set.of(focus.flags.map(it => it.pair.worse))

table direction_of(key: Str) -> Direction? {
  "ArrowUp"    => :up
  "ArrowDown"  => :down
  "ArrowLeft"  => :left
  "ArrowRight" => :right
  else         => none
}

fn move_cursor(event: KeyEvent) {
  direction = direction_of(event.key) else return
  event.prevent_default()
  @cursor = @elevation.step(@tab_stop, direction)
  Window.focus("apartment-{work.tower.apartments[@cursor].number()}")
}

pub view Diagram() {
  <div class="diagram">
    <div class="diagram-bar">
      if focus.release_at is some(at) {
        <span>"Change since release {at + 1}"</span>
      } else {
        <label class="inline">
          "Color by"
          <select value={edit @coloring}>
            for choice in Shading.all { <option value={choice.name}>{choice.label}</option> }
          </select>
        </label>
      }
      <Legend swatches={@shades.legend}/>
      if focus.release_at is not none {
        <Legend swatches={[Swatch { tone: shading.unreleased_tone, label: "Not in the release" }]}/>
      }
    </div>
    <div class="sky">
      if focus.clause_at is some(at) {
        shown = work.rules.clauses[at]
        <p class="caption">"What “{shown.name}” does to each price"</p>
        if work.rules.forbids_cuts {
          reach = Reach(shown, at, work.prices.quotes)
          <p class="caption lifts">{wording.lifts_under(reach) else ""}</p>
        }
      } else if focus.is_overview {
        <p class="caption hint">"Choose an apartment to see how its price is made"</p>
      }
      <div class="building" style.--floors="{@elevation.floors.size}">
        <ol class="floor-numbers" aria-hidden="true">
          for floor in @elevation.floors { <li>"{floor}"</li> }
        </ol>
        <div class="facade" role="group" aria-label="Apartments" on.keydown={move_cursor(event)}>
          for at, quote in work.prices.quotes key quote.apartment.number() {
            <Cell at={at} quote={quote} frame={@elevation.frames[at]} tone={@shades.tones[at]}/>
          }
          if focus.joined is some(pair) {
            <Arc
              curve={curve_between(@elevation.frames[pair.better], @elevation.frames[pair.worse])}
            />
          }
        </div>
      </div>
    </div>
    <ul class="marks">
      <li><i class="mark too-cheap"></i>"Cheaper than a worse one"</li>
      <li><i class="mark too-dear"></i>"Dearer than a better one"</li>
      <li><i class="mark sold"></i>"Sold"</li>
      <li><i class="mark fixed"></i>"Fixed by hand"</li>
      if work.is_any_published { <li><i class="mark published"></i>"Published"</li> }
    </ul>
  </div>
}

// While a clause is open, a cell shows what that adds, and is blank if it isn't covered.
fn label_for(quote: Quote, clause_at: Size?) -> Text {
  at = clause_at else return money.short(quote.price)
  if quote.apartment.status is not :open {
    is_covered = work.rules.clauses[at].times(quote.apartment) > 0
    return if is_covered { quote.apartment.status.label() } else { "" }
  }

  amount = quote.amount_from(:clause(at)) else return ""
  if amount > 0 { "+{money.short(amount)}" } else { money.short(amount) }
}

// Whether an apartment has no part in the pair or the cause that's being looked at.
fn is_left_out(at: Size) -> Bool {
  if focus.pair is some(pair) { return at != pair.better and at != pair.worse }
  focus.cause is not none and not @too_cheap.has(at) and not @too_dear.has(at)
}

view Cell(at: Size, quote: Quote, frame: Frame, tone: Int) {
  live number = quote.apartment.number()
  live label = label_for(quote, focus.clause_at)
  live is_bystander = is_left_out(at)

  <button
    id="apartment-{@number}"
    class="plain cell tone-{tone}"
    class.dim={if focus.clause_at is none { @is_bystander } else { @label == "" }}
    class.joined={focus.joined is some(pair) and (at == pair.better or at == pair.worse)}
    class.too-cheap={@too_cheap.has(at)}
    class.too-dear={@too_dear.has(at)}
    class.sold={quote.apartment.status is :sold(_)}
    class.fixed={quote.apartment.status is :fixed(_)}
    class.published={quote.apartment.status is :published(_)}
    aria-label="{@number}, {money.dollars(quote.price)}, {quote.apartment.status.label()}"
    aria-current={focus.apartment_at == at}
    data-tip="{@number} · {wording.features(quote.apartment)}"
    tabindex={if at == @tab_stop { 0 } else { -1 }}
    on.focus={@cursor = at}
    on.click={focus.show_apartment(@number)}
    style.left="{frame.left}%"
    style.top="{frame.top}%"
    style.width="{frame.width}%"
    style.height="{frame.height}%"
  >
    <span class.long={focus.clause_at is not none and quote.apartment.status is :published(_)}>
      {@label}
    </span>
  </button>
}

view Arc(curve: Curve) {
  <svg class="overlay" viewBox="0 0 100 100" preserveAspectRatio="none" aria-hidden="true">
    <path class="arc" d="M {point(curve.from)} Q {point(curve.bend)} {point(curve.to)}"/>
  </svg>
}

fn point(at: (F64, F64)) -> Text { "{at.0.to_fixed(1)} {at.1.to_fixed(1)}" }

view Legend(swatches: [Swatch]) {
  <ul class="legend" class.ramp={swatches.any(it => it.label == "")} aria-label="Colors">
    for swatch in swatches { <li><i class="tone-{swatch.tone}"></i>{swatch.label}</li> }
  </ul>
}
