// One apartment: the parts of its price, and the ways to fix, sell or reopen it.
import icons { Icon }
import locale
import widgets/dialog
import widgets/toasts
import ../focus
import ../rules/apartment { Area, Balcony, Features, Layout, Noise, Publication, max_area }
import ../rules/money { Price, Rate, max_price }
import ../rules/pairs { Bounds }
import ../rules/pricing { Rules }
import ../rules/questions
import ../rules/quote { Quote }
import ../rules/tower { PriceChange }
import ../rules/wording
import ../work
import ./flag_list { FlagList }
import ./number_field { NumberField, Unit }
import ./reopening { ask_to_reopen }

// `at` is the apartment's position in the price list.
pub view ApartmentPane(quote: Quote, at: Size) {
  live number = quote.apartment.number()
  live status = quote.apartment.status

  // This outlasts its button, which goes if another tab changes the apartment during the question.
  action reopen() {
    skip if running

    await ask_to_reopen(:one(@number))
  }

  <div class="detail">
    <div class="detail-bar">
      <button class="ghost small" on.click={focus.show_overview()}>
        <Icon name={icons.arrow_left}/>"All pairs"
      </button>
      <span id="status" class="badge" class.primary={@status is not :open}>{@status.label()}</span>
    </div>
    <h2>"Apartment {@number}"</h2>
    <p id="features" class="muted">{wording.features(quote.apartment)}</p>
    if @status is :published(_) {
      <Published quote={quote} on.reopen={reopen()}/>
    } else {
      <Receipt quote={quote} rules={work.rules} rate={work.prices.rate}/>
    }
    if @status is :sold(price) {
      <Sale number={@number} price={price} publication={quote.apartment.publication}/>
    } else {
      <HoldForm quote={quote} bounds={pairs.bounds(work.ranking, work.prices.quotes, at)}/>
    }
    <FeatureFields features={quote.apartment.features} on.set={work.set_features(@number, value)}/>
    if not focus.flags.is_empty() {
      <h3>"In {focus.flags.size.with_noun("pair")} out of order"</h3>
      <FlagList flags={focus.flags}/>
    }
  </div>
}

view Published(quote: Quote, on.reopen) {
  live number = quote.apartment.number()

  if quote.apartment.publication is :standing(_, some(release_number)) {
    release = work.releases[release_number - 1]
    as_published =
      release.quote_for(@number) else panic("a project's releases agree with its tower")
    <p id="release">"Published in release {release_number}, on {locale.date(release.date)}."</p>
    <Receipt quote={as_published} rules={release.rules} rate={release.rate}/>
  } else {
    <p id="release">"Published by a CSV file, in no release."</p>
    <Receipt quote={quote} rules={work.rules} rate={work.prices.rate}/>
  }
  <div class="row">
    if quote.asking_price is some(price) {
      <p id="asking">"The rules now ask {money.dollars(price)}."</p>
    }
    <button class="small end" on.click={on.reopen()}>"Reopen {@number}…"</button>
  </div>
}

view Receipt(quote: Quote, rules: Rules, rate: Rate?) {
  <dl class="receipt">
    for part in quote.parts key part.source {
      <div>
        <dt>
          {wording.source(part.source, rules)}
          if wording.working(part.source, quote, rules, rate) is some(working) {
            " "
            <small>{working}</small>
          }
        </dt>
        <dd>{wording.amount(part, quote)}</dd>
      </div>
    }
    <div class="sum">
      <dt>"Price " <small>"{money.dollars(quote.per_m2())}/m²"</small></dt>
      <dd>{money.dollars(quote.price)}</dd>
    </div>
  </dl>
}

// A blank field stands for the price as it is, and the buttons say which price they'll use.
view HoldForm(quote: Quote, bounds: Bounds) {
  var typed = ""
  var price_at_press: Price? = none
  live price: Price? = if @typed.is_blank() { quote.price } else { money.read_price(@typed) }
  live at_price = if @price is some(price) { " at {money.dollars(price)}" } else { Text() }

  fn change_price(chosen: PriceChange) {
    if not work.change_price(quote.apartment.number(), chosen) {
      toasts.show("That apartment has just been sold or removed in another tab.", kind: :warning)
    }

    @typed = ""
  }

  // A press takes the focus from another field, which enters what was typed there. That can move
  // the price before the click arrives, so a click uses the one that showed when the press began.
  fn price_chosen_by(click: PointerEvent) -> Price? {
    pressed = @price_at_press.take()
    if click.click_count > 0 and pressed is some(price) { price } else { @price }
  }

  <form class="hold" on.submit={if @price is some(price) { change_price(:fix(price)) }}>
    <label>
      "Your own price"
      <input value={edit @typed} placeholder={money.dollars(quote.price)} autocomplete="off"/>
    </label>
    if @price is none {
      <small class="danger" role="alert">{Unit.dollars.advice(1, max_price)}</small>
    } else {
      <small id="bounds" class="muted">{describe_bounds(bounds)}</small>
    }
    <div class="buttons" on.mousedown={@price_at_press = @price}>
      <button
        type="button"
        class="small"
        disabled={@price is none}
        on.click={if price_chosen_by(event) is some(price) { change_price(:fix(price)) }}
      >
        <Icon name={icons.pin}/>"Fix{@at_price}"
      </button>
      <button
        type="button"
        class="small"
        disabled={@price is none}
        on.click={if price_chosen_by(event) is some(price) { change_price(:sell(price)) }}
      >
        <Icon name={icons.handshake}/>"Sell{@at_price}"
      </button>
    </div>
    if quote.apartment.status is :fixed(_) {
      <button type="button" class="small ghost" on.click={change_price(:free)}>
        <Icon name={icons.pin_off}/>
        if quote.apartment.publication is :standing(published, _) {
          "Return to the published {money.dollars(published)}"
        } else {
          "Let the rules price it"
        }
      </button>
    }
  </form>
}

fn describe_bounds(bounds: Bounds) -> Text {
  range: Text = match (bounds.least, bounds.most) {
    (some(least), some(most)) if least > most =>
      return "Its neighbors are out of order, so no price would suit them all."
    (some(least), some(most)) if least == most => "only at {money.dollars(least)}"
    (some(least), some(most)) => "from {money.dollars(least)} to {money.dollars(most)}"
    (some(least), none) => "at {money.dollars(least)} or more"
    (none, some(most)) => "at {money.dollars(most)} or less"
    (none, none) => "at any price"
  }

  "As its neighbors are priced now, it's in order {range}."
}

fn ask_to_cancel(number: Int, price: Price, publication: Publication) {
  is_sure = await dialog.confirm(
    questions.cancel_title(number),
    detail: questions.cancel_detail(price, publication),
    accept: "Cancel the sale",
    decline: "Keep it",
    is_destructive: true,
  )
  if is_sure and not work.cancel_sale(number, price, publication) {
    toasts.show(
      "That sale has changed since you were asked, so it wasn't canceled.",
      kind: :warning,
    )
  }
}

view Sale(number: Int, price: Price, publication: Publication) {
  action cancel() {
    skip if running

    await ask_to_cancel(number, price, publication)
  }

  <div class="hold">
    <p>"It's sold, so no change to the rules can move its price."</p>
    <button class="small" on.click={cancel()}>"Cancel sale…"</button>
  </div>
}

view FeatureFields(features: Features, on.set: Features) {
  <details>
    <summary>"Correct its features"</summary>
    <div class="feature-fields">
      <label>
        "Its layout"
        <select value={features.layout} on.change={on.set(Features { ..features, layout: value })}>
          for it in Layout.all { <option value={it.name}>{it.label}</option> }
        </select>
      </label>
      <NumberField
        label="Its area in m²"
        number={features.area}
        unit={:plain}
        least={1}
        most={max_area}
        on.set={on.set(Features { ..features, area: Area(value) })}
      />
      <label>
        "Its outlook"
        <select
          value={features.outlook}
          on.change={on.set(Features { ..features, outlook: value })}
        >
          for it in work.ranking.outlooks { <option value={it.name}>{it.label}</option> }
        </select>
      </label>
      <label>
        "Its balcony"
        <select
          value={features.balcony}
          on.change={on.set(Features { ..features, balcony: value })}
        >
          for it in Balcony.all { <option value={it.name}>{it.label}</option> }
        </select>
      </label>
      <label>
        "Its noise"
        <select value={features.noise} on.change={on.set(Features { ..features, noise: value })}>
          for it in Noise.all { <option value={it.name}>{it.label}</option> }
        </select>
      </label>
    </div>
  </details>
}
