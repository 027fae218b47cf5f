// Labels for clauses, floors, causes, apartments and the parts of a price.
import ./apartment { Apartment, Floors, Selection, max_floor }
import ./blame { Cause }
import ./clause { Effect, Scope }
import ./money { Rate }
import ./pricing { Rules }
import ./quote { Part, Quote, Source }
import ./ranking { Feature }
import ./reach { Reach }
import ./tower { StatusCounts }

// As in "+0.6%" or "+$30/m²".
pub fn effect(effect: Effect) -> Text {
  match effect {
    :add(sum) => money.signed(sum)
    :add_per_m2(sum) => "{money.signed(sum)}/m²"
    :multiply(percent) => money.percent(percent)
  }
}

pub fn floors(scope: Scope) -> Text {
  if scope.lowest == scope.highest { return "Floor {scope.lowest}" }
  if scope.highest < max_floor { return "Floors {scope.lowest}–{scope.highest}" }
  if scope.lowest > 1 { "Floor {scope.lowest} and up" } else { "Every floor" }
}

// As in "floors 1 to 15".
pub fn floor_range(range: Floors) -> Text {
  if range.lowest == range.highest { return "floor {range.lowest}" }
  "floors {range.lowest} to {range.highest}"
}

pub fn selection(selection: Selection) -> Text {
  match selection {
    :one(number) => "apartment {number}"
    :floors(range) => floor_range(range)
  }
}

// As in "Floors 20–22 · Park or Harbor · 2 bed".
pub fn scope(scope: Scope) -> Text {
  conditions = [
    if scope.lowest == 1 and scope.highest == max_floor { Text() } else { floors(scope) },
    scope.outlooks.map(it => it.label).join(" or "),
    scope.balconies.map(it => it.label).join(" or "),
    scope.noises.map(it => it.label).join(" or "),
    scope.layouts.map(it => it.label).join(" or "),
  ].filter(it => it != "")
  if conditions.is_empty() { "Every apartment" } else { conditions.join(" · ") }
}

pub fn cause(cause: Cause, rules: Rules) -> Text {
  match cause {
    :clause(id) => "“{rules.clauses.first_where(it => it.id == id)?.name else "A deleted clause"}”"
    :sold_price => "Sold prices"
    :fixed_price => "Fixed prices"
    :published_price => "Published prices"
    :area => "Unranked area"
    :lift => "No price cuts"
  }
}

pub fn causes(causes: [Cause], rules: Rules) -> Text {
  causes.map(it => cause(it, rules)).join(", ")
}

pub fn features(apartment: Apartment) -> Text {
  Feature.all.map(it => it.describe(apartment)).join(" · ")
}

// As in "279 open, 18 sold, 3 fixed".
pub fn statuses(counts: StatusCounts) -> Text {
  StatusCounts { open, published, sold, fixed } = counts
  if published == 0 { return "{open} open, {sold} sold, {fixed} fixed" }
  "{open} open, {published} published, {sold} sold, {fixed} fixed"
}

// The parts of a price that aren't named for a clause.
pub table StandardPart | label: Str {
  base                 | "Base"
  rounding             | "Rounding"
  lift                 | "No price cuts"
  hold                 | "Held price"
}

pub fn source(source: Source, rules: Rules) -> Text {
  match source {
    :base => StandardPart.base.label
    :clause(at) => rules.clauses[at].name
    :rounding => StandardPart.rounding.label
    :lift => StandardPart.lift.label
    :hold => StandardPart.hold.label
  }
}

// How a part of a price comes about, as in "78 m² × $9,774.39" or "+0.6% × 11 floors". A price that
// isn't worked out from a base rate has none.
pub fn working(source: Source, quote: Quote, rules: Rules, rate: Rate?) -> Text? {
  match source {
    :base => "{quote.apartment.features.area} m² × {money.rate(try rate)}"
    :clause(at) => {
      applied = rules.clauses[at]
      if not applied.is_per_floor { return effect(applied.effect) }
      "{effect(applied.effect)} × {applied.times(quote.apartment).with_noun("floor")}"
    }
    :rounding => "to {money.dollars(rules.step)}"
    :lift | :hold => "rules ask {money.dollars(try quote.asking_price)}"
  }
}

// A price starts from its first part, and the others are changes to that.
pub fn amount(part: Part, quote: Quote) -> Text {
  if quote.parts.first() == part { money.dollars(part.amount) } else { money.signed(part.amount) }
}

// A clause's figures are those before any lift. This says how many of the open prices that it
// covers are lifted, or is none if none are.
pub fn lifts_under(reach: Reach) -> Text? {
  if reach.lifted == 0 { return none }
  (verb, those) = if reach.lifted == 1 { ("is", "that one") } else { ("are", "those") }
  "{reach.lifted.with_commas()} of its {reach.open.with_noun("open price")} {verb} lifted, so “No price cuts” sets {those}."
}

expect [Effect.add(-500), :add_per_m2(30), :multiply(60)].map(it => effect(it))
  == ["−$500", "+$30/m²", "+0.6%"]

expect scope(Scope {}) == "Every apartment"
expect scope(Scope { lowest: 8, highest: 8, noises: [:loud] }) == "Floor 8 · Loud"
expect scope(Scope { lowest: 2, balconies: [:terrace] }) == "Floor 2 and up · Terrace"

expect scope(Scope { highest: 4, outlooks: [:park, :harbor], layouts: [:two_bed] })
  == "Floors 1–4 · Park or Harbor · 2 bed"
