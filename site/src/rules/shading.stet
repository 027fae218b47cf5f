// What the diagram's colors can stand for.
import ./apartment { Balcony, Layout, Noise }
import ./money
import ./quote { Quote }
import ./ranking { Ranking }
import ./release { Release }

pub table Shading | label: Str {
  per_m2          | "Price per m²"
  price           | "Price"
  outlook         | "Outlook"
  layout          | "Layout"
  balcony         | "Balcony"
  noise           | "Noise"
}

// The style sheet has this many tones, from the palest at 0.
pub const tone_count = 10

pub data Swatch { key tone: Int, label: Text = "" }

// `tones` has one for each quote. A legend for amounts labels only its two ends.
pub data Shades { tones: List<Int>, legend: List<Swatch> }

pub fn Shading.shade(self, ranking: Ranking, quotes: [Quote]) -> Shades {
  features = quotes.map(it => it.apartment.features)
  outlooks = ranking.outlooks.reversed()
  match self {
    :per_m2 => by_amount(quotes.map(it => it.per_m2()))
    :price => by_amount(quotes.map(it => Int(it.price)))
    :outlook => by_level(
      features.map(it => Int(outlooks.find(it.outlook) else panic("every outlook is ranked"))),
      outlooks.map(it => Text(it.label)),
    )
    :layout => by_level(features.map(it => Int(it.layout)), Layout.all.map(it => Text(it.label)))
    :balcony => by_level(features.map(it => Int(it.balcony)), Balcony.all.map(it => Text(it.label)))
    :noise => by_level(features.map(it => Int(it.noise)), Noise.all.map(it => Text(it.label)))
  }
}

// After those tones, the style sheet has three for falls, one for no change, three for rises, and
// one for an apartment that isn't in the release.
const tones_each_way = 3
const unchanged_tone = tone_count + tones_each_way
pub const unreleased_tone = unchanged_tone + tones_each_way + 1

pub fn by_change(release: Release, quotes: [Quote]) -> Shades {
  changes: List<Int?> =
    quotes.map(it => release.price_of(it.apartment.number()).map(was => it.price - was))
  widest = changes.filter_map(it => it?.abs()).max() else 0
  var legend = List.filled_by(2 * tones_each_way + 1, at => Swatch { tone: tone_count + at })
  legend[0].label = money.signed(-widest)
  legend[2 * tones_each_way].label = money.signed(widest)
  Shades { tones: changes.map(it => tone_for(it, widest)), legend }
}

// Even a change of a dollar has another tone than no change.
fn tone_for(change: Int?, widest: Int) -> Int {
  amount = change else return unreleased_tone
  if amount == 0 { return unchanged_tone }
  steps = (amount.abs() * tones_each_way).ceil_div(widest)
  if amount > 0 { unchanged_tone + steps } else { unchanged_tone - steps }
}

fn by_amount(amounts: [Int]) -> Shades {
  (least, most) = (amounts.min() else 0, amounts.max() else 0)
  var legend = List.filled_by(tone_count, tone => Swatch { tone })
  legend[0].label = money.dollars(least)
  legend[tone_count - 1].label = money.dollars(most)
  Shades {
    tones: amounts.map(amount => (amount - least) * tone_count / (most - least + 1)),
    legend,
  }
}

// `labels` names each level, from the worst.
fn by_level(levels: [Int], labels: [Text]) -> Shades {
  tones = List.filled_by(labels.size, level => level * (tone_count - 1) / (labels.size - 1))
  Shades {
    tones: levels.map(level => tones[level]),
    legend: List.filled_by(labels.size, level => Swatch {
      tone: tones[level],
      label: labels[level],
    }),
  }
}
