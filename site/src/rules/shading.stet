// What the diagram's colors can stand for.
import ./apartment { Balcony, Layout, Noise }
import ./money
import ./quote { Quote }
import ./ranking { Ranking }

pub table Shading | label: Str {
  per_m2          | "Price per m²"
  price           | "Price"
  outlook         | "Outlook"
  layout          | "Layout"
  balcony         | "Balcony"
  noise           | "Noise"
}

// The style sheet has this many tones, from the palest at 0.
pub const tone_count = 10

pub data Swatch { key tone: Int, label: Text = "" }

// `tones` has one for each quote. A legend for amounts labels only its two ends.
pub data Shades { tones: List<Int>, legend: List<Swatch> }

pub fn Shading.shade(self, ranking: Ranking, quotes: [Quote]) -> Shades {
  features = quotes.map(it => it.apartment.features)
  outlooks = ranking.outlooks.reversed()
  match self {
    :per_m2 => by_amount(quotes.map(it => it.per_m2()))
    :price => by_amount(quotes.map(it => Int(it.price)))
    :outlook => by_level(
      features.map(it => Int(outlooks.find(it.outlook) else panic("every outlook is ranked"))),
      outlooks.map(it => Text(it.label)),
    )
    :layout => by_level(features.map(it => Int(it.layout)), Layout.all.map(it => Text(it.label)))
    :balcony => by_level(features.map(it => Int(it.balcony)), Balcony.all.map(it => Text(it.label)))
    :noise => by_level(features.map(it => Int(it.noise)), Noise.all.map(it => Text(it.label)))
  }
}

fn by_amount(amounts: [Int]) -> Shades {
  (least, most) = (amounts.min() else 0, amounts.max() else 0)
  var legend = List.filled_by(tone_count, tone => Swatch { tone })
  legend[0].label = money.dollars(least)
  legend[tone_count - 1].label = money.dollars(most)
  Shades {
    tones: amounts.map(amount => (amount - least) * tone_count / (most - least + 1)),
    legend,
  }
}

// `labels` names each level, from the worst.
fn by_level(levels: [Int], labels: [Text]) -> Shades {
  tones = List.filled_by(labels.size, level => level * (tone_count - 1) / (labels.size - 1))
  Shades {
    tones: levels.map(level => tones[level]),
    legend: List.filled_by(labels.size, level => Swatch {
      tone: tones[level],
      label: labels[level],
    }),
  }
}
