// Finds the apartments that cost less than a plainly worse neighbor.
import ./apartment { Apartment }
import ./money { Price }
import ./quote { Quote }
import ./ranking { Ranking }

// Two positions in the price list. `better` is at least as good as `worse`, and is cheaper.
pub data Pair { better: Size, worse: Size }

pub fn is_out_of_order(ranking: Ranking, better: Quote, worse: Quote) -> Bool {
  spec is_worse_somehow = any feature in ranking.ranked {
    ranking.level(feature, better.apartment) < ranking.level(feature, worse.apartment)
  }

  claim result == not (is_worse_somehow or better.price >= worse.price)

  better.price < worse.price and ranking.is_at_least_as_good(better.apartment, worse.apartment)
}

pub fn find(ranking: Ranking, quotes: [Quote]) -> List<Pair> {
  // Every pair that's listed is out of order.
  claim every pair in result { is_listable(ranking, quotes, pair) }

  // Every pair that's out of order is listed.
  claim every better in 0..quotes.size {
    every worse in 0..quotes.size {
      if is_out_of_order(ranking, quotes[better], quotes[worse]) {
        result.has(Pair { better, worse })
      }
    }
  }

  // None is listed twice.
  claim every i in 1..result.size { comes_before(result[i - 1], result[i]) }

  var pairs = List<Pair>()
  for better in 0..quotes.size {
    for worse in 0..quotes.size {
      if is_out_of_order(ranking, quotes[better], quotes[worse]) {
        pairs.push(Pair { better, worse })
      }
    }
  }

  pairs
}

pub spec fn is_listable(ranking: Ranking, quotes: [Quote], pair: Pair) -> Bool {
  pair.better < quotes.size
    and pair.worse < quotes.size
    and is_out_of_order(ranking, quotes[pair.better], quotes[pair.worse])
}

spec fn comes_before(first: Pair, second: Pair) -> Bool {
  first.better < second.better or (first.better == second.better and first.worse < second.worse)
}

// The prices that would keep an apartment out of every pair, if no other price moved. A bound is
// none if no neighbor sets one.
pub data Bounds { least: Price?, most: Price? }

spec fn Bounds.allows(self, price: Price) -> Bool {
  (@least else price) <= price <= (@most else price)
}

// Whether an apartment at this price would make no pair with `other`, either way round.
spec fn is_in_order(ranking: Ranking, apartment: Apartment, price: Price, other: Quote) -> Bool {
  is_too_cheap = price < other.price and ranking.is_at_least_as_good(apartment, other.apartment)
  is_too_dear = price > other.price and ranking.is_at_least_as_good(other.apartment, apartment)
  other.apartment.number() == apartment.number() or not (is_too_cheap or is_too_dear)
}

pub fn bounds(ranking: Ranking, quotes: [Quote], at: Size) -> Bounds {
  // A price is within the bounds just when it would be in order with every neighbor's.
  claim every price: Price {
    result.allows(price)
      == every other in quotes { is_in_order(ranking, quotes[at].apartment, price, other) }
  }

  apartment = quotes[at].apartment
  others = quotes.filter(quote => quote.apartment.number() != apartment.number())
  worse = others.filter(other => ranking.is_at_least_as_good(apartment, other.apartment))
  better = others.filter(other => ranking.is_at_least_as_good(other.apartment, apartment))
  Bounds { least: worse.map(it => it.price).max(), most: better.map(it => it.price).min() }
}
