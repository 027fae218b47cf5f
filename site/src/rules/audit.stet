// The pairs that are out of order, each with its causes, as the page lists them.
import ./blame { Cause }
import ./money { Rate }
import ./pairs { Pair }
import ./price_list { PriceList }
import ./pricing { Rules }
import ./project { Project }
import ./ranking { Ranking }

// `shortfall` is how much less the better apartment costs.
pub data Flag { key pair: Pair, shortfall: Int, causes: List<Cause> }

// Returns a flag for each pair, with the largest shortfall first.
pub fn flags(rules: Rules, ranking: Ranking, list: PriceList) -> List<Flag> {
  // The flags are the pairs that are out of order, each of them once.
  claim is_permutation(result.map(flag => flag.pair), pairs.find(ranking, list.quotes))
  claim every flag in result {
    pairs.is_listable(ranking, list.quotes, flag.pair)
      and flag.shortfall == list.quotes[flag.pair.worse].price - list.quotes[flag.pair.better].price
  }

  claim every i in 1..result.size { result[i - 1].shortfall >= result[i].shortfall }

  // Each has a cause, if the list was priced by these rules.
  claim if list.rate is none
      or (list.rate is some(rate)
        and every it in list.quotes { it.price == rules.price(it.apartment, rate) }) {
    every flag in result { not flag.causes.is_empty() }
  }

  // Its causes are enough to explain it. If both prices are held, only they are named.
  claim every flag in result { is_explained(rules, list, flag) }

  // No cause is named unfairly, and no held price, lift or area is left out if it had a part.
  claim every flag in result { is_blamed_truly(rules, list, flag) }

  // "Unranked area" is never said of an area that's ranked.
  claim if ranking.ranked.has(:area) {
    every flag in result { not flag.causes.has(:area) }
  }

  found = pairs.find(ranking, list.quotes).map(pair => flag_for(rules, list, pair))
  prove found.map(flag => flag.pair) == pairs.find(ranking, list.quotes)
  found.sorted_by(flag => -flag.shortfall)
}

spec fn is_explained(rules: Rules, list: PriceList, flag: Flag) -> Bool {
  better = list.quotes[flag.pair.better].apartment
  worse = list.quotes[flag.pair.worse].apartment
  if better.status is :open or worse.status is :open {
    list.rate is some(rate) and blame.are_enough(flag.causes, rules, rate, better, worse)
  } else {
    every cause in flag.causes { cause is :sold_price | :fixed_price | :published_price }
  }
}

spec fn is_blamed_truly(rules: Rules, list: PriceList, flag: Flag) -> Bool {
  better = list.quotes[flag.pair.better].apartment
  worse = list.quotes[flag.pair.worse].apartment
  every rate: Rate {
    if list.is_at(rate) {
      blame.are_fair(flag.causes, rules, rate, better, worse)
        and blame.are_holds_named_truly(flag.causes, rules, rate, better, worse)
        and blame.are_rules_named_truly(flag.causes, rules, rate, better, worse)
    }
  }
}

fn flag_for(rules: Rules, list: PriceList, pair: Pair) -> Flag {
  (better_quote, worse_quote) = (list.quotes[pair.better], list.quotes[pair.worse])
  causes = match list.rate {
    some(rate) => blame.causes(rules, rate, better_quote, worse_quote)
    none => blame.both_holds(better_quote.apartment, worse_quote.apartment)
  }

  Flag { pair, shortfall: worse_quote.price - better_quote.price, causes }
}

// How many pairs each cause has a part in, with the most first.
pub fn tally(flags: [Flag]) -> Map<Cause, Int> {
  claim every cause: Cause {
    (result.get(cause) else 0) == flags.sum(flag => flag.causes.count_of(cause))
  }

  var counts = Map<Cause, Int>()
  for flag in flags {
    for cause in flag.causes { counts.get_or_insert(cause, 0) += 1 }
  }

  Map.of(counts.keys().sorted_by(cause => -counts[cause]), cause => (cause, counts[cause]))
}

// How many pairs there would be with one clause switched off, and the base rate solved again.
pub fn count_without(current: Project, clause_id: Int) -> Size {
  var rules = copy current.rules
  project.change_clause(edit rules, clause_id, it => it.is_on = false)
  pairs.find(current.ranking, PriceList(rules, current.tower).quotes).size
}
