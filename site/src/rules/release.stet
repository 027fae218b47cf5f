// Apartments that were published together. Their parts would be too many to save, so a release
// keeps all that they were worked out from. Nothing can change one once it's made.
import json { Json }
import time { Date }
import ./apartment { Apartment, Status }
import ./money { Price, Rate }
import ./packed { Packed, as_new, number_of, pack, unpack }
import ./pricing { Rules }
import ./project { max_clauses }
import ./quote { Quote }
import ./tower { max_apartments }

pub type Release {
  pub readonly date: Date,
  pub readonly rules: Rules,
  pub readonly rate: Rate,
  apartments: List<Packed>,
} where 1 <= apartments.size <= max_apartments and rules.clauses.size <= max_clauses

pub Release is Json

pub fn Release.new(date: Date, rules: Rules, rate: Rate, apartments: [Apartment]) -> Release {
  require 1 <= apartments.size <= max_apartments and rules.clauses.size <= max_clauses
  claim (result.date, result.rules, result.rate) == (date, rules, rate)
  claim result.members() == apartments.map(it => as_new(it))

  Release { date, rules, rate, apartments: apartments.map(it => pack(it)) }
}

// Its apartments, with the features that they had that day.
pub spec fn Release.members(self) -> [Apartment] { @apartments.map(it => unpack(it)) }

pub fn Release.count(self) -> Size {
  claim result == @quotes().size

  @apartments.size
}

pub fn Release.total(self) -> Int {
  claim result == @quotes().sum(it => Int(it.price))

  @apartments.sum(it => Int(@rules.asking_price(unpack(it), @rate)))
}

// The prices and parts that were showing, while the apartments were still open.
pub fn Release.quotes(self) -> List<Quote> {
  claim result.map(it => it.apartment) == @members()
  claim every it in result { it.follows(@rules, @rate) }

  @apartments.map(it => Quote(@rules, unpack(it), @rate))
}

pub fn Release.quote_for(self, number: Int) -> Quote? {
  claim result == @quotes().first_where(it => it.apartment.number() == number)

  Quote(@rules, try @find(number), @rate)
}

pub fn Release.price_of(self, number: Int) -> Price? {
  claim result == @quote_for(number)?.price

  @rules.asking_price(try @find(number), @rate)
}

fn Release.find(self, number: Int) -> Apartment? {
  unpack(try @apartments.first_where(it => number_of(it) == number))
}

// The rows of its CSV file, in which each apartment is published.
pub fn Release.rows(self) -> List<Quote> {
  claim result.map(it => it.apartment.status) == @quotes().map(it => Status.published(it.price))

  @quotes().map(it => Quote(@rules, it.apartment.published_at(it.price, none), @rate))
}
