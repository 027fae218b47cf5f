// Apartments that were published together. Their parts would be too many to save, so a release
// keeps all that they were worked out from. Nothing can change one once it's made.
import json { Json }
import time { Date }
import ./apartment { Apartment, Status }
import ./money { Price, Rate }
import ./packed { Packed, as_new, number_of, pack, unpack }
import ./pricing { Rules }
import ./project { max_clauses }
import ./quote { Quote }
import ./tower { max_apartments }

// If cuts were forbidden, `last_prices` has what each apartment was last published at before this
// release. Otherwise it's empty, since those had no bearing on the prices.
pub type Release {
  pub readonly date: Date,
  pub readonly rules: Rules,
  pub readonly rate: Rate,
  apartments: List<Packed>,
  last_prices: List<Price?> = [],
}
  where 1 <= apartments.size <= max_apartments
    and rules.clauses.size <= max_clauses
    and last_prices.size == (if rules.forbids_cuts { apartments.size } else { 0 })

pub Release is Json

pub fn Release.new(date: Date, rules: Rules, rate: Rate, apartments: [Apartment]) -> Release {
  require 1 <= apartments.size <= max_apartments and rules.clauses.size <= max_clauses
  claim (result.date, result.rules, result.rate) == (date, rules, rate)
  claim result.members() == apartments.map(it => as_kept(it, rules))

  last_prices: List<Price?> = if rules.forbids_cuts {
    apartments.map(it => it.publication.last_price())
  } else {
    []
  }

  Release { date, rules, rate, apartments: apartments.map(it => pack(it)), last_prices }
}

// The same apartment, open, and with its last published price if that could lift it.
pub spec fn as_kept(apartment: Apartment, rules: Rules) -> Apartment {
  if rules.forbids_cuts and apartment.publication.last_price() is some(last) {
    Apartment { ..as_new(apartment), publication: :reopened(last) }
  } else {
    as_new(apartment)
  }
}

// Its apartments, with the features that they had that day.
pub fn Release.members(self) -> List<Apartment> {
  List.filled_by(@apartments.size, at => @member(at))
}

fn Release.member(self, at: Size) -> Apartment {
  unpacked = unpack(@apartments[at])
  if @rules.forbids_cuts and @last_prices[at] is some(last) {
    Apartment { ..unpacked, publication: :reopened(last) }
  } else {
    unpacked
  }
}

pub fn Release.count(self) -> Size {
  claim result == @quotes().size

  @apartments.size
}

pub fn Release.total(self) -> Int {
  claim result == @quotes().sum(it => Int(it.price))

  @members().sum(it => Int(@rules.price(it, @rate)))
}

// The prices and parts that were showing, while the apartments were still open.
pub fn Release.quotes(self) -> List<Quote> {
  claim result.map(it => it.apartment) == @members()
  claim every it in result { it.follows(@rules, @rate) }

  @members().map(it => Quote(@rules, it, @rate))
}

pub fn Release.quote_for(self, number: Int) -> Quote? {
  claim result == @quotes().first_where(it => it.apartment.number() == number)

  Quote(@rules, try @find(number), @rate)
}

pub fn Release.price_of(self, number: Int) -> Price? {
  claim result == @quote_for(number)?.price

  @rules.price(try @find(number), @rate)
}

fn Release.find(self, number: Int) -> Apartment? {
  @member(try @apartments.find_where(it => number_of(it) == number))
}

// The rows of its CSV file, in which each apartment is published.
pub fn Release.rows(self) -> List<Quote> {
  claim result.map(it => it.apartment.status) == @quotes().map(it => Status.published(it.price))
  claim result.map(it => it.parts) == @quotes().map(it => it.parts)

  @quotes().map(it => it.as_published())
}
