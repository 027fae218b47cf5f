// Sums of money, and how people write them. Prices are in whole dollars.

part proofs/money

pub const max_price = 1_000_000_000

pub type Price = Int where 1 <= it <= max_price

// The price of a square meter before any premium, in cents.
pub const max_rate = 100_000_000

pub type Rate = Int where 0 <= it <= max_rate

// As in "$1,250" or "−$1,250".
pub fn dollars(amount: Int) -> Text { "{minus(amount)}${amount.abs().with_commas()}" }

// As in "+$1,250", for a change to a price.
pub fn signed(amount: Int) -> Text { "{plus(amount)}{dollars(amount)}" }

// As in "$9,842.07".
pub fn rate(cents: Rate) -> Text { "{dollars(cents / 100)}.{(cents % 100).zero_pad(2)}" }

// As in "+0.6%", from hundredths of a percent.
pub fn percent(hundredths: Int) -> Text {
  "{plus(hundredths)}{minus(hundredths)}{from_hundredths(hundredths.abs())}%"
}

// As in "842k" or "12.4m", for where there's little room.
pub fn short(amount: Int) -> Text {
  size = amount.abs()
  if size < 1000 { return "{minus(amount)}{size}" }
  if size < 99_950 {
    return "{minus(amount)}{from_hundredths((size + 50) / 100 * 10)}k"
  }

  if size < 9_999_500 {
    return "{minus(amount)}{((size + 500) / 1000).with_commas()}k"
  }

  "{minus(amount)}{from_hundredths((size + 5000) / 10_000)}m"
}

// Writes 150 as "1.5", with no zeros at the end.
pub fn from_hundredths(hundredths: Int) -> Text {
  size = hundredths.abs()
  whole = "{minus(hundredths)}{(size / 100).with_commas()}"
  if size % 100 == 0 { return whole }
  if size % 10 == 0 { return "{whole}.{size % 100 / 10}" }
  "{whole}.{(size % 100).zero_pad(2)}"
}

fn plus(amount: Int) -> Str {
  if amount > 0 { "+" } else { "" }
}

fn minus(amount: Int) -> Str {
  if amount < 0 { "−" } else { "" }
}

// Reads whole dollars, such as "$1,250,000", "-15000", "850k" or "1.25m".
pub fn read_dollars(text: Str) -> Int? {
  plain = text.replace("$", "").trim().lower_ascii()
  if plain.strip_suffix("k") is some(thousands) { return read_scaled(thousands, 3) }
  if plain.strip_suffix("m") is some(millions) { return read_scaled(millions, 6) }
  if plain.strip_suffix("b") is some(billions) { return read_scaled(billions, 9) }
  read_scaled(plain.strip_suffix(".00") else plain, 0)
}

pub fn read_price(text: Str) -> Price? { Price.of(try read_dollars(text)) }

// A price that's written in plain digits, as a CSV file has it, is read as that price.
pub proof fn price_reads_back(price: Price) {
  claim read_price("{price}") == price

  digits_are_dollars("{price}")
}

// Reads "1.5" or "1.5%" as 150.
pub fn read_percent(text: Str) -> Int? { read_scaled(text.trim().strip_suffix("%") else text, 2) }

// Reads a number with up to `places` decimals, and moves its point that far to the right.
fn read_scaled(text: Str, places: Size) -> Int? {
  plain = text.trim().replace("−", "-")
  (whole, fraction) = plain.cut('.')
  decimals = fraction else ""
  if decimals.size > places or not plain.bytes.any(byte => byte.is_digit()) { return none }
  if not decimals.bytes.all(byte => byte.is_digit()) { return none }
  "{try without_commas(whole)}{decimals.pad_end(places, '0')}".to_int()
}

// A comma may only set off thousands. "1,5" and "0,125" are refused, since their writers didn't
// mean 15 and 125.
fn without_commas(text: Str) -> Text? {
  groups = text.split(',').list()
  if groups.size == 1 { return Text(text) }
  lead = groups[0].strip_prefix("-") else groups[0].strip_prefix("+") else groups[0]
  if lead.size is not 1..=3 or lead.starts_with("0") { return none }
  if groups[1..].any(group => group.size != 3) { return none }
  groups.join("")
}
