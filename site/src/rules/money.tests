expect dollars(-1250) == "−$1,250"
expect [signed(1250), signed(0), signed(-3)] == ["+$1,250", "$0", "−$3"]
expect rate(984_207) == "$9,842.07"
expect [percent(60), percent(-500), percent(1205), percent(0)] == ["+0.6%", "−5%", "+12.05%", "0%"]

test "a short amount is rounded to what fits" {
  expect [999, 1000, -12_449, 99_950, 842_499, 999_500, 12_345_000].map(short)
    == ["999", "1k", "−12.4k", "100k", "842k", "1,000k", "12.35m"]
}

test "dollars are read as people write them" {
  for text in ["1250000", " $1,250,000 ", "1250K", "1.25m", "+1.25 m", "1,250,000.00"] {
    expect read_dollars(text) == 1_250_000
  }

  expect read_dollars("-$15k") == -15_000
  expect read_dollars("1.2b") == 1_200_000_000
}

test "what isn't plainly whole dollars is refused" {
  for text in ["", "m", "-k", "ten", "1,5", "1,25m", "1.500", "9.99", "1.2345k", "1.2.3m", ".-5k"] {
    expect read_dollars(text) is none
  }

  expect read_dollars("99999999999999999999") is none
}

test "a percentage has up to two decimals" {
  expect ["1.5", "-0.25%", ".5", "12"].map(text => read_percent(text)) == [150, -25, 50, 1200]
  expect ["0.125", "1,5", "%", "."].all(text => read_percent(text) is none)
}

test "what's written reads back" (amount: i32) {
  expect read_dollars(signed(amount)) == Int(amount)
  expect read_percent(percent(amount)) == Int(amount)
}

test "a decimal comma before three digits isn't taken for thousands" {
  expect read_percent("0,125") is none
  expect read_dollars("0,850m") is none
  expect read_dollars("1250,000") is none
}

type Lead = Int where 0 <= it <= 9999
type Padding = Int where 0 <= it <= 2
type Group = Int where 0 <= it <= 999
type Groups = List<Group> where 1 <= it.size <= 3

test "commas are read just when they're where the page would write them" (
  zeros: Padding,
  lead: Lead,
  groups: Groups,
) {
  var number = Int(lead)
  for group in groups { number = number * 1000 + group }
  digits = "{"0".repeat(zeros)}{lead},{groups.map(it => it.zero_pad(3)).join(",")}"
  for (sign, signed_number) in [("", number), ("+", number), ("−", -number)] {
    expected: Int? = if digits == number.with_commas() { signed_number } else { none }
    expect read_dollars("{sign}${digits}") == expected
    expect read_dollars("{sign}{digits}k") == expected.map(it => it * 1000)
    expect read_percent("{sign}{digits}%") == expected.map(it => it * 100)
  }
}
