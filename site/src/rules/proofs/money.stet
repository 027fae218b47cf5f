part of money

spec fn is_digits(text: Str) -> Bool {
  text.size > 0 and every byte in text.bytes { '0' <= byte <= '9' }
}

// None of the tidying that a typed sum gets makes any difference to plain digits.
proof fn digits_are_untouched(text: Str) {
  require is_digits(text)
  claim text.trim() == text
  claim text.lower_ascii() == text
  claim text.replace("$", "") == text
  claim text.replace("−", "-") == text
}

proof fn digits_scale_plainly(text: Str) {
  require is_digits(text)
  claim read_scaled(text, 0) == text.to_int()

  digits_are_untouched(text)
}

proof fn digits_are_dollars(text: Str) {
  require is_digits(text)
  claim read_dollars(text) == text.to_int()

  digits_are_untouched(text)
  digits_scale_plainly(text)
}
