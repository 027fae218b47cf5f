part of blame

// An apartment that's no larger than another, and that no clause favors, never costs more.
proof fn unfavored_is_no_dearer(
  clauses: [Clause],
  count: Int,
  rate: Rate,
  better: Apartment,
  worse: Apartment,
) {
  require 0 <= count <= clauses.size
  decreases count
  claim if worse.features.area <= better.features.area
      and every it in clauses { not favors(it, worse, better) } {
    subtotal_after(clauses, count, worse, rate) <= subtotal_after(clauses, count, better, rate)
  }

  if count > 0 {
    unfavored_is_no_dearer(clauses, count - 1, rate, better, worse)
  }
}
