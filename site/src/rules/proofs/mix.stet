// Why rounding can't keep a cut's parts from adding up to it.
part of mix

// The total is `part / whole`, but for the rounding of so many additions.
spec fn is_near(total: F64, part: Int, whole: Int, additions: Int) -> Bool {
  opaque

  (total - F64(part) / F64(whole)).abs() <= F64(additions) * 1e-14
}

proof fn adding_stays_near(total: F64, part: Int, more: Int, whole: Int, additions: Int) {
  require 0 <= part and 0 < more and part + more <= whole <= Int.max_value()
  require 0 <= additions < well.max_injectors
  require is_near(total, part, whole, additions)
  claim is_near(total + F64(more) / F64(whole), part + more, whole, additions + 1)

  shares_add_up(F64(part), F64(more), F64(part + more), F64(whole))
}

proof fn shares_add_up(part: F64, more: F64, both: F64, whole: F64) {
  require 1.0 <= whole <= 1e19
    and 0.0 <= part <= whole
    and 0.0 <= more <= whole
    and 0.0 <= both <= whole
  require (part + more - both).abs() <= whole * 1e-15
  claim 0.0 <= part / whole <= 1.0 and 0.0 <= more / whole <= 1.0 and 0.0 <= both / whole <= 1.0
  claim (part / whole + more / whole - both / whole).abs() <= 5e-15
}

proof fn waiting_stays_near(total: F64, part: Int, whole: Int, additions: Int) {
  require 0 <= part <= whole <= Int.max_value()
    and 0 < whole
    and 0 <= additions < well.max_injectors
  require is_near(total, part, whole, additions)
  claim is_near(total, part, whole, additions + 1)
}
