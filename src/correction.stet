// Corrects for the number of tests, by the method of Benjamini and Hochberg (1995).
// P-values are fractions with one denominator, `outcomes`, so that every comparison is exact.

pub type Chances = Int where it >= 1

pub const level_scale = 10_000

// The share of reported tracts or districts that may be false alarms, out of `level_scale`.
pub type Level = Int where 1 <= it < level_scale

// With `found` of the `tested` tracts reported, p may be at most level × found / tested. The scale
// is written out here, so that a slip in `level_scale` can't change the claims too.
pub spec fn is_justified(p: Int, outcomes: Int, level: Int, found: Int, tested: Int) -> Bool {
  p * 10_000 * tested <= level * found * outcomes
}

// Returns the largest p-value that passes, or none if none does.
pub fn cutoff(p_values: [Chances], outcomes: Chances, level: Level) -> Chances? {
  claim if result is some(limit) {
    p_values.has(limit)
      and is_justified(limit, outcomes, level, p_values.count(p => p <= limit), p_values.size)
  }

  // Nothing that could pass is turned away.
  claim every candidate in p_values {
    if is_justified(
      candidate,
      outcomes,
      level,
      p_values.count(p => p <= candidate),
      p_values.size,
    ) {
      result is some(limit) and candidate <= limit
    }
  }

  sorted = p_values.sorted()
  for candidate in reverse sorted {
    found = sorted.partition_point(p => p <= candidate)
    if i128(candidate) * level_scale * sorted.size <= i128(level) * found * outcomes {
      return candidate
    }
  }

  none
}
