// Turns the margins of error of counts into the variances and margins of rates and totals.
import big { Integer }
import math
import ./tracts { Estimate, Margin }

// A margin of error at 90% confidence is this many standard errors.
pub const errors_per_margin = 1.645

// Margins stop shrinking near a count of zero, whose margin is about that of this count.
const least_count = 4.0

// A tract with an extreme count gets at least this share of the usual variance for its size. It was
// chosen by simulation: with less, noisy districts seem cold, and with more, the rest of the map
// does.
const least_share_of_usual = 1.0 / 3.0

// A root is worked out to this many binary places, which is over twice what a float holds.
const root_bits = 128

// This is the Census Bureau's variance for a proportion, or for a ratio where that would be
// negative.
pub fn published_variance(estimate: Estimate) -> F64 {
  population = F64(estimate.population)

  // Nothing is divided until these are compared, so that rounding can't choose the formula.
  from_count = (estimate.count_margin * population).powi(2)
  from_population = (estimate.population_margin * F64(estimate.count)).powi(2)
  variance = if from_count >= from_population {
    from_count - from_population
  } else {
    from_count + from_population
  }

  variance / (errors_per_margin * population.powi(2)).powi(2)
}

// Some tracts added together. The square of a sum's margin is the sum of the squares of its parts'.
// Those are whole numbers of any size, since sums of floats are rounded, and that could choose the
// formula.
pub type Sums {
  pub readonly count: Int,
  pub readonly population: Int,
  count_squares: Integer,
  population_squares: Integer,
  places: Int,  // Each margin was multiplied by 10^places before it was squared.
}

pub fn Sums.of(estimates: [Estimate]) -> Sums {
  claim result.count == estimates.sum(estimate => estimate.count)
    and result.population == estimates.sum(estimate => estimate.population)

  count_margins = estimates.map(estimate => as_written(estimate.count_margin))
  population_margins = estimates.map(estimate => as_written(estimate.population_margin))
  places = most_places(count_margins + population_margins)
  Sums {
    count: estimates.sum(estimate => estimate.count),
    population: estimates.sum(estimate => estimate.population),
    count_squares: sum_of_squares(count_margins, places),
    population_squares: sum_of_squares(population_margins, places),
    places,
  }
}

// Returns the sums of the tracts that are left once some of them are taken away.
pub fn Sums.without(self, removed: Sums) -> Sums {
  scale = Integer.from_int(100).pow(@places - removed.places)
  Sums {
    count: @count - removed.count,
    population: @population - removed.population,
    count_squares: @count_squares.sub(removed.count_squares.mul(scale)),
    population_squares: @population_squares.sub(removed.population_squares.mul(scale)),
    places: @places,
  }
}

// Returns the 90% margin of the tracts' rate, by the same two formulas as `published_variance`.
pub fn Sums.margin(self) -> F64 {
  require @population > 0

  from_count = @count_squares.mul(square(@population))
  from_population = @population_squares.mul(square(@count))
  combined = if from_count.compare(from_population) >= 0 {
    from_count.sub(from_population)
  } else {
    from_count.add(from_population)
  }

  scale = square(@population).mul(Integer.from_int(100).pow(@places))
  (combined.divide_to_float(scale) else panic("there are people")).sqrt() / F64(@population)
}

// Returns the margin of a total, which is the root of the sum of the squares of its parts' margins.
// In floats, 18.9 and 25.2 would come to just under 31.5, and that could choose the formula.
pub fn of_total(parts: [Margin]) -> F64 {
  if parts is [only] { return only }

  written = parts.map(margin => as_written(margin))
  places = most_places(written)
  root = sum_of_squares(written, places).magnitude.shl(2 * root_bits).sqrt().to_integer()
  scale = Integer.from_int(10).pow(places).shl(root_bits)
  root.divide_to_float(scale) else panic("the root of finite margins is finite")
}

// This stands for digits / 10^places.
data Written { digits: Int, places: Int }

fn as_written(margin: Margin) -> Written {
  (digits, exponent) = margin.decimal_digits() else panic("a margin is finite")
  Written { digits, places: -exponent }
}

fn most_places(margins: [Written]) -> Int {
  var places = 0
  for margin in margins { places = max(places, margin.places) }
  places
}

// Each margin is first multiplied by 10^places, which has to make it whole.
fn sum_of_squares(margins: [Written], places: Int) -> Integer {
  var sum = Integer.from_int(0)
  for margin in margins {
    sum = sum.add(square(margin.digits).mul(Integer.from_int(100).pow(places - margin.places)))
  }

  sum
}

fn square(number: Int) -> Integer { Integer.from_int(number).pow(2) }

// Returns the variance that each estimate would have had, if it had come out at the overall rate.
//
// A survey's margin grows with its count. So a count that's low by luck looks precise, and one
// that's high by luck looks vague. If those margins were believed, a district of noisy tracts would
// seem cold.
pub fn variances_at(overall: F64, estimates: [Estimate]) -> List<F64> {
  power = growth(estimates)
  moved = estimates.map(estimate => {
    published_variance(estimate) * (spread_at(overall) / spread_of(estimate)).pow(power)
  })

  least = least_share_of_usual * usual_variance_per_person(estimates, moved)
  List.filled_by(estimates.size, at => {
    if not is_extreme(estimates[at]) { return moved[at] }
    max(moved[at], least / F64(estimates[at].population))
  })
}

// If a count is of almost nobody or almost everybody, its margin says little about the survey. At
// 100%, the Bureau's formula even gives a variance of zero.
fn is_extreme(estimate: Estimate) -> Bool { rarer_count(estimate) < least_count }

fn rarer_count(estimate: Estimate) -> F64 {
  F64(min(estimate.count, estimate.population - estimate.count))
}

// Returns the median of variance × population, over the tracts whose counts aren't extreme.
fn usual_variance_per_person(estimates: [Estimate], variances: [F64]) -> F64 {
  var usual = List<F64>()
  for at, estimate in estimates {
    if not is_extreme(estimate) { usual.push(variances[at] * F64(estimate.population)) }
  }

  if usual.is_empty() { return 0.0 }
  usual.sorted_by(variance => variance)[usual.size / 2]
}

// In a sample survey, the variance of a rate is in proportion to this.
fn spread_at(rate: F64) -> F64 { rate * (1.0 - rate) }

fn spread_of(estimate: Estimate) -> F64 {
  spread_at(min(max(rarer_count(estimate), least_count) / F64(estimate.population), 0.5))
}

// Estimates the power of the spread that the table's variances follow. It's 1 for a sample survey,
// and 0 if the margins don't depend on the counts.
fn growth(estimates: [Estimate]) -> F64 {
  uncertain = estimates.filter(estimate => published_variance(estimate) > 0.0)
  if uncertain.is_empty() { return 0.0 }

  // Each logarithm is compared with the spread itself. A fit of one logarithm to the other would be
  // too flat, since on average a noisy tract's spread has a lower logarithm, though it's no lower.
  mean = math.sum_of(uncertain, estimate => spread_of(estimate)) / F64(uncertain.size)
  var rise = 0.0, run = 0.0
  for estimate in uncertain {
    spread = spread_of(estimate)
    rise += (spread - mean) * (published_variance(estimate) * F64(estimate.population)).ln()
    run += (spread - mean) * spread.ln()
  }

  if run > 0.0 { (rise / run).clamp(0.0, 1.0) } else { 0.0 }
}
