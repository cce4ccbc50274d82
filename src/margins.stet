// The Census Bureau's formulas, which turn counts' margins of error into those of rates and totals.
import big { Integer }
import ./tracts { Estimate, Margin }

// A margin of error at 90% confidence is this many standard errors.
pub const errors_per_margin = 1.645

// A root is worked out to this many binary places, which is over twice what a float holds.
const root_bits = 128

// This is the Census Bureau's variance for a proportion, or for a ratio where that would be
// negative.
pub fn published_variance(estimate: Estimate) -> F64 {
  population = F64(estimate.population)

  // Nothing is divided until these are compared, so that rounding can't choose the formula.
  from_count = (estimate.count_margin * population).powi(2)
  from_population = (estimate.population_margin * F64(estimate.count)).powi(2)
  variance = if from_count >= from_population {
    from_count - from_population
  } else {
    from_count + from_population
  }

  variance / (errors_per_margin * population.powi(2)).powi(2)
}

// Some tracts added together. The square of a sum's margin is the sum of the squares of its parts'.
// Those are whole numbers of any size, since sums of floats are rounded, and that could choose the
// formula.
pub type Sums {
  pub readonly count: Int,
  pub readonly population: Int,
  count_squares: Integer,
  population_squares: Integer,
  places: Int,  // Each margin was multiplied by 10^places before it was squared.
}

pub fn Sums.of(estimates: [Estimate]) -> Sums {
  claim result.count == estimates.sum(estimate => estimate.count)
    and result.population == estimates.sum(estimate => estimate.population)

  count_margins = estimates.map(estimate => as_written(estimate.count_margin))
  population_margins = estimates.map(estimate => as_written(estimate.population_margin))
  places = most_places(count_margins + population_margins)
  Sums {
    count: estimates.sum(estimate => estimate.count),
    population: estimates.sum(estimate => estimate.population),
    count_squares: sum_of_squares(count_margins, places),
    population_squares: sum_of_squares(population_margins, places),
    places,
  }
}

// Returns the sums of the tracts that are left once some of them are taken away.
pub fn Sums.without(self, removed: Sums) -> Sums {
  scale = Integer.from_int(100).pow(@places - removed.places)
  Sums {
    count: @count - removed.count,
    population: @population - removed.population,
    count_squares: @count_squares.sub(removed.count_squares.mul(scale)),
    population_squares: @population_squares.sub(removed.population_squares.mul(scale)),
    places: @places,
  }
}

// Returns the 90% margin of the tracts' rate, by the same two formulas as `published_variance`.
pub fn Sums.margin(self) -> F64 {
  require @population > 0

  from_count = @count_squares.mul(square(@population))
  from_population = @population_squares.mul(square(@count))
  combined = if from_count.compare(from_population) >= 0 {
    from_count.sub(from_population)
  } else {
    from_count.add(from_population)
  }

  scale = square(@population).mul(Integer.from_int(100).pow(@places))
  (combined.divide_to_float(scale) else panic("there are people")).sqrt() / F64(@population)
}

// Returns the margin of a total, which is the root of the sum of the squares of its parts' margins.
// In floats, 18.9 and 25.2 would come to just under 31.5, and that could choose the formula.
pub fn of_total(parts: [Margin]) -> F64 {
  if parts is [only] { return only }

  written = parts.map(margin => as_written(margin))
  places = most_places(written)
  root = sum_of_squares(written, places).magnitude.shl(2 * root_bits).sqrt().to_integer()
  scale = Integer.from_int(10).pow(places).shl(root_bits)
  root.divide_to_float(scale) else panic("the root of finite margins is finite")
}

// This stands for digits / 10^places.
data Written { digits: Int, places: Int }

fn as_written(margin: Margin) -> Written {
  (digits, exponent) = margin.decimal_digits() else panic("a margin is finite")
  Written { digits, places: -exponent }
}

fn most_places(margins: [Written]) -> Int {
  var places = 0
  for margin in margins { places = max(places, margin.places) }
  places
}

// Each margin is first multiplied by 10^places, which has to make it whole.
fn sum_of_squares(margins: [Written], places: Int) -> Integer {
  var sum = Integer.from_int(0)
  for margin in margins {
    sum = sum.add(square(margin.digits).mul(Integer.from_int(100).pow(places - margin.places)))
  }

  sum
}

fn square(number: Int) -> Integer { Integer.from_int(number).pow(2) }
