// Made-up cities that have no pattern, and a west side whose estimates are noisy.
import parallel
import random
import ../src/boundaries { Boundary, Corner }
import ../src/comparing
import ../src/methods { Method }
import ../src/study { Plan, Study }
import ../src/tracts { Estimate, Tract }

pub const side = 30
const sigma = 0.35  // of the logarithms of the true rates

const plan = Plan {
  method: Method { shuffles: 99_999, level: 500, seed: 1 },
  redraws: 1,
  snap: 0.0,
}

// With `growing`, a count's standard error is `error` × sqrt(count × (1 - count / population)).
// With `fixed`, it's `error`. `census` errs as `growing` does, but gives the population a margin
// too, and leaves the program to combine the two. No count's margin is below 12.
type Survey = growing | fixed | census

// A city's western tracts have from `people` to twice as many, and the rest 4,000 to 7,000. Each
// true rate is drawn on its own, around `rate`.
pub table City | people: Int | rate: F64 | survey: Survey | west_error: F64 | error: F64
    | west_columns: Int {
  small_west    | 800  | 0.02  | :growing | 6.0  | 6.0  | 10
  wide_west     | 3700 | 0.02  | :growing | 10.0 | 3.0  | 10
  wide_margins  | 800  | 0.02  | :growing | 10.0 | 10.0 | 10
  fixed_margins | 800  | 0.02  | :fixed   | 25.0 | 25.0 | 10
  near_everyone | 800  | 0.98  | :census  | 6.0  | 6.0  | 10
  common        | 150  | 0.15  | :census  | 5.0  | 5.0  | 10
  very_rare     | 800  | 0.001 | :growing | 4.0  | 4.0  | 10
  rare          | 800  | 0.004 | :growing | 4.0  | 4.0  | 10
  tiny_west     | 100  | 0.02  | :growing | 6.0  | 6.0  | 10
  least_margins | 300  | 0.01  | :growing | 2.0  | 2.0  | 10
  mostly_least  | 300  | 0.01  | :growing | 2.0  | 2.0  | 27
  half_least    | 300  | 0.01  | :growing | 2.0  | 2.0  | 20
  widest_west   | 3700 | 0.02  | :growing | 15.0 | 3.0  | 10
}

fn City.standard_error(self, is_west: Bool, count: F64, population: F64) -> F64 {
  error = if is_west { @west_error } else { @error }
  match @survey {
    :growing | :census => error * (count * (1.0 - count / population)).sqrt()
    :fixed => error
  }
}

fn City.draw_estimate(self, is_west: Bool, edit rng: random.Rng) -> Estimate {
  population = if is_west { rng.between(@people, 2 * @people) } else { rng.between(4000, 7000) }
  people = F64(population)

  // What's drawn is the count of those on the rarer side.
  true_rate = min(@rate, 1.0 - @rate) * (sigma * rng.normal() - sigma * sigma / 2.0).exp()
  true_count = min(true_rate, 0.9) * people
  shape = (true_count / @standard_error(is_west, true_count, people)).powi(2)
  rarer = (draw_gamma(shape, edit rng) * true_count / shape).round().to_int_clamped(0, population)
  count = if @rate < 0.5 { rarer } else { population - rarer }
  (count_margin, population_margin) = if @survey == :census {
    ((1.645 * @error * F64(count).sqrt()).round(), (1.645 * @error * people.sqrt()).round())
  } else {
    (1.645 * @standard_error(is_west, F64(count), people), 0.0)
  }

  Estimate { count, population, count_margin: max(count_margin, 12.0), population_margin }
}

// This is the method of Marsaglia and Tsang (2000). The mean is `shape`.
fn draw_gamma(shape: F64, edit rng: random.Rng) -> F64 {
  if shape < 1.0 {
    return draw_gamma(shape + 1.0, edit rng) * rng.float().pow(1.0 / shape)
  }

  mode = shape - 1.0 / 3.0
  loop {
    normal = rng.normal()
    cube = (1.0 + normal / (9.0 * mode).sqrt()).powi(3)
    if cube > 0.0 and rng.float().ln() < normal * normal / 2.0 + mode * (1.0 - cube + cube.ln()) {
      return mode * cube
    }
  }
}

fn square(at: Int) -> Boundary {
  (x, y) = (F64(at % side), F64(at / side))
  corners = [(x, y), (x + 1.0, y), (x + 1.0, y + 1.0), (x, y + 1.0)]
  Boundary { rings: [corners.map(((left, bottom)) => Corner { x: left, y: bottom })] }
}

// How many maps had an area, and how many had one with a western tract. Then how many had a higher
// or lower district, when they were split into the west and the rest, and into 36 square blocks.
pub data FalseAlarms { anywhere: Int, in_west: Int, of_sides: Int, of_blocks: Int }

data Reported { area_tracts: List<Size>, has_side: Bool, has_block: Bool }

fn by_tract<T: Owned>(value_at: fn(Int) -> T) -> Map<Text, T> {
  Map.of(List.filled_by(side * side, at => at), at => ("{at}", value_at(at)))
}

fn finds_district(names: Map<Text, Text>, tracts: [Tract], studied: Study, method: Method) -> Bool {
  comparing.run(names, tracts, studied, method).any(each => each.finding is :higher | :lower)
}

fn tracts_of(estimates: [Estimate]) -> List<Tract> {
  List.filled_by(estimates.size, at => Tract { id: "{at}", values: :known(estimates[at]) })
}

// The estimates go along each row in turn, from the southwest.
pub fn study_of(estimates: [Estimate]) -> Study {
  study.run(tracts_of(estimates), by_tract(at => square(at)), plan)
}

pub fn City.false_alarms(self, maps: Int, district_shuffles: Int) -> FalseAlarms {
  count_false_alarms(@name, @west_columns, maps, district_shuffles, map => {
    var rng = random.stream(Int(self), map)
    List.filled_by(side * side, at => @draw_estimate(at % side < @west_columns, edit rng))
  })
}

// A large district's shuffles are slow, so the caller says how many to deal for districts.
pub fn count_false_alarms(
  name: Str,
  west_columns: Int,
  maps: Int,
  district_shuffles: Int,
  draw_map: fn(Int) -> List<Estimate>,
) -> FalseAlarms {
  method = Method { ..plan.method, shuffles: district_shuffles }
  sides = by_tract<Text>(at => if at % side < west_columns { "west" } else { "east" })
  blocks = by_tract(at => "{at % side / 5}, {at / side / 5}")
  drawn = List.filled_by(maps, draw_map)
  reported = parallel.map(drawn, estimates => {
    (tracts, studied) = (tracts_of(estimates), study_of(estimates))
    Reported {
      area_tracts: studied.areas.flat_map(area => area.tracts),
      has_side: finds_district(sides, tracts, studied, method),
      has_block: finds_district(blocks, tracts, studied, method),
    }
  })

  found = FalseAlarms {
    anywhere: reported.count(map => not map.area_tracts.is_empty()),
    in_west: reported.count(map => map.area_tracts.any(at => at % side < west_columns)),
    of_sides: reported.count(map => map.has_side),
    of_blocks: reported.count(map => map.has_block),
  }

  Console.print(
    "{name}: of {maps} maps, {found.anywhere} have an area, {found.in_west} in the west. A side stands out in {found.of_sides}, and a block in {found.of_blocks}"
  )
  found
}
