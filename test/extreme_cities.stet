// Made-up cities in which a few scattered tracts are far above the rest, and the west's tracts are
// small.
import parallel
import random
import ../src/moran { Label }
import ../src/tracts { Estimate }
import ./cities { FalseAlarms, side }

const west_columns = 10

// A city's western tracts have from `people` to twice as many, and the rest 4,000 to 7,000. A
// tract's true rate is `high` with the chance `high_share`. Otherwise it's drawn around `rate`, and
// its logarithm varies by `sigma`. The survey asks one person in `one_in`.
pub table ExtremeCity | people: Int | rate: F64 | sigma: F64 | high: F64 | high_share: F64
    | one_in: Int {
  thin_survey | 1500 | 0.01  | 0.0 | 0.3 | 0.03 | 30
  survey      | 800  | 0.01  | 0.0 | 0.3 | 0.03 | 15
  full_count  | 800  | 0.01  | 0.0 | 0.3 | 0.03 | 1
  tiny_tracts | 100  | 0.002 | 0.0 | 0.1 | 0.02 | 1
  varied      | 800  | 0.01  | 0.3 | 0.3 | 0.03 | 1
  many_highs  | 800  | 0.01  | 0.0 | 0.3 | 0.25 | 1
}

// The scripts in test/ try these, and slow/ tries them all.
pub const usually_tried: List<ExtremeCity> = [:thin_survey, :survey, :full_count, :tiny_tracts]

// A real area of 5 by 5 tracts. A hot one's true rate is the city's `high`, and a cold one's is 0.
pub table Block | left: Int | label: Label {
  hot_in_west   | 2         | :hot
  hot_in_east   | 18        | :hot
  cold_in_west  | 2         | :cold
  cold_in_east  | 18        | :cold
}

fn Block.has(self, at: Int) -> Bool { @left <= at % side < @left + 5 and 10 <= at / side < 15 }

fn ExtremeCity.draw_map(self, map: Int, block: Block? = none) -> List<Estimate> {
  var rng = random.stream(100 + Int(self), map)
  List.filled_by(side * side, at => {
    is_west = at % side < west_columns
    population = if is_west { rng.between(@people, 2 * @people) } else { rng.between(4000, 7000) }
    true_rate = if block is some(real) and real.has(at) {
      if real.label == :hot { @high } else { 0.0 }
    } else if rng.chance(@high_share) {
      @high
    } else {
      @rate * (@sigma * rng.normal() - @sigma * @sigma / 2.0).exp()
    }

    people = F64(population)
    count = min(@one_in * draw_poisson(true_rate * people / F64(@one_in), edit rng), population)
    margin = (1.645 * (F64(@one_in * count) * (1.0 - F64(count) / people)).sqrt()).round()
    count_margin = if @one_in == 1 { 0.0 } else { max(margin, 12.0) }
    Estimate { count, population, count_margin, population_margin: 0.0 }
  })
}

// Counts the arrivals in a time of `mean`, when they come one to a unit of time on average.
fn draw_poisson(mean: F64, edit rng: random.Rng) -> Int {
  var arrivals = 0, time = 0.0
  loop {
    time -= (1.0 - rng.float()).ln()
    if time >= mean { return arrivals }
    arrivals += 1
  }
}

pub fn ExtremeCity.false_alarms(
  self,
  counts_everyone_else: Bool,
  maps: Int,
  district_shuffles: Int,
) -> FalseAlarms {
  name: Text = if counts_everyone_else { "{@name}, everyone else" } else { @name }
  cities.count_false_alarms(name, west_columns, maps, district_shuffles, map => {
    drawn = @draw_map(map)
    if not counts_everyone_else { return drawn }
    drawn.map(estimate => Estimate { ..estimate, count: estimate.population - estimate.count })
  })
}

// Returns how many maps have an area of the block's kind that reaches into it.
pub fn ExtremeCity.times_found(self, block: Block, maps: Int) -> Int {
  found = parallel
    .filled_by(maps, map => {
      areas = cities.study_of(@draw_map(map, block)).areas
      areas.any(area => area.label == block.label and area.tracts.any(at => block.has(at)))
    })
    .count(is_found => is_found)

  Console.print("{@name}, {block.name}: found in {found} of {maps} maps")
  found
}
