import random
import ./helpers { known, square }
import ./tracts { Values }

const side = 10
const plan = Plan { method: Method { shuffles: 9999, level: 500, seed: 1 }, redraws: 1, snap: 0.0 }

fn squares(width: Size = side) -> Map<Text, Boundary> {
  Map.of(List.filled_by(width * width, at => at), at => ("{at}", square(at % width, at / width)))
}

// Studies a square city, whose tracts get their values by column and row.
fn study_city(values_at: fn(Int, Int) -> Values) -> Study { study_city_of(side, values_at) }

fn study_city_of(width: Size, values_at: fn(Int, Int) -> Values) -> Study {
  tracts = List.filled_by(width * width, at => Tract {
    id: "{at}",
    values: values_at(at % width, at / width),
  })

  run(tracts, squares(width), plan)
}

// Draws each resident's luck at the given rate.
fn drawn(rate: F64, population: Int, edit rng: random.Rng) -> Values {
  var count = 0
  for _ in 0..population {
    if rng.chance(rate) { count += 1 }
  }

  known(count, population)
}

test "a high east side is one hot area" {
  var rng = random.new(1)
  study = study_city((x, _) => drawn(if x >= 7 { 0.3 } else { 0.1 }, 1000, edit rng))
  hot = study.areas.filter(area => area.label == :hot)
  expect hot.size == 1 and hot[0].tracts.size >= 18 and hot[0].tracts.all(at => at % side >= 7)
}

test "a suppressed district isn't a cold spot, and doesn't lower the overall rate" {
  study =
    study_city((x, y) => if x < 4 { :suppressed } else { known(190 + 20 * ((x + y) % 2), 1000) })
  expect study.members.size == 60 and study.areas.is_empty()
  expect study.scored.steadied.overall.is_near(0.2, 1e-12)
}

test "a tract that's ringed by suppressed ones has no neighbors" {
  study = study_city((x, y) => {
    if x + y == 0 {
      known(900, 1000)
    } else if max(x, y) == 1 {
      :suppressed
    } else {
      known(100, 1000)
    }
  })

  expect study.findings.labels[0] == :no_neighbors
}

test "a pattern that's well within the margins isn't reported" {
  expect not study_city((x, _) => known(if x >= 7 { 150 } else { 100 }, 1000, 10)).areas.is_empty()
  expect study_city((x, _) => known(if x >= 7 { 150 } else { 100 }, 1000, 90)).areas.is_empty()
}

test "maps with no pattern seldom have an area, even with a district of tiny tracts" {
  set_time_limit(120s)
  var rng = random.new(1), false_alarms = 0
  for _ in 0..200 {
    study =
      study_city((x, _) => drawn(0.2 + 0.05 * rng.normal(), if x < 4 { 15 } else { 600 }, edit rng))
    if not study.areas.is_empty() { false_alarms += 1 }
  }

  expect false_alarms <= 10  // This is the promised 5%.
}

test "only a tract with an estimate needs a boundary" {
  placed = Tract { id: "0", values: known(1, 2) }
  expect run([placed, Tract { id: "sea", values: :no_people }], squares(), plan).members.size == 1
  expect run([placed, Tract { id: "00", values: known(1, 2) }], squares(), plan) fails BadInput {
    ..,
  }

  expect run([Tract { id: "0", values: :suppressed }], squares(), plan) fails BadInput { .. }
}

// This is a block of 3 by 3 tracts in the east of a city that's 20 wide.
fn is_in_enclave(x: Int, y: Int) -> Bool { 14 <= x < 17 and 8 <= y < 11 }

test "where nearly every count is zero, the larger tracts aren't a cold area" {
  study = study_city_of(20, (x, y) => {
    if is_in_enclave(x, y) { return known(900, 4000, 220) }
    known(0, if x < 5 { 6000 } else { 3000 }, 12)
  })

  expect study.areas.map(area => (area.label, area.tracts.size)) == [(:hot, 9)]
}

type Tenths = Int where 0 <= it <= 10
type Tens = Int where 1 <= it <= 800

test "the rate that nearly all of the map shares is never an area, whatever the tracts' sizes" (
  usual: Tenths,
  in_enclave: Tenths,
  sizes: [Tens; 4],
  margins: [u8; 4],
) {
  study = study_city_of(20, (x, y) => {
    if is_in_enclave(x, y) { return known(400 * in_enclave, 4000) }
    district = x / 5
    known(usual * sizes[district], 10 * sizes[district], F64(margins[district]))
  })

  expect study.areas.all(area => area.tracts.all(at => is_in_enclave(at % 20, at / 20)))
}

test "an enclave is found though the rest of the map is zero, give or take 12" {
  study = study_city_of(20, (x, y) => {
    if is_in_enclave(x, y) { known(200, 4000, 100) } else { known(0, 4000, 12) }
  })

  expect study.areas.map(area => (area.label, area.tracts.size)) == [(:hot, 9)]
}

test "an enclave that's two margins from the rest is found, however quiet the rest is" (
  usual: Tenths,
  usual_margin: u8,
  enclave_margin: u8,
  is_higher: Bool,
) {
  gap = 2 * Int(max(usual_margin, enclave_margin)) + 100
  is_hot = 400 * usual < gap or (is_higher and 400 * usual + gap <= 4000)
  study = study_city_of(20, (x, y) => {
    if not is_in_enclave(x, y) { return known(400 * usual, 4000, F64(usual_margin)) }
    known(400 * usual + if is_hot { gap } else { -gap }, 4000, F64(enclave_margin))
  })

  expect study.findings.labels[9 * 20 + 15] == if is_hot { :hot } else { :cold }
}

type Percent = Int where 1 <= it <= 99
type Hundreds = Int where 1 <= it <= 80

// Returns the areas of a city at `usual` percent but for nine lone tracts. Each third of it, from
// west to east, has its own size of tract and its own margin.
fn areas_with_lone_tracts(
  usual: Percent,
  lone_tenths: [Tenths; 9],
  sizes: [Hundreds; 3],
  margins: [u8; 3],
  seed: u8,
) -> List<Area> {
  var rng = random.new(seed)
  study_city_of(18, (x, y) => {
    population = 100 * sizes[x / 6] + rng.below(100)
    is_lone = x % 6 == 3 and y % 6 == 3
    percent = if is_lone { 10 * lone_tenths[x / 6 + 3 * (y / 6)] } else { usual }
    known((population * percent + 50) / 100, population, F64(margins[x / 6]))
  }).areas
}

test "lone tracts at any other rate make no area of an even map, whatever the tracts' sizes" (
  usual: Percent,
  lone_tenths: [Tenths; 9],
  sizes: [Hundreds; 3],
  margins: [u8; 3],
  seed: u8,
) {
  set_time_limit(120s)
  expect areas_with_lone_tracts(usual, lone_tenths, sizes, margins, seed) == []
}

test "high tracts that are too vague to be extreme don't make the exact ones cold" {
  expect areas_with_lone_tracts(1, [0, 0, 0, 0, 0, 0, 5, 8, 1], [5, 3, 6], [89, 88, 0], 0) == []
}
