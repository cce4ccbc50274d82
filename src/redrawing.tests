import math
import ./helpers { grid }
import ./scoring { without_extremes }

// The rates of a 9 by 9 map whose western third is high.
fn high_west(standard_error: F64) -> List<Rate> {
  List.filled_by(81, tract => Rate {
    value: if tract % 9 < 3 { 0.5 } else { 0.3 },
    population: 4000.0,
    survey_variance: standard_error.powi(2),
    typical_variance: standard_error.powi(2),
  })
}

fn scored(rates: [Rate], neighbors: Neighbors) -> ScoredMap {
  without_extremes(rates, steadying.steady(rates, neighbors))
}

fn western_area() -> Area {
  Area { label: :hot, tracts: List.filled_by(14, at => 9 * (1 + at / 2) + at % 2) }
}

// Returns how many of 40 redraws the western area survives.
fn survivals_with(standard_error: F64) -> Int {
  method = Method { shuffles: 1999, level: 500, seed: 1 }
  real = scored(high_west(standard_error), grid(9))
  count_survivals([western_area()], grid(9), real, method, 40).by_area[0]
}

test "the survivals are those of one redraw after another, each with its own numbers" {
  method = Method { shuffles: 999, level: 500, seed: each(2, -7) }
  redraws: Redraws = each(3, 70)  // These are fewer and more than the parallel parts.
  (area, rates, neighbors) = (western_area(), high_west(0.08), grid(9))
  redrawn = List.filled_by(redraws, index => {
    var rng = random.stream(method.seed, index + 1)
    moved = rates.map(rate => redraw(rate, edit rng))
    moran.test_map(neighbors, scored(moved, neighbors), method).labels
  })

  expect count_survivals([area], neighbors, scored(rates, neighbors), method, redraws) == Survival {
    by_area: [redrawn.count(labels => area.tracts.count(tract => labels[tract] == :hot) >= 8)],
    by_tract: List.filled_by(81, tract => {
      redrawn.count(labels => area.tracts.has(tract) and labels[tract] == :hot)
    }),
  }
}

test "wider margins make an area survive less often" {
  expect survivals_with(0.0) == 40
  expect 0 < survivals_with(0.09) < 36
  expect survivals_with(0.3) == 0
}

test "an area survives only if more than half of its tracts keep their label" {
  areas = [Area { label: :hot, tracts: [0, 1] }, Area { label: :cold, tracts: [2, 3, 4] }]
  var survival = Survival { by_area: [0, 0], by_tract: [0, 0, 0, 0, 0] }
  survival.record(areas, [:hot, :cold, :cold, :outlier, :cold])
  expect survival == Survival { by_area: [0, 1], by_tract: [1, 0, 1, 0, 1] }
}

test "nine redraws in ten are within the margin" {
  var rng = random.new(1)
  rate = Rate {
    value: 0.3,
    population: 1000.0,
    survey_variance: (0.05 / 1.645).powi(2),
    typical_variance: 0.0,
  }

  values = List.filled_by(10_000, _ => redraw(rate, edit rng).value)
  expect 8900 < values.count(value => value.is_near(0.3, 0.05)) < 9100
  expect (math.sum(values) / 10_000.0).is_near(0.3, 0.001)
}

test "a redrawn rate is still a share" (seed: u8) {
  var rng = random.new(seed)
  rate = Rate { value: 0.5, population: 10.0, survey_variance: 100.0, typical_variance: 100.0 }
  expect 0.0 <= redraw(rate, edit rng).value <= 1.0
}
