// Asks how the findings might have come out in another survey. Each redraw moves every rate within
// its margin of error, and then repeats the steadying, the shuffles and the correction.
import parallel
import random
import ./areas { Area }
import ./methods { Method }
import ./moran { Label }
import ./neighbors { Neighbors }
import ./scoring { ScoredMap }
import ./steadying { Rate }

pub type Redraws = Int where it >= 1

// For each area and each of their tracts, the number of redraws that it survived.
pub data Survival { by_area: List<Int>, by_tract: List<Int> }

const parallel_parts = 32

// Every redraw reuses the real map's shuffles, so that an area is only lost to the margins of
// error.
pub fn count_survivals(
  areas: [Area],
  neighbors: Neighbors,
  real: ScoredMap,
  method: Method,
  redraws: Redraws,
) -> Survival {
  nothing = Survival {
    by_area: List.filled(areas.size, 0),
    by_tract: List.filled(real.rates.size, 0),
  }

  if areas.is_empty() { return nothing }

  parallel.fold(
    redraws,
    parallel_parts,
    nothing,
    (edit survival, index) => {
      var rng = method.rng(:redraw(index))
      redrawn = real.redrawn_as(real.rates.map(rate => redraw(rate, edit rng)), neighbors)
      findings = moran.test_map(neighbors, redrawn, method)
      survival.record(areas, findings.labels)
    },
    (edit survival, take other) => survival.merge(other),
  )
}

fn redraw(rate: Rate, edit rng: random.Rng) -> Rate {
  value = rate.value + rate.survey_variance.sqrt() * rng.normal()
  Rate { ..rate, value: value.clamp(0.0, 1.0) }  // No survey could find a share outside this range.
}

// A tract survives if it keeps its label, and an area if more than half of its tracts do.
fn Survival.record(edit self, areas: [Area], labels: [Label]) {
  for at, area in areas {
    kept = area.tracts.filter(tract => labels[tract] == area.label)
    for tract in kept { @by_tract[tract] += 1 }
    if 2 * kept.size > area.tracts.size { @by_area[at] += 1 }
  }
}

fn Survival.merge(edit self, other: Survival) {
  for at, count in other.by_area { @by_area[at] += count }
  for at, count in other.by_tract { @by_tract[at] += count }
}
