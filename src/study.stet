// The whole check, from the table and the boundaries to the areas and their survival.
import ./areas { Area }
import ./boundaries { Boundary }
import ./input { BadInput }
import ./methods { Method }
import ./moran { Findings }
import ./neighbors { Neighbors }
import ./redrawing { Redraws, Survival }
import ./scoring { ScoredMap }
import ./steadying
import ./touching
import ./tracts { Estimate, Tract }

pub data Plan { method: Method, redraws: Redraws, snap: F64 }

// A tract that has an estimate. The others take no part, not even as someone's neighbor.
pub data Member { id: Text, estimate: Estimate }

// Everything after `members` refers to a tract by its position there.
pub data Study {
  members: List<Member>,
  boundaries: List<Boundary>,
  suppressed_boundaries: List<Boundary>,  // These only show how far the map reaches.
  neighbors: Neighbors,
  scored: ScoredMap,
  findings: Findings,
  areas: List<Area>,
  survival: Survival,
}

pub fn Study.tested(self) -> Int { @findings.locals.count(local => local is not none) }

pub fn run(tracts: [Tract], boundaries_by_id: Map<Text, Boundary>, plan: Plan) -> Study {
  // Only a tract with an estimate is studied, and it's studied with that estimate.
  claim if succeeds {
    every member in result.members {
      any tract in tracts {
        tract.id == member.id and tract.values == :known(member.estimate)
      }
    }
  }

  // No tract with an estimate is left out.
  claim if succeeds {
    every tract in tracts {
      if tract.values is :known(_) {
        any member in result.members { member.id == tract.id }
      }
    }
  }

  // Each area is connected, by the neighbors that were found for the members' own boundaries, and
  // is all hot or all cold. Every hot or cold tract is in an area.
  claim if succeeds {
    result.boundaries.size == result.members.size
      and (every at, member in result.members {
        boundaries_by_id.get(member.id) is some(boundary)
          and identical(boundary, result.boundaries[at])
      })
      and result.neighbors == touching.find_neighbors(result.boundaries, plan.snap)
  }

  claim if succeeds {
    areas.is_complete(result.areas, result.findings.labels) and every area in result.areas {
      area.label is :hot | :cold
        and areas.is_one_piece(area, result.neighbors, result.findings.labels)
    }
  }

  // The findings are those of testing these very rates by the plan's method, so all that's claimed
  // of `test_map` holds of them.
  claim if succeeds {
    identical(result.scored.steadied, steadying.steady(result.scored.rates, result.neighbors))
      and result.findings == moran.test_map(result.neighbors, result.scored, plan.method)
  }

  // Every tract of a reported area has a neighbor, and has passed the correction.
  claim if succeeds {
    every area in result.areas {
      every tract in area.tracts {
        not result.neighbors.lists[tract].is_empty()
          and moran.is_corrected(result.findings.locals, tract, plan.method)
      }
    }
  }

  // Each member's rate is its own count over its own population.
  claim if succeeds {
    result.scored.rates.size == result.members.size and every at, member in result.members {
      identical(
        result.scored.rates[at].value,
        F64(member.estimate.count) / F64(member.estimate.population),
      )
    }
  }

  // Each label agrees with the scores of its tract and that tract's surroundings, and each score
  // with its rate.
  claim if succeeds {
    every tract, label in result.findings.labels {
      moran.is_on_its_side(label, tract, result.neighbors, result.scored.steadied.scores)
        and (if label == :hot {
          result.scored.rates[tract].value > result.scored.steadied.overall
        })
        and (if label == :cold {
          result.scored.rates[tract].value < result.scored.steadied.overall
        })
    }
  }

  members = members_of(tracts)
  if members.is_empty() {
    fail BadInput { message: "every tract is suppressed or has no people" }
  }

  boundaries = boundaries_of(members, boundaries_by_id)
  neighbors = touching.find_neighbors(boundaries, plan.snap)
  scored = ScoredMap.of(members.map(member => member.estimate), neighbors)
  findings = moran.test_map(neighbors, scored, plan.method)
  found = areas.find_areas(neighbors, findings.labels)
  survival = redrawing.count_survivals(found, neighbors, scored, plan.method, plan.redraws)
  suppressed_boundaries = tracts.filter_map(tract => {
    if tract.values == :suppressed { boundaries_by_id.get(tract.id) } else { none }
  })

  Study {
    members,
    boundaries,
    suppressed_boundaries,
    neighbors,
    scored,
    findings,
    areas: found,
    survival,
  }
}

pub fn members_of(tracts: [Tract]) -> List<Member> {
  tracts.filter_map(tract => {
    :known(estimate) = tract.values else return none
    Member { id: tract.id, estimate }
  })
}

fn boundaries_of(members: [Member], boundaries_by_id: Map<Text, Boundary>) -> List<Boundary> {
  var found = List<Boundary>()
  for member in members {
    boundary = boundaries_by_id.get(member.id) else fail BadInput {
      message: "tract {member.id} has no boundary. Ids have to match exactly, with any leading zeros",
    }

    found.push(boundary)
  }

  found
}
