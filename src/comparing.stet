// Tests each district against the rest of the map.
import ./correction { Chances, level_scale }
import ./district_shuffles { Group }
import ./districts { District }
import ./margins
import ./methods { Method }
import ./scoring { ScoredMap }
import ./study { Study }
import ./tracts { Tract }

pub type Finding = higher | lower | unclear | not_tested

// A p-value is the larger of two, since shuffles alone raise false alarms on noisy maps. That of
// the shuffles is `chances` in `outcomes`.
pub data PValue { chances: Chances, outcomes: Chances, by_margins: F64 }

pub data Comparison { district: District, p_value: PValue?, finding: Finding }

pub fn PValue.value(self) -> F64 { max(F64(@chances) / F64(@outcomes), @by_margins) }

// Returns the p-value as a fraction of `steps`, rounded up.
fn in_steps(p_value: PValue?, steps: Int) -> Chances? {
  claim match p_value {
    some(exact) => result is some(rounded) and rounded * exact.outcomes >= exact.chances * steps
    none => result is none
  }

  PValue { chances, outcomes, by_margins } = try p_value
  max(
    (chances * steps).ceil_div(outcomes),
    (by_margins * F64(steps)).ceil().to_int() else panic("a p-value is at most 1"),
  )
}

// `names` has the districts by tract id, and `study` is that of these tracts.
pub fn run(
  names: Map<Text, Text>,
  tracts: [Tract],
  study: Study,
  method: Method,
) -> List<Comparison> {
  claim every each in result {
    districts.is_added_up_from(each.district, names, study.members)
  }

  claim every each in result { is_on_its_side(each) and is_tested_if_it_can_be(each) }
  claim every each in result {
    if each.finding is :higher | :lower {
      is_corrected(each.p_value, result.map(other => other.p_value), method)
    }
  }

  named = districts.gather(names, tracts, study.members)
  compare(named, study.scored, method)
}

// Says that a higher district's rate is above the rest's, and a lower one's below it.
spec fn is_on_its_side(comparison: Comparison) -> Bool {
  (own, rest) = (comparison.district.own, comparison.district.rest)
  match comparison.finding {
    :higher => own.count * rest.population > rest.count * own.population
    :lower => own.count * rest.population < rest.count * own.population
    :unclear | :not_tested => true
  }
}

// Says that a district has no finding and no p-value just when it has fewer than two estimates, or
// no rest, or half or more of its tracts are suppressed.
spec fn is_tested_if_it_can_be(comparison: Comparison) -> Bool {
  district = comparison.district
  is_ruled_out = district.members.size < 2
    or district.rest.population <= 0
    or 2 * district.suppressed >= district.members.size + district.suppressed
  (comparison.finding == :not_tested) == is_ruled_out
    and (comparison.p_value is none) == is_ruled_out
}

// Says that a p-value is within a limit that those of all the tested districts justify.
spec fn is_corrected(own: PValue?, all: [PValue?], method: Method) -> Bool {
  steps = level_scale * all.count(p_value => p_value is not none)
  tested = all.map(p_value => in_steps(p_value, steps)).filter_map(p => p)
  in_steps(own, steps) is some(rounded) and any limit in tested {
    rounded <= limit
      and correction.is_justified(
        limit,
        steps,
        method.level,
        tested.count(p => p <= limit),
        tested.size,
      )
  }
}

fn compare(named: [District], scored: ScoredMap, method: Method) -> List<Comparison> {
  claim every each in result {
    if each.finding is :higher | :lower {
      is_corrected(each.p_value, result.map(other => other.p_value), method)
    }
  } by {
    prove identical(result.map(other => other.p_value), p_values_of(named, scored, method))
  }

  p_values = p_values_of(named, scored, method)
  passed = correct(p_values, method)
  List.filled_by(named.size, at => Comparison {
    district: named[at],
    p_value: p_values[at],
    finding: finding_of(named[at], passed[at]),
  })
}

fn p_values_of(named: [District], scored: ScoredMap, method: Method) -> List<PValue?> {
  groups = named.filter(district => district.can_be_tested()).map(district => Group {
    tracts: district.members,
    tail: if district.lead() > 0 { :high } else { :low },
  })

  counts = district_shuffles.count_against(groups, scored, method)
  var p_values = List<PValue?>.filled(named.size, none), tested = 0
  for at, district in named {
    if not district.can_be_tested() { continue }
    p_values[at] = PValue {
      chances: method.two_sided_chances(counts[tested]),
      outcomes: method.outcomes(),
      by_margins: p_value_by_margins(district),
    }

    tested += 1
  }

  p_values
}

fn p_value_by_margins(district: District) -> F64 {
  if district.lead() == 0 { return 1.0 }

  (own, rest) = (district.own, district.rest)
  error = (own.margin().powi(2) + rest.margin().powi(2)).sqrt() / margins.errors_per_margin
  if error == 0.0 { return 0.0 }

  gap = F64(district.lead()) / F64(own.population) / F64(rest.population)
  (gap.abs() / error / 2.0.sqrt()).erfc()
}

// Says which p-values pass the correction. Each limit that it sets is level × found steps, so
// rounding a p-value up to a whole step never takes it past one.
fn correct(p_values: [PValue?], method: Method) -> List<Bool> {
  claim result.size == p_values.size
    and every at, p_value in p_values { result[at] == is_corrected(p_value, p_values, method) }

  steps = level_scale * p_values.count(p_value => p_value is not none)
  if steps == 0 { return List.filled(p_values.size, false) }

  rounded = p_values.map(p_value => in_steps(p_value, steps))
  cutoff = correction.cutoff(rounded.filter_map(p => p), steps, method.level)
  rounded.map(p_value => p_value is some(p) and cutoff is some(limit) and p <= limit)
}

fn finding_of(district: District, has_passed: Bool) -> Finding {
  if not district.can_be_tested() { return :not_tested }
  if has_passed and district.lead() > 0 { return :higher }
  if has_passed and district.lead() < 0 { return :lower }
  :unclear
}
