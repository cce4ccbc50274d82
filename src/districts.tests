import ./helpers { DrawnTract, known, named_map }
import ./tracts { Values }

fn gathered(rows: [(Text, Values)]) -> List<District> {
  map = named_map(rows)
  gather(map.names, map.tracts, study.members_of(map.tracts))
}

fn figures(sums: Sums) -> (Int, Int, F64?) {
  (sums.count, sums.population, if sums.population > 0 { sums.margin() } else { none })
}

fn sums_of(rows: [(Text, Values)]) -> Sums {
  Sums.of(rows.filter_map(row => if row.1 is :known(estimate) { estimate } else { none }))
}

test "a district and its rest each have the figures of just their own estimates" (
  drawn: List<DrawnTract>,
) {
  rows = drawn.map(tract => tract.row())
  districts = gathered(rows)
  expect districts.map(district => district.name).sorted()
    == Set.of(rows.map(row => row.0).filter(name => name != "")).keys().sorted()
  for district in districts {
    inside = rows.filter(row => row.0 == district.name)
    expect district.members.size == inside.count(row => row.1 is :known(_))
    expect district.suppressed == inside.count(row => row.1 == :suppressed)
    expect figures(district.own) == figures(sums_of(inside))
    expect figures(district.rest) == figures(sums_of(rows.filter(row => row.0 != district.name)))
  }
}

test "the highest rate is first, those with none are last, and ties go by name" {
  districts = gathered([
    ("b", :suppressed),
    ("zero", known(0, 10)),
    ("ward 9", known(1, 3)),
    ("ward 10", known(2, 6)),
    ("a", :no_people),
    ("Zed", known(3, 9)),
    ("top", known(1, 2)),
  ])
  expect districts.map(district => district.name)
    == ["top", "Zed", "ward 10", "ward 9", "zero", "a", "b"]
}

test "rates that are too close for a float to tell apart are still in order" {
  districts = gathered([
    ("a", known(9_999_999_998, 9_999_999_999)),
    ("b", known(9_999_999_999, 10_000_000_000)),
  ])
  expect districts.map(district => district.name) == ["b", "a"]
}

test "a district is tested if it has two estimates, a rest, and under half of its tracts suppressed" {
  (estimates, suppressed, empty) = (each(0..4), each(0..4), each(1, 9))
  outside: Values = each(known(0, 5), :suppressed, :no_people)
  inside = List.filled(estimates, known(1, 5))
    + List.filled(suppressed, Values.suppressed)
    + List.filled(empty, Values.no_people)
  var rows: List<(Text, Values)> = [("", outside)]
  for values in inside { rows.push(("a", values)) }
  is_ruled_out =
    estimates < 2 or outside is not :known(_) or 2 * suppressed >= estimates + suppressed
  expect gathered(rows)[0].can_be_tested() == not is_ruled_out
}
