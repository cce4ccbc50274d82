import ./helpers { DrawnTract, known, named_map }
import ./scoring { scored_as }
import ./study
import ./tracts { Values }

const method = Method { shuffles: 999, level: 500, seed: 1 }

// Each tract scores its own count.
fn compared(rows: [(Text, Values)]) -> List<Comparison> {
  map = named_map(rows)
  members = study.members_of(map.tracts)
  rates = members.map(member => F64(member.estimate.count) / F64(member.estimate.population))
  scores = members.map(member => Int(member.estimate.count))
  compare(districts.gather(map.names, map.tracts, members), scored_as(rates, scores), method)
}

fn sixteen(name: Text, values: Values) -> List<(Text, Values)> { List.filled(16, (name, values)) }

fn Comparison.p(self) -> F64 { @p_value?.value() else panic("it was tested") }

test "with no margins, the shuffles decide, and the real map is one of them" {
  found = compared(sixteen("east", known(20, 100)) + sixteen("west", known(10, 100)))
  expect found.map(each => (each.finding, each.p())) == [(:higher, 0.002), (:lower, 0.002)]
}

test "a gap that no shuffle matches is still unclear if it's within the margins" {
  // The rates' margins are 0.06 and 0.08, so the gap of 0.1 is 1.645 standard errors.
  found = compared(sixteen("east", known(20, 100, 24)) + sixteen("west", known(10, 100, 32)))
  expect found.all(each => each.finding == :unclear and each.p().is_near(0.09996981, 1e-8))
}

test "equal rates give 1, whatever the scores and the margins" {
  margin = each(0.0, 5.0)
  found = compared(sixteen("east", known(30, 90, margin)) + sixteen("", known(1, 3, margin)))
  expect found[0].finding == :unclear and found[0].p_value?.by_margins == 1.0
}

test "the tail is the one on the side of the district's rate, and not the rarer one" {
  found = compared(sixteen("east", known(5, 10)) + sixteen("", known(10, 100)))
  expect found.map(each => (each.finding, each.p())) == [(:unclear, 1.0)]
}

test "any district that the table allows gets a p-value from 0 to 1, or isn't tested" (
  drawn: List<DrawnTract>,
) {
  for found in compared(drawn.map(tract => tract.row())) {
    expect if found.finding == :not_tested { found.p_value is none } else { 0.0 < found.p() <= 1.0 }
  }
}

fn in_hundred(chances: Chances, by_margins: F64 = 0.0) -> PValue? {
  PValue { chances, outcomes: 100, by_margins }
}

test "a p-value may be right at its limit, and districts that aren't tested don't lower it" {
  expect correct([none, in_hundred(5), none], method) == [false, true, false]
  expect correct([in_hundred(5, 0.0500001)], method) == [false]
  expect correct([in_hundred(5), in_hundred(6)], method) == [false, false]
  expect correct([in_hundred(5), in_hundred(5), in_hundred(5)], method) == [true, true, true]
}

test "the margins' p-value isn't rounded to those that the shuffles can give" {
  expect correct([in_hundred(2, 0.0249999), in_hundred(100)], method) == [true, false]
  expect correct([in_hundred(2, 0.0250001), in_hundred(100)], method) == [false, false]
}

type FewChances = Int where 1 <= it <= 8

test "the correction is Benjamini and Hochberg's" (drawn: List<(FewChances, u8)>) {
  // These are in parts of 409,600, so that both kinds are whole.
  parts = drawn.map(((chances, by_margins)) => max(4096 * chances, 100 * Int(by_margins)))
  var limit = 0
  for rank, p in parts.sorted() {
    if 20 * p * parts.size <= 409_600 * (rank + 1) { limit = p }
  }

  p_values = drawn.map(((chances, by_margins)) => in_hundred(chances, F64(by_margins) / 4096.0))
  expect correct(p_values, method) == parts.map(p => p <= limit)
}
