import big { Integer }
import ./areas { Area }
import ./sample { sample_plan, sample_study, sample_table }
import ./tracts { Estimate, People }

test "each area is printed with its own place, figures and survivals" {
  // Hot 1's rate is 2,300 / 4,000, and its margin is sqrt(60² + 80²) / 4,000.
  expect write(sample_table(), sample_study(), sample_plan) == """
    Found 2 hot areas and 1 cold area.
    Tested 6 tracts. The overall rate is 25.0%.
    Doubtful, lost in half or more of the redraws: hot 2, cold 1

    Area    Centered  Tracts  Population   Rate  Margin  Survives
    hot 1   east           2       4,000  57.5%   ±2.5%  29 of 40
    hot 2   middle         1       3,000  30.0%   ±3.0%  20 of 40
    cold 1  west           1       1,000   1.0%  ±0.60%  10 of 40

    hot 1: e, f
    hot 2: c
    cold 1: a

    Not tested, suppressed: h
    Not tested, no people: i
    Not tested, no neighbors: g

    Method: local Moran tests of steadied rates against 999 shuffled maps (seed 3),
    corrected for 6 tests at a false discovery rate of 2.5%. An area survives a
    redraw of the estimates if more than half of its tracts keep their label.

    """
}

test "an id can't send commands to the terminal" {
  expect not id_list("hot 1", ["a\u{1b}[2J"]).contains("\u{1b}")
}

test "a printed rate tells how many are counted, and how many aren't, to a twentieth" (
  few: u16,
  many: u32,
) {
  rarer = F64(few) / (F64(few) + F64(many) + 1.0)
  share = each(rarer, 1.0 - rarer)
  printed = percent(share).trim_suffix("%").to_float() else panic("it's a number")
  expect (printed / 100.0).is_near(share, min(share, 1.0 - share) / 20.0 + 1e-15)
}

// Returns the margin that the report prints for an area of up to six tracts.
fn printed_margin(estimates: [Estimate]) -> Text {
  var study = sample_study()
  for at, estimate in estimates { study.members[at].estimate = estimate }
  study.areas = [Area { label: :hot, tracts: List.filled_by(estimates.size, at => at) }]
  report = write(sample_table(), study, sample_plan)
  row = report.lines().first_where(line => line.starts_with("hot 1 ")) else panic("{report}")
  row.words().list()[6]
}

// A row of the table. Its margins are in tenths, so that they can be worked with exactly.
data Published { count: People, population: People, count_tenths: u32, population_tenths: u32 }
  where population >= 1, count <= population

fn sum_of_squares(numbers: [u32]) -> Integer {
  Integer.from_i128(numbers.sum(number => i128(number) * i128(number)))
}

// This is the Bureau's formula for a proportion, or for a ratio where that would take the root of a
// negative number. Nothing is rounded until that root.
fn exact_margin(rows: [Published]) -> F64 {
  count = Integer.from_int(rows.sum(row => row.count))
  population = Integer.from_int(rows.sum(row => row.population))
  own = sum_of_squares(rows.map(row => row.count_tenths)).mul(population.pow(2))
  share = sum_of_squares(rows.map(row => row.population_tenths)).mul(count.pow(2))
  under_root = if own.compare(share) >= 0 { own.sub(share) } else { own.add(share) }
  (under_root.divide_to_float(population.pow(4)) else panic("it has people")).sqrt() / 10.0
}

fn check_margin(rows: [Published]) {
  printed = printed_margin(rows.map(row => Estimate {
    count: row.count,
    population: row.population,
    count_margin: F64(row.count_tenths) / 10.0,
    population_margin: F64(row.population_tenths) / 10.0,
  }))

  expect printed.starts_with("±")
  digits = printed.trim_prefix("±").trim_suffix("%")
  shown = digits.to_float() else panic("{printed}")
  exact = 100.0 * exact_margin(rows)
  last_place = 0.1.powi((digits.cut('.').1 else panic("{printed}")).size)
  expect shown.is_near(exact, min(last_place / 2.0, exact / 20.0) + exact * 1e-9)
}

type FewRows = List<Published> where 1 <= it.size <= 6

test "an area's margin is that of its own tracts, by the Bureau's formulas" (rows: FewRows) {
  check_margin(rows)
}

type FewMargins = List<u8> where 1 <= it.size <= 6

test "rounding doesn't choose an area's formula, at the line between them or beside it" (
  part: u8,
  rest: u8,
  size: u16,
  widths: FewMargins,
) {
  whole = Int(part) + Int(rest) + 1
  (times, nudge) = ((Int(size) + 1) * each(1, 293), each(-1, 0, 1))
  check_margin(widths.map(width => Published {
    count: Int(part) * times,
    population: whole * times,
    count_tenths: u32(max(Int(part) * Int(width) + nudge, 0)),
    population_tenths: u32(whole * Int(width)),
  }))
}

test "any estimates that the table allows get a margin" (a: Estimate, b: Estimate) {
  expect printed_margin([a, b]).starts_with("±")
}

test "margins that only just fail to cancel get the formula for a ratio" {
  check_margin([
    Published { count: 1, population: 1, count_tenths: 27074116, population_tenths: 27074116 },
    Published { count: 1, population: 1, count_tenths: 0, population_tenths: 1 },
  ])
}

// Returns the margin that's printed for an area of five tracts with these numbers.
fn margin_of_five(count: People, population: People, of_count: F64, of_population: F64) -> Text {
  printed_margin(List.filled(5, Estimate {
    count,
    population,
    count_margin: of_count,
    population_margin: of_population,
  }))
}

test "an area's margin may be nothing, tiny or over 100%, and its sums over 10 billion" {
  expect margin_of_five(700, 1000, 105, 150) == "±0.0%"
  expect margin_of_five(700, 1000, 104, 150) == "±6.6%"
  expect margin_of_five(700, 1000, 1e-120, 0) == "±0.{"0".repeat(100)}%"
  expect margin_of_five(0, 2, 12, 12) == "±268.3%"
  expect margin_of_five(9_000_000_000, 10_000_000_000, 1e10, 0) == "±44.7%"
}

type FewRedraws = Int where 1 <= it <= 9
data DrawnArea { is_hot: Bool, is_large: Bool, luck: u8 }

fn report_of(drawn: [DrawnArea], redraws: FewRedraws) -> Text {
  var study = sample_study()
  study.areas = drawn.map(area => Area {
    label: if area.is_hot { :hot } else { :cold },
    tracts: if area.is_large { [4, 5] } else { [2] },
  })

  study.survival.by_area = drawn.map(area => Int(area.luck) % (redraws + 1))
  write(sample_table(), study, Plan { ..sample_plan, redraws })
}

test "the doubtful areas are just those that the table shows were lost as often as kept" (
  drawn: List<DrawnArea>,
  redraws: FewRedraws,
) {
  lines = report_of(drawn, redraws).lines()
  rows = lines.filter(line => line.ends_with(" of {redraws}")).map(line => line.words().list())
  expect rows.size == drawn.size

  fragile = rows.filter_map(row => {
    kept = row[7].to_int() else panic("it's a number")
    if redraws - kept >= kept { "{row[0]} {row[1]}" } else { none }
  })

  expect lines[1].starts_with("Tested")
  below = lines[2..lines.find("") else panic("the first section ends")]
  expect below.map(line => line.trim()).join(" ")
    == if fragile.is_empty() {
      ""
    } else {
      "Doubtful, lost in half or more of the redraws: {fragile.join(", ")}"
    }
}

test "a long list of doubtful areas is wrapped, and stays in the table's order" {
  drawn = List.filled_by(13, at => DrawnArea { is_hot: at > 0, is_large: false, luck: 1 })
  expect report_of(drawn, 2).lines()[2..5] == [
    "Doubtful, lost in half or more of the redraws: hot 1, hot 2, hot 3, hot 4, hot",
    "  5, hot 6, hot 7, hot 8, hot 9, hot 10, hot 11, hot 12, cold 1",
    "",
  ]
}
