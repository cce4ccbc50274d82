// Runs the command with --count.
import random
import server/scenarios { CommandResult }
import ../city_files { grid_city }
import ../main { method_note, quick, run_on, run_on_city, side_rows }

const children_header = "tract,boys,girls,boys_moe,girls_moe,population,population_moe\n"
const three_part_header = "tract,a,a_moe,b,b_moe,c,c_moe,population,side\n"

const boys_and_girls: List<Text> = [
  "49,46", "53,57", "44,42", "57,50", "49,48", "57,57",
  "54,46", "49,46", "58,54", "42,44", "47,43", "51,42",
  "50,57", "54,55", "54,56", "46,53", "45,43", "46,57",
  "48,50", "55,51", "55,58", "204,203", "205,199", "202,192",
  "50,47", "52,45", "48,50", "201,195", "194,207", "207,194",
  "53,44", "55,46", "42,51", "205,205", "195,193", "193,204",
]

const three_ages: List<Text> = [
  "43,44,42", "45,45,43", "42,42,42", "45,46,44",
  "42,43,46", "46,44,44", "43,42,44", "43,42,44",
  "80,79,79", "80,80,80", "78,82,80", "81,82,79",
  "79,79,81", "80,78,82", "80,78,80", "82,80,82",
]

// A cell is none if it's suppressed.
data Part { count: Int?, margin: Int? }

fn draw_cell(edit rng: random.Rng, least: Int) -> Int? {
  if rng.below(60) == 0 { none } else { least + rng.below(20) }
}

fn cell_of(number: Int?) -> Text { number.map(value => "{value}") else "" }

// Works out a row's count and count_moe by hand, leaving blank whichever has a suppressed part.
fn worked_out(parts: [Part]) -> Text {
  counts = parts.filter_map(part => part.count)
  of_zeros = parts.filter(part => part.count == 0).filter_map(part => part.margin).max() else 0
  squares =
    parts.filter(part => part.count != 0).sum(part => (part.margin else 0).pow(2)) + of_zeros.pow(2)
  count = if counts.size == parts.size { "{counts.sum()}" } else { "" }
  margin = if parts.all(part => part.margin is not none) { "{F64(squares).sqrt()}" } else { "" }
  "{count},{margin}"
}

test "a hot area is found in the total of two columns" with scenarios {
  set_time_limit(120s)
  city = grid_city(children_header, 6, 6, (x, y) => "{boys_and_girls[6 * x + y]},9,12,1000,0")
  expect run_on_city(city, "tracts corners --count boys,girls") == CommandResult {
    stdout: """
      Found 1 hot area and 0 cold areas.
      Tested 36 tracts. The overall rate is 17.5%.

      Area   Centered   Tracts  Population   Rate  Margin    Survives
      hot 1  northeast       4       4,000  39.6%  ±0.75%  200 of 200

      hot 1: 0403, 0404, 0405, 0504

      {method_note(36, has_area: true, has_population_moe: true)}

      """,
  }
}

test "districts are compared by the total, however its columns are typed" with scenarios {
  columns = "Young,middle,old,Young_moe,middle_moe,old_moe,population,population_moe,side"
  rows = List.filled_by(16, at => "{three_ages[at]},20,21,23,1000,30,{["west", "east"][at / 8]}")
  city = grid_city("tract,{columns}\n", 4, 4, (x, y) => {
    "{three_ages[4 * x + y]},20,21,23,1000,30,{["west", "east"][x / 2]}"
  })

  expect run_on_city(city, "{side_rows} --count 'OLD, young ,Middle'") == CommandResult {
    stdout: """
      district,finding,tracts,suppressed,count,population,rate,margin,rest_rate,rest_margin,p_value
      east,higher,8,0,1921,8000,0.240125,0.0128360137,0.13075,0.0130125612,0.00022
      west,lower,8,0,1046,8000,0.13075,0.0130125612,0.240125,0.0128360137,0.0002

      """,
  }
}

test "count and count_moe are neither needed nor read if another column is named" with scenarios {
  rows = [100, 110, 90].map(poor => "5000,{poor},40,1000")
  city = grid_city("tract,count,poor,poor_moe,population\n", 3, 1, (x, _) => rows[x])
  expect run_on_city(city, "tracts corners --count poor --csv") == CommandResult {
    stdout: """
      tract,label,area,rate,steadied_rate,neighbors,moran_i,p_value,survival
      0000,not_significant,,0.1,0.1,1,,1,
      0100,not_significant,,0.11,0.1,2,,1,
      0200,not_significant,,0.09,0.1,1,,1,

      """,
  }
}

test "count may be one of the columns that are added up" with scenarios {
  rows: List<Text> = [
    "30,30,70,40,1000,0", "0,14,120,48,1000,0", "80,48,0,14,1000,0", "0,12,0,12,0,12",
  ]
  columns = "count,count_moe,extra,extra_moe,population,population_moe"
  city = grid_city("tract,{columns}\n", 4, 1, (x, _) => rows[x])
  expect run_on_city(city, "tracts corners --count count,extra --csv") == CommandResult {
    stdout: """
      tract,label,area,rate,steadied_rate,neighbors,moran_i,p_value,survival
      0000,not_significant,,0.1,0.1,1,,1,
      0100,not_significant,,0.12,0.1,2,,1,
      0200,not_significant,,0.08,0.1,1,,1,
      0300,no_people,,,,,,,

      """,
  }
}

test "only the largest margin of a tract's zero parts goes into its total" with scenarios {
  rows: List<Text> = [
    "0,12,0,15,40,20,1000,v", "0,13,0,13,0,13,1000,w", "30,18,0,24,0,10,1000,x",
    "0,12,0,,50,20,1000,y", "10,12,20,16,0,21,1000,z",
  ]
  city = grid_city(three_part_header, 5, 1, (x, _) => rows[x])
  expect run_on_city(city, "{side_rows} --count a,b,c") == CommandResult {
    stdout: """
      district,finding,tracts,suppressed,count,population,rate,margin,rest_rate,rest_margin,p_value
      v,not_tested,1,0,40,1000,0.04,0.025,0.02,0.0145678489,
      x,not_tested,1,0,30,1000,0.03,0.03,0.0233333333,0.0134783777,
      z,not_tested,1,0,30,1000,0.03,0.029,0.0233333333,0.0137194104,
      w,not_tested,1,0,0,1000,0,0.013,0.0333333333,0.0162138487,
      y,not_tested,0,1,,,,,0.025,0.0125871959,

      """,
  }
}

test "a zero part may be written as 0.0 or 00" with scenarios {
  city = grid_city(three_part_header, 1, 1, (_, _) => "0.0,12,00,15,40,20,1000,all")
  expect run_on_city(city, "{side_rows} --count a,b,c") == CommandResult {
    stdout: """
      district,finding,tracts,suppressed,count,population,rate,margin,rest_rate,rest_margin,p_value
      all,not_tested,1,0,40,1000,0.04,0.025,,,

      """,
  }
}

test "a rare thing in one of twelve columns is hot, though the rest are zero" with scenarios {
  set_time_limit(120s)
  names = List.filled_by(12, at => "age{at}")
  city = grid_city(
    "tract,population,{names.map(name => "{name},{name}_moe").join(",")}\n",
    20,
    20,
    (x, y) => "900,{if x < 5 and y < 5 { "40,25" } else { "0,13" }}{",0,13".repeat(11)}",
  )
  report = run_on_city(city, "{quick} --count {names.join(",")}").stdout
  expect report.starts_with("Found 1 hot area and 0 cold areas.")
  expect report.contains("hot 1  southwest") and report.contains(" 5 of 5\n")
}

test "a total above the population, or a missing column, exits with 1" with scenarios {
  city = grid_city(children_header, 2, 1, (x, _) => ["60,41,9,12,100,0", "10,10,9,12,100,0"][x])
  expect run_on_city(city, "tracts corners --count boys,girls") == CommandResult {
    exit_code: 1,
    stderr: "hotspots: tracts: line 2: the count, 101, is more than the population, 100\n",
  }

  table = "tract,boys,boys_moe,girls,population\n0000,20,9,20,100\n0100,10,9,10,100\n"
  expect run_on(table, city.corners, "tracts corners --count boys,girls") == CommandResult {
    exit_code: 1,
    stderr: "hotspots: tracts: the first line has to name a column \"girls_moe\"\n",
  }
}

test "a name that's repeated or empty exits with 2" with scenarios {
  city = grid_city(children_header, 2, 1, (x, _) => ["20,20,9,12,100,0", "10,10,9,12,100,0"][x])
  expect run_on_city(city, "tracts corners --count boys,girls,boys") == CommandResult {
    exit_code: 2,
    stderr: "hotspots: --count: the column \"boys\" is named twice\n",
  }

  expect run_on_city(city, "tracts corners --count ''")
    == CommandResult { exit_code: 2, stderr: "hotspots: --count: a column's name is empty\n" }
}

test "columns in any order give the answer of totals that are already worked out" (seed: u8)
    with scenarios {
  set_time_limit(120s)
  var rng = random.new(seed)
  rows = List.filled_by(36, at => {
    (side, least) = if at < 24 { ("west", 0) } else { ("east", 100) }
    parts = List.filled_by(3, _ => {
      // Half of the west's counts are zero.
      count = draw_cell(edit rng, least).map(drawn => if drawn < 10 { 0 } else { drawn })
      Part { count, margin: draw_cell(edit rng, 0) }
    })

    cells = parts.map(part => "{cell_of(part.count)},{cell_of(part.margin)}")
    "{cells.join(",")},{worked_out(parts)},1000,40,{side}"
  })

  var names: List<Text> = ["a", "b", "c"]
  rng.shuffle(edit names)
  columns = "a,a_moe,b,b_moe,c,c_moe,count,count_moe,population,population_moe,side"
  city = grid_city("tract,{columns}\n", 6, 6, (x, y) => rows[6 * x + y])
  for options in ["--csv", "--districts side", "--csv --districts side"] {
    command = "tracts corners --shuffles 999 --redraws 3 --fdr 0.2 {options}"
    expected = run_on_city(city, command)
    expect expected.stdout.contains("hot 1") or expected.stdout.contains("east,higher")
    expect run_on_city(city, "{command} --count {names.join(",")}") == expected
  }
}

test "rounding a total's margin doesn't choose the Bureau's formula" with scenarios {
  // Each is 210 ± 31.5 of 300 ± 45, whose margins just cancel.
  cells = "100,110,18.9,25.2,300,45,210,31.5,all"
  city = grid_city("{children_header.trim()},count,count_moe,side\n", 2, 1, (_, _) => cells)
  expected = run_on_city(city, side_rows)
  expect expected.stdout.ends_with(",0.7,0,,,\n")
  expect run_on_city(city, "{side_rows} --count boys,girls") == expected
}
