// These tests run the real main on a simulated machine. So do those in command/, which has a file
// for each subject, and shares the helpers here.
import csv
import random
import server/scenarios { CommandResult, run_command, write_file }
import ./city_files {
  City, full_header, grid_city, header, side_header, square_at, three_triangles,
}

const example_tracts: Str = embed "../example/tracts.csv"
const example_corners: Str = embed "../example/corners.csv"

pub const quick = "tracts corners --shuffles 9999 --redraws 5"
pub const by_side = "tracts corners --redraws 10 --districts side"
pub const side_rows = "tracts corners --csv --districts side"

pub fn with_files(table: [u8], corners: [u8], scene: fn()) {
  scenarios.run(main, autostart: false, files: [("tracts", table), ("corners", corners)], scene)
}

// Runs one command on two files, which may be in any encoding.
pub fn run_on(table: [u8], corners: [u8], command: Str) -> CommandResult {
  var result = CommandResult {}
  with_files(table, corners, () => { result = run_command(command) })
  result
}

pub fn run_on_city(city: City, command: Str) -> CommandResult {
  run_on(city.tracts, city.corners, command)
}

// Returns the report's last paragraph. Its lines break in the same places in all of these tests.
pub fn method_note(
  tested: Int,
  has_area: Bool,
  has_population_moe: Bool = false,
  seed: Int = 1,
  percent: Int = 5,
) -> Text {
  var note = "Method: local Moran tests of steadied rates against 99,999 shuffled maps (seed\n"
  note += "{seed}), corrected for {tested} tests at a false discovery rate of {percent}%."
  if has_area {
    note += " An area survives a\n"
    note += "redraw of the estimates if more than half of its tracts keep their label."
  }

  if not has_population_moe {
    note += if has_area { " The\ntable has no " } else { " The table has no\n" }
    note += "population_moe column, so populations were taken as exact."
  }

  note
}

test "a map that's too small to show anything" with scenarios {
  table = "{header}a,10,100,2\nb,30,100,2\nc,80,100,2\nd,,100,\ne,0,0,12\n"
  expect run_on(table, three_triangles, "tracts corners --fdr 0.1 --seed 7") == CommandResult {
    stdout: """
      No hot or cold areas: no part of the map stands out from chance.
      Tested 2 tracts. The overall rate is 40.0%.

      Not tested, suppressed: d
      Not tested, no people: e
      Not tested, no neighbors: c

      {method_note(2, has_area: false, seed: 7, percent: 10)}

      """,
  }
}

test "the CSV leaves blank what isn't known or wasn't tested" with scenarios {
  // The overall rate is 0.4, the noise is 0.0024, and the rates' variance is 0.26 / 3.
  table = "{header}a,10,100,0\nb,30,100,0\nc,80,100,0\n=d,,100,\ne,0,0,12\n"
  with_files(table, three_triangles, () => {
    expect run_command("{quick} --csv").stdout.lines() == [
      "tract,label,area,rate,steadied_rate,neighbors,moran_i,p_value,survival",
      `"'=d","suppressed","","","","","","",""`,          // A spreadsheet mustn't run this id.
      "a,not_significant,,0.1,0.1083076923,1,0.3462,1,",  // Half of the shuffles tie.
      "b,not_significant,,0.3,0.3027692308,1,0.3462,1,",
      "c,no_neighbors,,0.8,0.7889230769,0,,,",
      "e,no_people,,,,,,,",
    ]
  })
}

test "the CSV gives a hot tract's area and survival" with scenarios {
  with_files(example_tracts, example_corners, () => {
    row = run_command("{quick} --csv").stdout.lines().first_where(line => line.starts_with("0511,"))
    expect row is some(line) and line.starts_with("0511,hot,hot 1,") and line.ends_with(",0.0002,1")
  })
}

test "some of the example's tracts survive only some of the redraws asked for" with scenarios {
  with_files(example_tracts, example_corners, () => {
    rows = csv.rows(run_command("{quick} --csv").stdout, ',')[1..].filter(row => row[2] != "")
    fifths: List<Text> = ["0", "0.2", "0.4", "0.6", "0.8", "1"]
    expect rows.all(row => fifths.has(row[8]))
    expect rows.any(row => row[8] == "1") and rows.any(row => row[8] != "1")
  })
}

test "the report says when noise explains everything, or nothing could be tested" with scenarios {
  with_files("{header}a,10,100,9\nb,11,100,9\n", three_triangles, () => {
    expect run_command(quick).stdout.starts_with("No hot or cold areas: the rates differ no more")
    write_file("tracts", "{header}a,10,100,9\nc,11,100,9\n")
    expect run_command(quick).stdout.starts_with("Nothing could be tested")
    expect run_command("{quick} --snap 7").stdout.contains("Tested 2 tracts")
  })
}

test "the order of the rows doesn't matter" with scenarios {
  with_files(example_tracts, example_corners, () => {
    before = run_command(quick)
    expect before.stdout.starts_with("Found 1 hot area and 1 cold area.")
    for (name, text) in [("tracts", example_tracts), ("corners", example_corners)] {
      lines = text.lines()
      write_file(name, "{lines[0]}\n{lines[1..].reversed().join("\n")}")
    }

    expect run_command(quick) == before
  })
}

test "no figure of any tract changes when the rows are shuffled" (seed: u8) with scenarios {
  set_time_limit(120s)
  command = "tracts corners --shuffles 1999 --redraws 3 --csv"
  with_files(example_tracts, example_corners, () => {
    before = run_command(command)
    expect before.stdout.contains("hot 1")
    var rng = random.new(seed)
    write_file("tracts", with_tracts_shuffled(example_tracts, edit rng))
    write_file("corners", with_tracts_shuffled(example_corners, edit rng))
    expect run_command(command) == before
  })
}

// Each tract's own rows stay in order, since that's the order of its corners.
fn with_tracts_shuffled(text: Str, edit rng: random.Rng) -> Text {
  lines = text.lines()
  var by_tract = lines[1..].group_by(line => line.cut(',').0).values()
  rng.shuffle(edit by_tract)
  "{lines[0]}\n{by_tract.map(rows => rows.join("\n")).join("\n")}"
}

test "too few shuffles get a warning" with scenarios {
  with_files("{header}a,10,100,2\nb,30,100,2\n", three_triangles, () => {
    expect run_command("tracts corners --shuffles 78").stderr.ends_with("--shuffles 79 or more\n")
    expect run_command("tracts corners --shuffles 79").stderr == ""
  })
}

test "a mistake in the data exits with 1, and one on the command line with 2" with scenarios {
  with_files("{header}a,10,5,2\n", three_triangles, () => {
    expect run_command(quick) == CommandResult {
      exit_code: 1,
      stderr: "hotspots: tracts: line 2: the count, 10, is more than the population, 5\n",
    }

    expect run_command("x corners")
      == CommandResult { exit_code: 2, stderr: "hotspots: \"x\": no such file or folder\n" }
    for option in ["--fdr 0", "--fdr 1", "--shuffles 0", "--redraws 0", "--snap -1"] {
      expect run_command("tracts corners {option}").exit_code == 2
    }
  })
}

// Changes one byte of a file, or cuts the file off there.
test "damaged input is studied or refused, and never crashes" (
  is_in_table: Bool,
  position: u16,
  new_byte: u8?,
) with scenarios {
  table = "{header}a,10,100,2\nb,30,100,2\nc,-,100,**\n"
  var damaged = if is_in_table { copy table.bytes } else { copy three_triangles.bytes }
  at = Int(position) % damaged.size
  if new_byte is some(byte) { damaged[at] = byte } else { damaged.truncate(at) }
  with_files(table, three_triangles, () => {
    write_file(if is_in_table { "tracts" } else { "corners" }, damaged)
    result = run_command("tracts corners --shuffles 199")
    expect result.exit_code == if result.stdout.is_empty() { 1 } else { 0 }
  })
}

test "a hot area on an even map is given with its margin" with scenarios {
  set_time_limit(120s)
  city = grid_city(header, 12, 12, (x, y) => if 4 <= x < 7 and 4 <= y < 7 {
    "1000,4000,250"
  } else {
    "480,4000,200"
  })

  expect run_on_city(city, "tracts corners") == CommandResult {
    stdout: """
      Found 1 hot area and 0 cold areas.
      Tested 144 tracts. The overall rate is 12.8%.

      Area   Centered  Tracts  Population   Rate  Margin    Survives
      hot 1  middle         5      20,000  25.0%   ±2.8%  200 of 200

      hot 1: 0405, 0504, 0505, 0506, 0605

      {method_note(144, has_area: true)}

      """,
  }
}

test "each area's margin comes from the Bureau's formula that suits it" with scenarios {
  set_time_limit(120s)
  city = grid_city(full_header, 9, 7, (x, y) => match (x, y) {
    (0..=2, 2..=4) => "40,4000,30,400"
    (6..=8, 2..=4) => "2400,4000,150,400"
    else => "1200,4000,200,400"
  })

  expect run_on_city(city, "tracts corners") == CommandResult {
    stdout: """
      Found 1 hot area and 1 cold area.
      Tested 63 tracts. The overall rate is 30.1%.

      Area    Centered  Tracts  Population   Rate  Margin    Survives
      hot 1   east           5      20,000  60.0%   ±3.2%  200 of 200
      cold 1  west           5      20,000   1.0%  ±0.33%  200 of 200

      hot 1: 0603, 0702, 0703, 0704, 0803
      cold 1: 0003, 0102, 0103, 0104, 0203

      {method_note(63, has_area: true, has_population_moe: true)}

      """,
  }
}

test "an area of exact counts has a margin of zero" with scenarios {
  set_time_limit(120s)
  city =
    grid_city(header, 9, 7, (x, y) => if x >= 6 and 2 <= y < 5 { "30,4000,0" } else { "2,4000,0" })
  expect run_on_city(city, "tracts corners") == CommandResult {
    stdout: """
      Found 1 hot area and 0 cold areas.
      Tested 63 tracts. The overall rate is 0.15%.

      Area   Centered  Tracts  Population   Rate  Margin    Survives
      hot 1  east           5      20,000  0.75%   ±0.0%  200 of 200

      hot 1: 0603, 0702, 0703, 0704, 0803

      {method_note(63, has_area: true)}

      """,
  }
}

// The counts, populations and margins of a city of 8 by 8 tracts, in the order of their ids.
const noisy_city: List<Text> = [
  "445,4655,198", "634,4817,232", "292,5404,164", "640,2644,217",
  "707,3552,235", "243,2703,147", "383,4204,184", "547,3175,210",
  "982,5994,283", "184,1509,125", "508,4229,209", "541,2667,205",
  "431,2159,183", "289,2522,158", "824,5926,263", "496,2250,194",
  "478,6215,207", "548,2566,205", "473,2157,190", "334,5797,175",
  "515,3262,206", "224,4427,144", "359,5484,181", "229,3720,145",
  "131,2896,110", "410,3292,187", "429,5876,197", "470,6218,206",
  "187,2450,130", "211,2000,136", "395,3629,185", "240,2000,143",
  "177,2326,126", "602,5352,228", "401,2887,183", "395,2796,182",
  "794,3553,245", "1229,4857,299", "428,4051,193", "128,1601,107",
  "636,1874,202", "1949,6498,365", "778,2584,230", "393,1512,168",
  "932,2811,246", "3759,6154,378", "761,1883,210", "2456,5491,364",
  "627,1500,189", "1086,4900,287", "495,2183,193", "1322,4920,307",
  "905,1519,189", "2158,6483,374", "1170,3793,281", "338,2166,167",
  "944,2448,238", "1038,4343,277", "619,1652,194", "2044,4505,330",
  "1078,1844,209", "923,5257,272", "2181,5906,366", "1624,3723,299",
]

test "areas that half of the redraws lose are named as doubtful" with scenarios {
  city = grid_city(header, 8, 8, (x, y) => noisy_city[8 * x + y])
  expect run_on_city(city, "tracts corners --redraws 10") == CommandResult {
    stdout: """
      Found 1 hot area and 2 cold areas.
      Tested 64 tracts. The overall rate is 20.6%.
      Doubtful, lost in half or more of the redraws: cold 1, cold 2

      Area    Centered   Tracts  Population   Rate  Margin  Survives
      hot 1   east            5      21,220  35.8%   ±3.2%  10 of 10
      cold 1  north           2       5,629  11.3%   ±4.2%   2 of 10
      cold 2  northwest       1       5,926  13.9%   ±4.4%   5 of 10

      hot 1: 0603, 0604, 0605, 0606, 0703
      cold 1: 0306, 0307
      cold 2: 0106

      {method_note(64, has_area: true)}

      """,
  }
}

// This city is 8 by 8 too. Its east is higher, though no tract's surroundings stand out.
const tilted_city: List<Text> = [
  "337,2425,168", "495,5301,209", "98,2682,96", "273,1727,150",
  "1042,4943,283", "447,3717,196", "741,5177,249", "263,3630,154",
  "234,3784,146", "354,5499,180", "489,3609,203", "193,3386,133",
  "189,3054,131", "385,4439,185", "711,4765,243", "552,3187,211",
  "672,4994,238", "692,5330,242", "71,1623,81", "806,5774,260",
  "373,5228,184", "376,2340,175", "596,3927,222", "161,3091,122",
  "188,2212,129", "545,4704,217", "140,2063,113", "1053,5759,290",
  "831,4229,255", "533,4710,215", "222,2617,141", "381,3991,183",
  "684,3163,229", "206,1752,133", "203,2505,135", "654,5461,237",
  "646,4412,232", "620,4372,228", "1000,3079,256", "306,2013,159",
  "1125,5970,298", "1423,5730,323", "457,3172,195", "945,4082,266",
  "314,4544,169", "610,3301,220", "371,2857,177", "466,1525,178",
  "208,1787,134", "1277,6372,315", "-,4848,257", "1555,5209,326",
  "1127,5798,297", "927,4588,268", "1825,5377,343", "342,2367,169",
  "242,3153,148", "437,3338,192", "409,3980,189", "996,5473,282",
  "759,4989,250", "1039,3923,273", "482,3566,202", "394,3033,183",
]

test "a district may be higher or lower on a map with no areas" with scenarios {
  sides = ["west", "west", "middle", "middle", "middle", "east", "east", "east"]
  city = grid_city(side_header, 8, 8, (x, y) => "{tilted_city[8 * x + y]},0,{sides[x]}")
  expect run_on_city(city, by_side) == CommandResult {
    stdout: """
      No hot or cold areas, but see the districts below.
      Tested 63 tracts. The overall rate is 14.9%.

      Districts, each against the rest of the map (3 tested):
      District  Finding    Tracts   Rate  Margin   Rest  Margin  Of people  Of count
      east      higher   23 of 24  18.8%   ±1.2%  12.5%  ±0.83%      38.5%     48.6%
      middle    unclear  24 of 24  13.4%   ±1.1%  15.8%  ±0.89%      36.5%     32.8%
      west      lower    16 of 16  11.1%   ±1.2%  16.2%  ±0.83%      25.1%     18.6%

      Not tested, suppressed: 0602

      {method_note(63, has_area: false, has_population_moe: true)}

      """,
  }

  // No district passes at this rate.
  expect run_on_city(city, "{by_side} --fdr 0.0001").stdout
    .starts_with("No hot or cold areas: no part")
}

fn ward_cells(x: Int, y: Int) -> Text {
  if x + y == 0 { return "0,0,60,40,S" }
  ward = if (x, y) == (0, 5) { " N " } else { ["S", "S", "S", "", "N", "N"][y] }
  count = if (x, y) == (0, 1) {
    426
  } else {
    (if y < 4 { 400 } else { 1200 }) + 7 * ((x + y) % 5)
  }

  "{count},4000,60,40,{ward}"
}

test "an island counts in its district, and a tract in none counts in the rest" with scenarios {
  var city = grid_city(side_header.replace("side", "Ward"), 6, 6, (x, y) => ward_cells(x, y))
  city.add("9901", "610,2000,50,30,N", square_at(2, 9))
  expect run_on_city(city, "tracts corners --redraws 10 --districts WARD") == CommandResult {
    stdout: """
      Found 1 hot area and 1 cold area.
      Tested 35 tracts. The overall rate is 17.4%.

      Area    Centered   Tracts  Population   Rate  Margin  Survives
      hot 1   north           5      20,000  30.3%  ±0.66%  10 of 10
      cold 1  southeast       3      12,000  10.1%  ±0.86%   6 of 10

      hot 1: 0105, 0205, 0305, 0405, 0505
      cold 1: 0302, 0401, 0402

      Districts, each against the rest of the map (2 tested):
      District  Finding    Tracts   Rate  Margin   Rest  Margin  Of people  Of count
      N         higher   13 of 13  30.4%  ±0.42%  10.4%  ±0.31%      35.2%     61.4%
      S         lower    17 of 17  10.4%  ±0.36%  23.9%  ±0.35%      47.9%     28.5%

      Not tested, no people: 0000
      Not tested, no neighbors: 9901

      {method_note(35, has_area: true, has_population_moe: true)}

      """,
  }
}

const patchy_city: List<Text> = [
  "(X),1000,70,0,harbor",
  "0,1000,**,0,harbor",
  "96,1000,70,0,harbor",
  "128,1000,70,0,harbor",
  "<5,1000,70,0,mill",
  "131,1000,70,0,mill",
  "117,1000,70,0,mill",
  "112,1000,70,0,park",
  ",1000,70,0,quarry",
  "-666666666,1000,70,0,quarry",
  "0,0,70,0,airport",
  "88,1000,70,0,old town",
  "104,1000,70,0,old town",
  "121,1000,70,0,old town",
  "93,1000,70,0,old town",
  "113,1000,70,0,old town",
]

test "districts with too little to go on are listed, but not tested" with scenarios {
  city = grid_city(side_header, 4, 4, (x, y) => patchy_city[4 * x + y])
  expect run_on_city(city, by_side) == CommandResult {
    stdout: """
      No hot or cold areas: the rates differ no more, on the whole, than small
      populations and margins of error would explain.
      Tested 10 tracts. The overall rate is 11.0%.

      Districts, each against the rest of the map (2 tested):
      District  Finding     Tracts   Rate  Margin   Rest  Margin  Of people  Of count
      mill      unclear     2 of 3  12.4%   ±4.9%  10.7%   ±2.5%      20.0%     22.5%
      harbor    not tested  2 of 4  11.2%   ±4.9%  11.0%   ±2.5%      20.0%     20.3%
      park      not tested  1 of 1  11.2%   ±7.0%  11.0%   ±2.3%      10.0%     10.2%
      old town  unclear     5 of 5  10.4%   ±3.1%  11.7%   ±3.1%      50.0%     47.1%
      airport   not tested  0 of 0      -       -  11.0%   ±2.2%          -         -
      quarry    not tested  0 of 2      -       -  11.0%   ±2.2%          -         -

      Not tested, suppressed: 0000, 0001, 0100, 0200, 0201
      Not tested, no people: 0202

      {method_note(10, has_area: false, has_population_moe: true)}

      """,
  }
}

test "a district of zeros isn't lower where most of the map is zero" with scenarios {
  city = grid_city(side_header, 8, 8, (x, y) => match (x, y) {
    (0, _) => "0,7000,12,0,heights"
    (6..=7, 5..=7) => "600,2000,80,0,enclave"
    else => "0,900,12,0,"
  })

  expect run_on_city(city, by_side) == CommandResult {
    stdout: """
      Found 1 hot area and 0 cold areas.
      Tested 64 tracts. The overall rate is 3.2%.

      Area   Centered   Tracts  Population   Rate  Margin  Survives
      hot 1  northeast       5      10,000  30.0%   ±1.8%  10 of 10

      hot 1: 0606, 0607, 0705, 0706, 0707

      Districts, each against the rest of the map (2 tested):
      District  Finding  Tracts   Rate   Margin  Rest   Margin  Of people  Of count
      enclave   higher   6 of 6  30.0%    ±1.6%  0.0%  ±0.090%      10.6%    100.0%
      heights   unclear  8 of 8   0.0%  ±0.061%  6.3%   ±0.37%      49.6%      0.0%

      {method_note(64, has_area: true, has_population_moe: true)}

      """,
  }
}

test "a district with no rest, on a map with no count, has no such figures" with scenarios {
  with_files("{side_header}a,0,100,3,0,all\nb,0,100,4,0,all\n", three_triangles, () => {
    expect run_command(by_side).stdout.lines()[4..7] == [
      "Districts, each against the rest of the map (0 tested):",
      "District  Finding     Tracts  Rate  Margin  Rest  Margin  Of people  Of count",
      "all       not tested  2 of 2  0.0%   ±2.5%     -       -     100.0%         -",
    ]
  })
}

test "districts are tested though no tracts touch, and can't command the terminal" with scenarios {
  table = "{side_header}a,1,100,0,0,\u{1b}[2J\nc,2,100,0,0,\u{1b}[2J\nd,90,100,0,0,\n"
  with_files(table, "{three_triangles}\nd,8,8\nd,9,8\nd,8,9\n", () => {
    report = run_command(by_side).stdout
    expect report.starts_with("Nothing could be tested") and report.contains("(1 tested)")
    expect not report.contains("\u{1b}")
  })
}

test "a missing column, or names that differ only in case, exit with 1" with scenarios {
  sides = ["West", "West", "East", "east"]
  city = grid_city(side_header, 2, 2, (x, y) => "100,1000,30,0,{sides[2 * x + y]}")
  expect run_on_city(city, "tracts corners --districts side") == CommandResult {
    exit_code: 1,
    stderr: "hotspots: tracts: the districts \"East\" and \"east\" differ only in case\n",
  }

  expect run_on_city(city, "tracts corners --districts ward") == CommandResult {
    exit_code: 1,
    stderr: "hotspots: tracts: the first line has to name a column \"ward\"\n",
  }
}

test "naming districts adds their section, and changes no area or survival" (seed: u8)
    with scenarios {
  set_time_limit(120s)
  var rng = random.new(seed)
  sides = List.filled_by(64, _ => ["", "a", "b", "c"][rng.below(4)])
  city = grid_city(side_header, 8, 8, (x, y) => "{noisy_city[8 * x + y]},0,{sides[8 * x + y]}")
  command = "tracts corners --shuffles 999 --redraws 3 --fdr 0.2 --seed {seed}"
  plain = run_on_city(city, command).stdout
  expect plain.contains("hot 1: ")
  named = run_on_city(city, "{command} --districts side").stdout
  var sections = named.split_text("\n\n").list()
  expect sections.remove(3).starts_with("Districts")
  expect sections.join("\n\n") == plain
}

test "the districts' CSV leaves blank the figures that are missing" with scenarios {
  city = grid_city(side_header, 4, 4, (x, y) => patchy_city[4 * x + y])
  expect run_on_city(city, side_rows) == CommandResult {
    stdout: """
      district,finding,tracts,suppressed,count,population,rate,margin,rest_rate,rest_margin,p_value
      mill,unclear,2,1,248,2000,0.124,0.0494974747,0.106875,0.0247487373,1
      harbor,not_tested,2,2,224,2000,0.112,0.0494974747,0.109875,0.0247487373,
      park,not_tested,1,0,112,1000,0.112,0.07,0.1101111111,0.0233333333,
      old town,unclear,5,0,519,5000,0.1038,0.0313049517,0.1168,0.0313049517,1
      airport,not_tested,0,0,,,,,0.1103,0.0221359436,
      quarry,not_tested,0,2,,,,,0.1103,0.0221359436,

      """,
  }
}

test "a district's p-value is the larger of the shuffles' and the margins'" with scenarios {
  set_time_limit(120s)
  city = grid_city(side_header, 8, 8, (x, y) => match (x, y) {
    (0..=1, _) => "{1500 + 8 * x + y},4000,2400,0,hill"
    (2, _) => "{56 + y},4000,20,0,canal"
    (3, 0) => "14000,40000,300,0,docks"
    (3, _) => "{54 + y},400,10,0,docks"
    else => "{750 + 3 * ((x + y) % 7)},4000,100,0,"
  })

  expect run_on_city(city, side_rows) == CommandResult {
    stdout: """
      district,finding,tracts,suppressed,count,population,rate,margin,rest_rate,rest_margin,p_value
      hill,unclear,16,0,24120,64000,0.376875,0.15,0.1931903353,0.0031723403,0.0440139285
      docks,unclear,8,0,14406,42800,0.336588785,0.0070365516,0.2182723214,0.0429322259,1
      canal,lower,8,0,476,32000,0.014875,0.001767767,0.2675596252,0.0409768605,0.00002

      """,
  }

  expect run_on_city(city, "{side_rows} --shuffles 199").stdout.ends_with(",0.01\n")
}

test "a spreadsheet can't run a district's name" with scenarios {
  with_files("{side_header}a,0,100,3,0,=all\nb,0,100,4,0,=all\n", three_triangles, () => {
    expect csv.rows(run_command(side_rows).stdout, ',')[1].join(",")
      == "'=all,not_tested,2,0,0,200,0,0.025,,,"
  })
}

test "no figure of any district changes when the rows are shuffled" (seed: u8) with scenarios {
  set_time_limit(120s)
  city = grid_city(side_header, 8, 8, (x, y) => "{tilted_city[8 * x + y]},0,{y / 2}")
  with_files(city.tracts, city.corners, () => {
    command = "{side_rows} --shuffles 999 --redraws 1"
    before = run_command(command)
    expect before.stdout.lines().size == 5
    var rng = random.new(seed)
    write_file("tracts", with_tracts_shuffled(city.tracts, edit rng))
    expect run_command(command) == before
    expect run_command("{command} --seed 2") != before
  })
}
