// Runs the command with --districts.
import csv
import random
import server/scenarios { CommandResult, run_command, write_file }
import ../city_files {
  grid_city, noisy_city, side_header, square_at, three_triangles, with_tracts_shuffled,
}
import ../main { by_side, method_note, run_on, run_on_city, side_rows, with_files }

// This city is 8 by 8 too. Its east is higher, though no tract's surroundings stand out.
const tilted_city: List<Text> = [
  "337,2425,168", "495,5301,209", "98,2682,96", "273,1727,150",
  "1042,4943,283", "447,3717,196", "741,5177,249", "263,3630,154",
  "234,3784,146", "354,5499,180", "489,3609,203", "193,3386,133",
  "189,3054,131", "385,4439,185", "711,4765,243", "552,3187,211",
  "672,4994,238", "692,5330,242", "71,1623,81", "806,5774,260",
  "373,5228,184", "376,2340,175", "596,3927,222", "161,3091,122",
  "188,2212,129", "545,4704,217", "140,2063,113", "1053,5759,290",
  "831,4229,255", "533,4710,215", "222,2617,141", "381,3991,183",
  "684,3163,229", "206,1752,133", "203,2505,135", "654,5461,237",
  "646,4412,232", "620,4372,228", "1000,3079,256", "306,2013,159",
  "1125,5970,298", "1423,5730,323", "457,3172,195", "945,4082,266",
  "314,4544,169", "610,3301,220", "371,2857,177", "466,1525,178",
  "208,1787,134", "1277,6372,315", "-,4848,257", "1555,5209,326",
  "1127,5798,297", "927,4588,268", "1825,5377,343", "342,2367,169",
  "242,3153,148", "437,3338,192", "409,3980,189", "996,5473,282",
  "759,4989,250", "1039,3923,273", "482,3566,202", "394,3033,183",
]

fn ward_cells(x: Int, y: Int) -> Text {
  if x + y == 0 { return "0,0,60,40,S" }
  ward = if (x, y) == (0, 5) { " N " } else { ["S", "S", "S", "", "N", "N"][y] }
  count = if (x, y) == (0, 1) {
    426
  } else {
    (if y < 4 { 400 } else { 1200 }) + 7 * ((x + y) % 5)
  }

  "{count},4000,60,40,{ward}"
}

const patchy_city: List<Text> = [
  "(X),1000,70,0,harbor",
  "0,1000,**,0,harbor",
  "96,1000,70,0,harbor",
  "128,1000,70,0,harbor",
  "<5,1000,70,0,mill",
  "131,1000,70,0,mill",
  "117,1000,70,0,mill",
  "112,1000,70,0,park",
  ",1000,70,0,quarry",
  "-666666666,1000,70,0,quarry",
  "0,0,70,0,airport",
  "88,1000,70,0,old town",
  "104,1000,70,0,old town",
  "121,1000,70,0,old town",
  "93,1000,70,0,old town",
  "113,1000,70,0,old town",
]

test "a district may be higher or lower on a map with no areas" with scenarios {
  sides = ["west", "west", "middle", "middle", "middle", "east", "east", "east"]
  city = grid_city(side_header, 8, 8, (x, y) => "{tilted_city[8 * x + y]},0,{sides[x]}")
  expect run_on_city(city, by_side) == CommandResult {
    stdout: """
      No hot or cold areas, but see the districts below.
      Tested 63 tracts. The overall rate is 14.9%.

      Districts, each against the rest of the map (3 tested):
      District  Finding    Tracts   Rate  Margin   Rest  Margin  Of people  Of count
      east      higher   23 of 24  18.8%   ±1.2%  12.5%  ±0.83%      38.5%     48.6%
      middle    unclear  24 of 24  13.4%   ±1.1%  15.8%  ±0.89%      36.5%     32.8%
      west      lower    16 of 16  11.1%   ±1.2%  16.2%  ±0.83%      25.1%     18.6%

      Not tested, suppressed: 0602

      {method_note(63, has_area: false, has_population_moe: true)}

      """,
  }

  // No district passes at this rate.
  expect run_on_city(city, "{by_side} --fdr 0.0001").stdout
    .starts_with("No hot or cold areas: no part")
}

test "an island counts in its district, and a tract in none counts in the rest" with scenarios {
  var city = grid_city(side_header.replace("side", "Ward"), 6, 6, (x, y) => ward_cells(x, y))
  city.add("9901", "610,2000,50,30,N", square_at(2, 9))
  expect run_on_city(city, "tracts corners --redraws 10 --districts WARD") == CommandResult {
    stdout: """
      Found 1 hot area and 1 cold area.
      Tested 35 tracts. The overall rate is 17.4%.

      Area    Centered   Tracts  Population   Rate  Margin  Survives
      hot 1   north           5      20,000  30.3%  ±0.66%  10 of 10
      cold 1  southeast       3      12,000  10.1%  ±0.86%   6 of 10

      hot 1: 0105, 0205, 0305, 0405, 0505
      cold 1: 0302, 0401, 0402

      Districts, each against the rest of the map (2 tested):
      District  Finding    Tracts   Rate  Margin   Rest  Margin  Of people  Of count
      N         higher   13 of 13  30.4%  ±0.42%  10.4%  ±0.31%      35.2%     61.4%
      S         lower    17 of 17  10.4%  ±0.36%  23.9%  ±0.35%      47.9%     28.5%

      Not tested, no people: 0000
      Not tested, no neighbors: 9901

      {method_note(35, has_area: true, has_population_moe: true)}

      """,
  }
}

test "districts with too little to go on are listed, but not tested" with scenarios {
  city = grid_city(side_header, 4, 4, (x, y) => patchy_city[4 * x + y])
  expect run_on_city(city, by_side) == CommandResult {
    stdout: """
      No hot or cold areas: the rates differ no more, on the whole, than small
      populations and margins of error would explain.
      Tested 10 tracts. The overall rate is 11.0%.

      Districts, each against the rest of the map (2 tested):
      District  Finding     Tracts   Rate  Margin   Rest  Margin  Of people  Of count
      mill      unclear     2 of 3  12.4%   ±4.9%  10.7%   ±2.5%      20.0%     22.5%
      harbor    not tested  2 of 4  11.2%   ±4.9%  11.0%   ±2.5%      20.0%     20.3%
      park      not tested  1 of 1  11.2%   ±7.0%  11.0%   ±2.3%      10.0%     10.2%
      old town  unclear     5 of 5  10.4%   ±3.1%  11.7%   ±3.1%      50.0%     47.1%
      airport   not tested  0 of 0      -       -  11.0%   ±2.2%          -         -
      quarry    not tested  0 of 2      -       -  11.0%   ±2.2%          -         -

      Not tested, suppressed: 0000, 0001, 0100, 0200, 0201
      Not tested, no people: 0202

      {method_note(10, has_area: false, has_population_moe: true)}

      """,
  }
}

test "a district of zeros isn't lower where most of the map is zero" with scenarios {
  city = grid_city(side_header, 8, 8, (x, y) => match (x, y) {
    (0, _) => "0,7000,12,0,heights"
    (6..=7, 5..=7) => "600,2000,80,0,enclave"
    else => "0,900,12,0,"
  })

  expect run_on_city(city, by_side) == CommandResult {
    stdout: """
      Found 1 hot area and 0 cold areas.
      Tested 64 tracts. The overall rate is 3.2%.

      Area   Centered   Tracts  Population   Rate  Margin  Survives
      hot 1  northeast       5      10,000  30.0%   ±1.8%  10 of 10

      hot 1: 0606, 0607, 0705, 0706, 0707

      Districts, each against the rest of the map (2 tested):
      District  Finding  Tracts   Rate   Margin  Rest   Margin  Of people  Of count
      enclave   higher   6 of 6  30.0%    ±1.6%  0.0%  ±0.090%      10.6%    100.0%
      heights   unclear  8 of 8   0.0%  ±0.061%  6.3%   ±0.37%      49.6%      0.0%

      {method_note(64, has_area: true, has_population_moe: true)}

      """,
  }
}

test "a district with no rest, on a map with no count, has no such figures" with scenarios {
  result = run_on("{side_header}a,0,100,3,0,all\nb,0,100,4,0,all\n", three_triangles, by_side)
  expect result.stdout.lines()[4..7] == [
    "Districts, each against the rest of the map (0 tested):",
    "District  Finding     Tracts  Rate  Margin  Rest  Margin  Of people  Of count",
    "all       not tested  2 of 2  0.0%   ±2.5%     -       -     100.0%         -",
  ]
}

test "districts are tested though no tracts touch, and can't command the terminal" with scenarios {
  table = "{side_header}a,1,100,0,0,\u{1b}[2J\nc,2,100,0,0,\u{1b}[2J\nd,90,100,0,0,\n"
  report = run_on(table, "{three_triangles}\nd,8,8\nd,9,8\nd,8,9\n", by_side).stdout
  expect report.starts_with("Nothing could be tested") and report.contains("(1 tested)")
  expect not report.contains("\u{1b}")
}

test "a missing column, or names that differ only in case, exit with 1" with scenarios {
  sides = ["West", "West", "East", "east"]
  city = grid_city(side_header, 2, 2, (x, y) => "100,1000,30,0,{sides[2 * x + y]}")
  expect run_on_city(city, "tracts corners --districts side") == CommandResult {
    exit_code: 1,
    stderr: "hotspots: tracts: the districts \"East\" and \"east\" differ only in case\n",
  }

  expect run_on_city(city, "tracts corners --districts ward") == CommandResult {
    exit_code: 1,
    stderr: "hotspots: tracts: the first line has to name a column \"ward\"\n",
  }
}

test "naming districts adds their section, and changes no area or survival" (seed: u8)
    with scenarios {
  set_time_limit(120s)
  var rng = random.new(seed)
  sides = List.filled_by(64, _ => ["", "a", "b", "c"][rng.below(4)])
  city = grid_city(side_header, 8, 8, (x, y) => "{noisy_city[8 * x + y]},0,{sides[8 * x + y]}")
  command = "tracts corners --shuffles 999 --redraws 3 --fdr 0.2 --seed {seed}"
  plain = run_on_city(city, command).stdout
  expect plain.contains("hot 1: ")
  named = run_on_city(city, "{command} --districts side").stdout
  var sections = named.split_text("\n\n").list()
  expect sections.remove(3).starts_with("Districts")
  expect sections.join("\n\n") == plain
}

test "the districts' CSV leaves blank the figures that are missing" with scenarios {
  city = grid_city(side_header, 4, 4, (x, y) => patchy_city[4 * x + y])
  expect run_on_city(city, side_rows) == CommandResult {
    stdout: """
      district,finding,tracts,suppressed,count,population,rate,margin,rest_rate,rest_margin,p_value
      mill,unclear,2,1,248,2000,0.124,0.0494974747,0.106875,0.0247487373,1
      harbor,not_tested,2,2,224,2000,0.112,0.0494974747,0.109875,0.0247487373,
      park,not_tested,1,0,112,1000,0.112,0.07,0.1101111111,0.0233333333,
      old town,unclear,5,0,519,5000,0.1038,0.0313049517,0.1168,0.0313049517,1
      airport,not_tested,0,0,,,,,0.1103,0.0221359436,
      quarry,not_tested,0,2,,,,,0.1103,0.0221359436,

      """,
  }
}

test "a district's p-value is the larger of the shuffles' and the margins'" with scenarios {
  set_time_limit(120s)
  city = grid_city(side_header, 8, 8, (x, y) => match (x, y) {
    (0..=1, _) => "{1500 + 8 * x + y},4000,2400,0,hill"
    (2, _) => "{56 + y},4000,20,0,canal"
    (3, 0) => "14000,40000,300,0,docks"
    (3, _) => "{54 + y},400,10,0,docks"
    else => "{750 + 3 * ((x + y) % 7)},4000,100,0,"
  })

  expect run_on_city(city, side_rows) == CommandResult {
    stdout: """
      district,finding,tracts,suppressed,count,population,rate,margin,rest_rate,rest_margin,p_value
      hill,unclear,16,0,24120,64000,0.376875,0.15,0.1931903353,0.0031723403,0.0440139285
      docks,unclear,8,0,14406,42800,0.336588785,0.0070365516,0.2182723214,0.0429322259,1
      canal,lower,8,0,476,32000,0.014875,0.001767767,0.2675596252,0.0409768605,0.00002

      """,
  }

  expect run_on_city(city, "{side_rows} --shuffles 199").stdout.ends_with(",0.01\n")
}

test "a spreadsheet can't run a district's name" with scenarios {
  result = run_on("{side_header}a,0,100,3,0,=all\nb,0,100,4,0,=all\n", three_triangles, side_rows)
  expect csv.rows(result.stdout, ',')[1].join(",") == "'=all,not_tested,2,0,0,200,0,0.025,,,"
}

test "no figure of any district changes when the rows are shuffled" (seed: u8) with scenarios {
  set_time_limit(120s)
  city = grid_city(side_header, 8, 8, (x, y) => "{tilted_city[8 * x + y]},0,{y / 2}")
  with_files(city.tracts, city.corners, () => {
    command = "{side_rows} --shuffles 999 --redraws 1"
    before = run_command(command)
    expect before.stdout.lines().size == 5
    var rng = random.new(seed)
    write_file("tracts", with_tracts_shuffled(city.tracts, edit rng))
    expect run_command(command) == before
    expect run_command("{command} --seed 2") != before
  })
}
