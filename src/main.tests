// These tests run the real main on a simulated machine. So do those in command/, which has a file
// for each subject, and shares the helpers here.
import csv
import random
import server/scenarios { CommandResult, run_command, write_file }
import ./city_files { City, header, three_triangles, with_tracts_shuffled }

const example_tracts: Str = embed "../example/tracts.csv"
const example_corners: Str = embed "../example/corners.csv"

pub const quick = "tracts corners --shuffles 9999 --redraws 5"
pub const by_side = "tracts corners --redraws 10 --districts side"
pub const side_rows = "tracts corners --csv --districts side"

pub fn with_files(table: [u8], corners: [u8], scene: fn()) {
  scenarios.run(main, autostart: false, files: [("tracts", table), ("corners", corners)], scene)
}

// Runs one command on two files, which may be in any encoding.
pub fn run_on(table: [u8], corners: [u8], command: Str) -> CommandResult {
  var result = CommandResult {}
  with_files(table, corners, () => { result = run_command(command) })
  result
}

pub fn run_on_city(city: City, command: Str) -> CommandResult {
  run_on(city.tracts, city.corners, command)
}

// Returns the report's last paragraph. Its lines break in the same places in all of these tests.
pub fn method_note(
  tested: Int,
  has_area: Bool,
  has_population_moe: Bool = false,
  seed: Int = 1,
  percent: Int = 5,
) -> Text {
  var note = "Method: local Moran tests of steadied rates against 99,999 shuffled maps (seed\n"
  note += "{seed}), corrected for {tested} tests at a false discovery rate of {percent}%."
  if has_area {
    note += " An area survives a\n"
    note += "redraw of the estimates if more than half of its tracts keep their label."
  }

  if not has_population_moe {
    note += if has_area { " The\ntable has no " } else { " The table has no\n" }
    note += "population_moe column, so populations were taken as exact."
  }

  note
}

test "a map that's too small to show anything" with scenarios {
  table = "{header}a,10,100,2\nb,30,100,2\nc,80,100,2\nd,,100,\ne,0,0,12\n"
  expect run_on(table, three_triangles, "tracts corners --fdr 0.1 --seed 7") == CommandResult {
    stdout: """
      No hot or cold areas: no part of the map stands out from chance.
      Tested 2 tracts. The overall rate is 40.0%.

      Not tested, suppressed: d
      Not tested, no people: e
      Not tested, no neighbors: c

      {method_note(2, has_area: false, seed: 7, percent: 10)}

      """,
  }
}

test "the CSV leaves blank what isn't known or wasn't tested" with scenarios {
  // The overall rate is 0.4, the noise is 0.0024, and the rates' variance is 0.26 / 3.
  table = "{header}a,10,100,0\nb,30,100,0\nc,80,100,0\n=d,,100,\ne,0,0,12\n"
  expect run_on(table, three_triangles, "{quick} --csv").stdout.lines() == [
    "tract,label,area,rate,steadied_rate,neighbors,moran_i,p_value,survival",
    `"'=d","suppressed","","","","","","",""`,          // A spreadsheet mustn't run this id.
    "a,not_significant,,0.1,0.1083076923,1,0.3462,1,",  // Half of the shuffles tie.
    "b,not_significant,,0.3,0.3027692308,1,0.3462,1,",
    "c,no_neighbors,,0.8,0.7889230769,0,,,",
    "e,no_people,,,,,,,",
  ]
}

test "the CSV gives a hot tract's area and survival" with scenarios {
  result = run_on(example_tracts, example_corners, "{quick} --csv")
  row = result.stdout.lines().first_where(line => line.starts_with("0511,"))
  expect row is some(line) and line.starts_with("0511,hot,hot 1,") and line.ends_with(",0.0002,1")
}

test "some of the example's tracts survive only some of the redraws asked for" with scenarios {
  result = run_on(example_tracts, example_corners, "{quick} --csv")
  rows = csv.rows(result.stdout, ',')[1..].filter(row => row[2] != "")
  fifths: List<Text> = ["0", "0.2", "0.4", "0.6", "0.8", "1"]
  expect rows.all(row => fifths.has(row[8]))
  expect rows.any(row => row[8] == "1") and rows.any(row => row[8] != "1")
}

test "the report says when noise explains everything, or nothing could be tested" with scenarios {
  with_files("{header}a,10,100,9\nb,11,100,9\n", three_triangles, () => {
    expect run_command(quick).stdout.starts_with("No hot or cold areas: the rates differ no more")
    write_file("tracts", "{header}a,10,100,9\nc,11,100,9\n")
    expect run_command(quick).stdout.starts_with("Nothing could be tested")
    expect run_command("{quick} --snap 7").stdout.contains("Tested 2 tracts")
  })
}

test "the order of the rows doesn't matter" with scenarios {
  with_files(example_tracts, example_corners, () => {
    before = run_command(quick)
    expect before.stdout.starts_with("Found 1 hot area and 1 cold area.")
    for (name, text) in [("tracts", example_tracts), ("corners", example_corners)] {
      lines = text.lines()
      write_file(name, "{lines[0]}\n{lines[1..].reversed().join("\n")}")
    }

    expect run_command(quick) == before
  })
}

test "no figure of any tract changes when the rows are shuffled" (seed: u8) with scenarios {
  set_time_limit(120s)
  command = "tracts corners --shuffles 1999 --redraws 3 --csv"
  with_files(example_tracts, example_corners, () => {
    before = run_command(command)
    expect before.stdout.contains("hot 1")
    var rng = random.new(seed)
    write_file("tracts", with_tracts_shuffled(example_tracts, edit rng))
    write_file("corners", with_tracts_shuffled(example_corners, edit rng))
    expect run_command(command) == before
  })
}

test "too few shuffles get a warning" with scenarios {
  with_files("{header}a,10,100,2\nb,30,100,2\n", three_triangles, () => {
    expect run_command("tracts corners --shuffles 78").stderr.ends_with("--shuffles 79 or more\n")
    expect run_command("tracts corners --shuffles 79").stderr == ""
  })
}

test "a mistake in the data exits with 1, and one on the command line with 2" with scenarios {
  with_files("{header}a,10,5,2\n", three_triangles, () => {
    expect run_command(quick) == CommandResult {
      exit_code: 1,
      stderr: "hotspots: tracts: line 2: the count, 10, is more than the population, 5\n",
    }

    expect run_command("x corners")
      == CommandResult { exit_code: 2, stderr: "hotspots: \"x\": no such file or folder\n" }
    for option in ["--fdr 0", "--fdr 1", "--shuffles 0", "--redraws 0", "--snap -1"] {
      expect run_command("tracts corners {option}").exit_code == 2
    }
  })
}

// Changes one byte of a file, or cuts the file off there.
test "damaged input is studied or refused, and never crashes" (
  is_in_table: Bool,
  position: u16,
  new_byte: u8?,
) with scenarios {
  table = "{header}a,10,100,2\nb,30,100,2\nc,-,100,**\n"
  var damaged = if is_in_table { copy table.bytes } else { copy three_triangles.bytes }
  at = Int(position) % damaged.size
  if new_byte is some(byte) { damaged[at] = byte } else { damaged.truncate(at) }
  with_files(table, three_triangles, () => {
    write_file(if is_in_table { "tracts" } else { "corners" }, damaged)
    result = run_command("tracts corners --shuffles 199")
    expect result.exit_code == if result.stdout.is_empty() { 1 } else { 0 }
  })
}
