// The command: it reads the two files, runs the study and prints the findings.
import cli
import io
import system
import ./boundaries { Boundary }
import ./comparing
import ./count_columns { BadNames }
import ./district_names
import ./district_rows
import ./geojson
import ./input { BadInput }
import ./methods { Method }
import ./redrawing { Redraws }
import ./report
import ./shuffling { Shuffles }
import ./study { Plan }
import ./tract_rows
import ./tracts { Table }

type Share = Decimal(4)  // Its units are those of a `correction.Level`.
type FalseDiscoveryRate = Share where 0 < it < 1, "must be between 0 and 1, as in 0.05"
type Distance = F64 where 0.0 <= it <= 1e12, "must be from 0 to 1e12"

// Tests whether high or low census rates cluster on the map by more than chance.
data Options {
  tracts: cli.File,  // CSV with tract, count, population, count_moe and maybe population_moe
  boundaries: cli.File,  // GeoJSON, or CSV with tract, x, y and maybe ring for each corner
  count: Text?,  // add up these columns as the count, as in boys,girls. Margins are in NAME_moe
  csv: Bool,  // print a row for each tract, or each district, in place of the report
  districts: Text?,  // a column of TRACTS that names districts, to test each against the rest
  fdr: FalseDiscoveryRate = 0.05,  // the false discovery rate to allow
  shuffles: Shuffles = 99_999,  // how many shuffled maps to compare with
  redraws: Redraws = 200,  // how many times to redraw the estimates
  seed: Int = 1,  // the seed of the shuffles and redraws
  snap: Distance = 0.000001,  // the widest gap between tracts that touch, in map units
  id_property: Text = "GEOID",  // the GeoJSON property that has the tract's id
}

Options is cli.Cli {
  tracts as "TRACTS",
  boundaries as "BOUNDARIES",
  count as "--count COLUMNS",
  districts as "--districts COLUMN"
}

fn Options.plan(self) -> Plan {
  method = Method { shuffles: @shuffles, level: @fdr.units, seed: @seed }
  Plan { method, redraws: @redraws, snap: @snap }
}

// Reads a file with `parse`, and puts the file's name before any mistake in it.
fn load<T: Owned>(file: cli.File, parse: fn(Str) -> T fails BadInput) -> T {
  text = input.decode(io.read(file.path()))
  parse(text) catch e { fail BadInput { message: "{file.text()}: {e.message}" } }
}

fn read_boundaries(text: Str, id_property: Str, table: Table) -> Map<Text, Boundary> {
  listed_ids = table.tracts.map(tract => tract.id)
  if not geojson.is_geojson(text) { return boundaries.read_corners(text, listed_ids) }
  geojson.read_features(text, id_property, listed_ids)
}

fn check(options: Options) -> Text {
  // Without --count, the table is read by its count and count_moe alone.
  claim before tracts.read_table(_, added) {
    if options.count is none {
      added is [only] and only.count == "count" and only.margin == "count_moe"
    }
  }

  // The study gets the tracts just as they were read, and what's written up is just what it found.
  claim before study.run(studied, _, _) {
    any tracts.read_table(_, _) returned table { identical(table.tracts, studied) }
  }

  claim before report.write(_, written, shown_plan, _) {
    any study.run(_, _, used_plan) returned found {
      identical(found, written) and identical(used_plan, shown_plan)
    }
  }

  claim before tract_rows.write(_, written, shown_plan) {
    any study.run(_, _, used_plan) returned found {
      identical(found, written) and identical(used_plan, shown_plan)
    }
  }

  // Naming districts doesn't change the study's plan.
  claim before study.run(_, _, used_plan) {
    identical(used_plan, Options { ..options, districts: none }.plan())
  }

  // Districts are compared within that same study, and what's written up is just what that found.
  claim before comparing.run(_, listed, within, method) {
    any study.run(studied, _, used_plan) returned found {
      identical(studied, listed) and identical(found, within) and used_plan.method == method
    }
  }

  claim before report.write(_, _, _, written) {
    written.is_empty() or any comparing.run(_, _, _, _) returned found { identical(found, written) }
  }

  claim before district_rows.write(written) {
    any comparing.run(_, _, _, _) returned found { identical(found, written) }
  }

  counted = options.count.map(list => count_columns.read_names(list))
  (table, names) = load(options.tracts, text => {
    columns = counted.map(wanted => count_columns.find(text, wanted)) else count_columns.usual
    (
      tracts.read_table(text, columns),
      options.districts.map(column => district_names.read(text, column)),
    )
  })

  outlines = load(options.boundaries, text => read_boundaries(text, options.id_property, table))
  plan = options.plan()
  results = study.run(table.tracts, outlines, plan)
  if report.warning(results, plan) is some(warning) {
    io.print_error("hotspots: warning: {warning}")
  }

  compared = names.map(by_tract => comparing.run(by_tract, table.tracts, results, plan.method))
  if not options.csv { return report.write(table, results, plan, compared else []) }
  if compared is some(districts) { return district_rows.write(districts) }
  tract_rows.write(table, results, plan)
}

fn main() -> u8 {
  options = cli.read<Options>("hotspots") catch e { return cli.report(e) }
  output = check(options) catch e {
    return match e {
      BadInput(mistake) => io.report(1, "hotspots: {system.unquoted_line(mistake.message)}")
      BadNames(mistake) =>
        io.report(2, "hotspots: --count: {system.unquoted_line(mistake.message)}")
      io.Error(reason) => io.report(2, "hotspots: {reason}")
    }
  }

  io.with_stdout(add => add(output)) catch e {
    return io.report(3, "hotspots: the output is incomplete: {e}")
  }

  0
}
