// The findings as CSV, with a row for each district.
import csv
import ./comparing { Comparison }
import ./csv_cells { number }
import ./districts { District }
import ./margins { Sums }

const columns: List<Text> = [
  "district", "finding", "tracts", "suppressed", "count", "population", "rate", "margin",
  "rest_rate", "rest_margin", "p_value",
]

// A figure with nothing to go on is blank, and never zero.
pub fn write(compared: [Comparison]) -> Text {
  var writer = csv.Writer.for_people(',', line_ending: :lf)
  writer.write_row(columns)
  for each in compared { writer.write_row(row_of(each)) }
  writer.take_text()
}

fn row_of(comparison: Comparison) -> List<Text> {
  District { name, members, suppressed, own, rest } = comparison.district
  [
    name,
    comparison.finding.name,
    "{members.size}",
    "{suppressed}",
    if members.is_empty() { "" } else { "{own.count}" },
    if members.is_empty() { "" } else { "{own.population}" },
    rate_cell(own),
    margin_cell(own),
    rate_cell(rest),
    margin_cell(rest),
    number(comparison.p_value?.value()),
  ]
}

fn rate_cell(sums: Sums) -> Text {
  if sums.population == 0 { "" } else { number(F64(sums.count) / F64(sums.population)) }
}

fn margin_cell(sums: Sums) -> Text {
  if sums.population == 0 { "" } else { number(sums.margin()) }
}
