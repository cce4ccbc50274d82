// The findings as CSV, with a row for each tract, to join to a map or open in a spreadsheet.
import csv
import ./area_names { name_areas }
import ./csv_cells { number }
import ./moran
import ./study { Plan, Study }
import ./tracts { Table }

const columns: List<Text> = [
  "tract", "label", "area", "rate", "steadied_rate", "neighbors", "moran_i", "p_value", "survival",
]

// A cell that doesn't apply to a tract is blank, and never zero.
pub fn write(table: Table, study: Study, plan: Plan) -> Text {
  studied = member_rows(study, plan)
  var writer = csv.Writer.for_people(',', line_ending: :lf)
  writer.write_row(columns)
  for tract in table.tracts {
    writer.write_row(match tract.values {
      :known(_) => studied[tract.id]
      :suppressed => blank_row(tract.id, "suppressed")
      :no_people => blank_row(tract.id, "no_people")
    })
  }

  writer.take_text()
}

fn blank_row(id: Text, label: Text) -> List<Text> {
  [id, label] + List.filled(columns.size - 2, "")
}

fn member_rows(study: Study, plan: Plan) -> Map<Text, List<Text>> {
  var area_of = List<Text?>.filled(study.members.size, none)
  for named in name_areas(study) {
    for at in named.area.tracts { area_of[at] = named.name }
  }

  statistics = moran.statistics(study.neighbors, study.scored.steadied.scores)
  var rows = Map<Text, List<Text>>()
  for at, member in study.members {
    p_value =
      study.findings.locals[at].map(local => F64(local.chances) / F64(plan.method.outcomes()))
    survival = area_of[at].map(_ => F64(study.survival.by_tract[at]) / F64(plan.redraws))
    rows[member.id] = [
      member.id,
      study.findings.labels[at].name,
      area_of[at] else "",
      number(study.scored.rates[at].value),
      number(study.scored.steadied.rates[at]),
      "{study.neighbors.lists[at].size}",
      number(statistics[at], places: 4),
      number(p_value),
      number(survival),
    ]
  }

  rows
}
