// The findings in words, for the reporter.
import printf
import unicode
import ./area_names { NamedArea, name_areas }
import ./comparing { Comparison }
import ./compass
import ./correction { level_scale }
import ./districts { District }
import ./margins { Sums }
import ./study { Plan, Study }
import ./tracts { Table }

const line_width = 80
const max_places = 100  // This is all that `to_fixed` can write. Only a margin could need more.

pub fn write(table: Table, study: Study, plan: Plan, compared: [Comparison] = []) -> Text {
  named = name_areas(study)
  sections: List<Text> = [
    verdict(study, compared) + doubtful_list(named, plan),
    area_table(named, study, plan),
    named
      .map(each => id_list(each.name, each.area.tracts.map(at => study.members[at].id)))
      .join(""),
    district_table(compared),
    untested(table, study),
    method_note(table, study, plan),
  ]
  sections.filter(section => not section.is_empty()).join("\n")
}

fn verdict(study: Study, compared: [Comparison]) -> Text {
  if study.tested() == 0 {
    return wrap(
      "Nothing could be tested, because no two tracts with estimates touch. If there are gaps between the boundaries, try a larger --snap."
    )
  }

  hot = study.areas.count(area => area.label == :hot)
  cold = study.areas.size - hot
  finding = if study.scored.steadied.is_all_noise {
    "No hot or cold areas: the rates differ no more, on the whole, than small populations and margins of error would explain."
  } else if study.areas.is_empty() and compared.any(each => each.finding is :higher | :lower) {
    "No hot or cold areas, but see the districts below."
  } else if study.areas.is_empty() {
    "No hot or cold areas: no part of the map stands out from chance."
  } else {
    "Found {hot.with_noun("hot area", "hot areas")} and {cold.with_noun("cold area", "cold areas")}."
  }

  wrap(finding) + wrap(
    "Tested {study.tested().with_commas()} tracts. The overall rate is {percent(study.scored.steadied.overall)}."
  )
}

fn doubtful_list(named: [NamedArea], plan: Plan) -> Text {
  names = named.filter(each => 2 * each.survivals <= plan.redraws).map(each => each.name)
  titled_list("Doubtful, lost in half or more of the redraws", names)
}

fn area_table(named: [NamedArea], study: Study, plan: Plan) -> Text {
  if named.is_empty() { return "" }

  places = compass.locate(
    named.map(each => each.area.tracts),
    study.boundaries + study.suppressed_boundaries,
    plan.snap,
  )
  var rows: List<List<Text>> = [
    ["Area", "Centered", "Tracts", "Population", "Rate", "Margin", "Survives"],
  ]
  for row, each in named {
    estimates = each.area.tracts.map(at => study.members[at].estimate)
    sums = Sums.of(estimates)
    rows.push([
      each.name,
      places[row],
      estimates.size.with_commas(),
      sums.population.with_commas(),
      share_cell(sums.count, sums.population),
      margin_cell(sums),
      "{each.survivals} of {plan.redraws}",
    ])
  }

  unicode.format_table(rows, [:left, :left, :right, :right, :right, :right, :right])
}

fn district_table(compared: [Comparison]) -> Text {
  if compared.is_empty() { return "" }

  var rows: List<List<Text>> = [
    ["District", "Finding", "Tracts", "Rate", "Margin", "Rest", "Margin", "Of people", "Of count"],
  ]
  for each in compared { rows.push(district_row(each)) }

  alignments = List.filled(2, unicode.Align.left) + List.filled(7, unicode.Align.right)
  tested = compared.count(each => each.finding != :not_tested)
  "Districts, each against the rest of the map ({tested.with_commas()} tested):\n"
    + unicode.format_table(rows, alignments)
}

fn district_row(comparison: Comparison) -> List<Text> {
  District { name, members, suppressed, own, rest } = comparison.district
  (map_population, map_count) = (own.population + rest.population, own.count + rest.count)
  [
    name,
    comparison.finding.name.replace("_", " "),
    "{members.size.with_commas()} of {(members.size + suppressed).with_commas()}",
    share_cell(own.count, own.population),
    margin_cell(own),
    share_cell(rest.count, rest.population),
    margin_cell(rest),
    if members.is_empty() { "-" } else { share_cell(own.population, map_population) },
    if members.is_empty() { "-" } else { share_cell(own.count, map_count) },
  ]
}

fn share_cell(part: Int, whole: Int) -> Text {
  if whole == 0 { "-" } else { percent(F64(part) / F64(whole)) }
}

fn margin_cell(sums: Sums) -> Text {
  if sums.population == 0 { "-" } else { "±{percent(sums.margin())}" }
}

fn untested(table: Table, study: Study) -> Text {
  suppressed = table.tracts.filter(tract => tract.values == :suppressed).map(tract => tract.id)
  empty = table.tracts.filter(tract => tract.values == :no_people).map(tract => tract.id)
  var islands = List<Text>()
  for at, label in study.findings.labels {
    if label == :no_neighbors { islands.push(study.members[at].id) }
  }

  id_list("Not tested, suppressed", suppressed)
    + id_list("Not tested, no people", empty)
    + id_list("Not tested, no neighbors", islands)
}

fn method_note(table: Table, study: Study, plan: Plan) -> Text {
  if study.tested() == 0 { return "" }

  method = plan.method
  level_percent = F64(100 * method.level) / F64(level_scale)
  var note = "Method: local Moran tests of steadied rates against {method.shuffles.with_noun("shuffled map", "shuffled maps")} (seed {method.seed}), "
  note += "corrected for {study.tested().with_commas()} tests at a false discovery rate of {level_percent}%."
  if not study.areas.is_empty() {
    note += " An area survives a redraw of the estimates if more than half of its tracts keep their label."
  }

  if not table.has_population_margins {
    note += " The table has no population_moe column, so populations were taken as exact."
  }

  wrap(note)
}

// Returns a warning if there are so few shuffles that one tract couldn't pass the correction alone.
pub fn warning(study: Study, plan: Plan) -> Text? {
  // The smallest p-value is 2 / (shuffles + 1), and a lone tract needs level / tested.
  enough = (2 * level_scale * study.tested()).ceil_div(plan.method.level) - 1
  if plan.method.shuffles >= enough { return none }
  "with {study.tested().with_commas()} tracts to test, a small area could be missed for lack of shuffles. Use --shuffles {enough} or more"
}

// A rare thing gets more places, so that its rate doesn't look like zero. So does one near 100%.
fn percent(share: F64) -> Text {
  rarer = min(share, 1.0 - share)
  var places = 1
  while rarer > 0.0 and rarer * 10.0.powi(places) < 0.1 and places < max_places { places += 1 }
  "{(share * 100.0).to_fixed(places)}%"
}

fn id_list(title: Str, ids: [Text]) -> Text { titled_list(title, ids.sorted()) }

fn titled_list(title: Str, items: [Text]) -> Text {
  if items.is_empty() { return "" }
  wrap("{title}: {printf.replace_control_chars(items.join(", "))}", indent: "  ")
}

fn wrap(paragraph: Str, indent: Str = "") -> Text {
  var text = "", line = ""
  for word in paragraph.words() {
    if line.is_empty() {
      line = word
    } else if line.size + 1 + word.size <= line_width {
      line += " {word}"
    } else {
      text += "{line}\n"
      line = "{indent}{word}"
    }
  }

  "{text}{line}\n"
}

test "a rate has at least two digits" {
  expect [0.0, 0.1234, 0.01, 0.0012, 0.0000034, 1.0].map(share => percent(share))
    == ["0.0%", "12.3%", "1.0%", "0.12%", "0.00034%", "100.0%"]
}

test "a rate that's nearly 100% doesn't look like everybody" {
  expect [0.9996, 0.99988, 0.985].map(share => percent(share)) == ["99.960%", "99.988%", "98.5%"]
}
