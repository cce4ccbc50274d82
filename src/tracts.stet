// Reads the table of tracts, and keeps suppressed values from becoming numbers.
import ./count_columns { CountColumn }
import ./input { BadInput, Row }
import ./margins

// No count, population or margin can be more than everyone on Earth.
const max_people = 10_000_000_000

pub type People = Int where 0 <= it <= max_people

// A margin of error at 90% confidence, as the Census Bureau publishes it.
pub type Margin = F64 where 0.0 <= it <= F64(max_people)

pub data Estimate {
  count: People,
  population: People,
  count_margin: Margin,
  population_margin: Margin,
} where population >= 1, count <= population

pub type Values = known(Estimate) | suppressed | no_people

pub data Tract { id: Text, values: Values }
pub data Table { tracts: List<Tract>, has_population_margins: Bool }

// What the Census Bureau, other agencies and common tools write in place of a value, in lower case.
const suppression_marks: List<Text> = [
  "", "-", ".", "*", "**", "***", "*****", "n", "x", "(x)", "s", "(s)", "d", "(d)",
  "na", "n/a", "#n/a", "nan", "null", "none", "suppressed",
]

// What the Census Bureau's API sends in place of a value.
const suppression_codes: List<F64> = [
  -222222222.0, -333333333.0, -555555555.0, -666666666.0, -888888888.0, -999999999.0,
]

pub fn read_table(text: Str, columns: [CountColumn]) -> Table {
  // Each tract says just what its row does, and no row is dropped.
  claim if succeeds and rows_of(text, columns) returns rows {
    (every tract in result.tracts {
      any row in rows { is_read_from(tract, row, columns) }
    })
      and every row in rows {
        any tract in result.tracts { is_read_from(tract, row, columns) }
      }
  }

  // The tracts come back in the order of their ids, so that the order of the rows can't matter.
  claim if succeeds {
    every at in 1..result.tracts.size { result.tracts[at - 1].id < result.tracts[at].id }
  }

  rows = rows_of(text, columns)
  if rows.is_empty() { fail BadInput { message: "it lists no tracts" } }

  var tracts = List<Tract>(), ids = Set<Text>()
  for row in rows {
    invariant every tract in tracts { ids.has(tract.id) }
    invariant every a in 0..tracts.size {
      every b in 0..a { tracts[a].id != tracts[b].id }
    }

    tract = read_tract(row, columns, ids) catch e { fail e.at_line(row.line) }
    ids.add(tract.id)
    tracts.push(tract)
  }

  tracts.sort_by(tract => tract.id[..])
  Table { tracts, has_population_margins: rows[0].cells.has("population_moe") }
}

pub fn rows_of(text: Str, columns: [CountColumn]) -> List<Row> {
  var required: List<Str> = ["tract"]
  for column in columns { required.push(column.count) }
  required.push("population")
  for column in columns { required.push(column.margin) }
  input.read_rows(text, required, ["population_moe"])
}

pub spec fn is_read_from(tract: Tract, row: Row, columns: [CountColumn]) -> Bool {
  has_population_margin = row.cells.has("population_moe")
  row.cells.get("tract") is some(id) and id == tract.id and match tract.values {
    // Each number that goes into an estimate was written out in its cell. So a blank, a mark or a
    // negative code never becomes zero, or any other number.
    :known(estimate) => is_total(row, columns, estimate.count)
      and spells(row, "population", F64(estimate.population))
      and is_total_margin(row, columns, estimate.count_margin)
      and if has_population_margin {
        spells(row, "population_moe", estimate.population_margin)
      } else {
        estimate.population_margin == 0.0
      }

    :no_people => spells(row, "population", 0.0)

    // A tract is only called suppressed if one of its cells has no number.
    :suppressed => (any column in columns { not is_number(row, column.count) })
      or not is_number(row, "population")
      or (any column in columns { not is_number(row, column.margin) })
      or (has_population_margin and not is_number(row, "population_moe"))
  }
}

spec fn is_total(row: Row, columns: [CountColumn], total: Int) -> Bool {
  (every column in columns { spells(row, column.count, F64(people_in(row, column.count))) })
    and total == columns.sum(column => people_in(row, column.count))
}

spec fn is_total_margin(row: Row, columns: [CountColumn], margin: F64) -> Bool {
  (every column in columns { is_number(row, column.margin) })
    and if columns is [only] { spells(row, only.margin, margin) }
}

// This is negative if the cell has no number, so that no cell spells it.
spec fn people_in(row: Row, column: Str) -> Int {
  cell = row.cells.get(column) else return -1
  number = cell.to_float() else return -1
  number.to_int(0, max_people) else -1
}

spec fn is_number(row: Row, column: Str) -> Bool {
  row.cells.get(column) is some(cell) and cell.to_float() is some(number) and number >= 0.0
}

spec fn spells(row: Row, column: Str, value: F64) -> Bool {
  row.cells.get(column) is some(cell) and cell.to_float() is some(number) and 0.0 <= number == value
}

fn read_tract(row: Row, columns: [CountColumn], earlier_ids: Set<Text>) -> Tract {
  claim if succeeds {
    is_read_from(result, row, columns) and not earlier_ids.has(result.id)
  }

  id = input.tract_id(row.cells["tract"])
  input.refuse_garbled(id, "the tract's id")
  if earlier_ids.has(id) { fail BadInput { message: "tract {id} is listed twice" } }
  Tract { id, values: read_values(row, columns) }
}

fn read_values(row: Row, columns: [CountColumn]) -> Values {
  total = read_total(row, columns)
  population = read_people("population", row.cells["population"])
  count_margin = read_total_margin(row, total.parts)
  population_margin: Margin? = if row.cells.get("population_moe") is some(cell) {
    read_number("population_moe", cell)
  } else {
    0.0
  }

  if population is some(whole) and total.least > whole {
    part = if total.is_complete { "{total.least}" } else { "at least {total.least}" }
    fail BadInput { message: "the count, {part}, is more than the population, {whole}" }
  }

  if population == 0 { return :no_people }
  if not total.is_complete { return :suppressed }
  :known(Estimate {
    count: total.least,
    population: population else return :suppressed,
    count_margin: count_margin else return :suppressed,
    population_margin: population_margin else return :suppressed,
  })
}

// One of the counts that add up to a tract's, which is none if it's suppressed.
data Part { column: read CountColumn, count: People? }

// If a part is suppressed, the sum of the others is only the least that the count could be.
data Total { parts: List<Part>, least: People, is_complete: Bool }

spec fn columns_of(parts: [Part]) -> [CountColumn] { parts.map(part => part.column) }

fn read_total(row: Row, columns: [CountColumn]) -> Total {
  claim if succeeds { columns_of(result.parts) == columns }
  claim if succeeds {
    if result.is_complete {
      is_total(row, columns, result.least)
    } else {
      any column in columns { not is_number(row, column.count) }
    }
  }

  var parts = List<Part>(), sum = 0, is_complete = true
  for column in columns {
    count = read_people(column.count, row.cells[column.count])
    parts.push(Part { column, count })
    match count {
      some(people) => sum += people
      none => is_complete = false
    }
  }

  least = People.of(sum) else fail BadInput { message: "the count is more than any population" }
  Total { parts, least, is_complete }
}

// Returns none if any part's margin is suppressed, though the others are still checked.
fn read_total_margin(row: Row, parts: [Part]) -> Margin? {
  claim if succeeds {
    match result {
      some(margin) => is_total_margin(row, columns_of(parts), margin)
      none => any column in columns_of(parts) { not is_number(row, column.margin) }
    }
  }

  var kept = List<Margin>(), of_zeros = List<Margin>(), is_complete = true
  for at, part in parts {
    invariant is_complete == every done in parts[..at] { is_number(row, done.column.margin) }
    invariant if is_complete { kept.size + of_zeros.size == at }
    invariant if parts is [only] {
      (every margin in kept { spells(row, only.column.margin, margin) })
        and every margin in of_zeros { spells(row, only.column.margin, margin) }
    }

    match read_number(part.column.margin, row.cells[part.column.margin]) {
      some(margin) if part.count == 0 => of_zeros.push(margin)
      some(margin) => kept.push(margin)
      none => is_complete = false
    }
  }

  if not is_complete { return none }

  // Only the widest of the zeros' margins goes in, since many together would hide a rare thing.
  if of_zeros.max_by(margin => margin) is some(widest) { kept.push(widest) }
  combined = margins.of_total(kept)
  Margin.of(combined)
    else fail BadInput { message: "the count's margin, {combined}, is over 10 billion" }
}

// A whole number may be written as 12.0, as it is by tools that store a column with gaps as floats.
fn read_people(column: Str, cell: Str) -> People? {
  number = try read_number(column, cell)
  if number.to_int(0, max_people) is some(people) and F64(people) == number { return people }
  fail BadInput { message: "{column} has to be a whole number, but is \"{cell}\"" }
}

// Returns a number from 0 to `max_people`, or none if the value is suppressed.
fn read_number(column: Str, cell: Str) -> F64? {
  if cell.to_float() is some(number) {
    if 0.0 <= number <= F64(max_people) { return number }
    if suppression_codes.has(number) { return none }
    fail BadInput { message: "{column} has to be from 0 to 10 billion, but is \"{cell}\"" }
  }

  if suppression_marks.has(cell.lower_ascii()) or cell.starts_with("<") { return none }
  fail BadInput {
    message: "{column} has to be a plain number, or blank if it's suppressed, but is \"{cell}\"",
  }
}
