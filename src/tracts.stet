// Reads the table of tracts, and keeps suppressed values from becoming numbers.
import csv
import ./input { BadInput }

// No count, population or margin can be more than everyone on Earth.
const max_people = 10_000_000_000

pub type People = Int where 0 <= it <= max_people

// A margin of error at 90% confidence, as the Census Bureau publishes it.
pub type Margin = F64 where 0.0 <= it <= 1e10

pub data Estimate {
  count: People,
  population: People,
  count_margin: Margin,
  population_margin: Margin,
} where population >= 1, count <= population

pub type Values = known(Estimate) | suppressed | no_people

pub data Tract { id: Text, values: Values }
pub data Table { tracts: List<Tract>, has_population_margins: Bool }

// The numbers in one row, as they're written.
data Cells { count: Str, population: Str, count_moe: Str, population_moe: Str? }

// What the Census Bureau, other agencies and common tools write in place of a value, in lower case.
const suppression_marks: List<Text> = [
  "", "-", ".", "*", "**", "***", "*****", "n", "x", "(x)", "s", "(s)", "d", "(d)",
  "na", "n/a", "#n/a", "nan", "null", "none", "suppressed",
]

// What the Census Bureau's API sends in place of a value.
const suppression_codes: List<F64> = [
  -222222222.0, -333333333.0, -555555555.0, -666666666.0, -888888888.0, -999999999.0,
]

// The tracts come back in the order of their ids, so that the order of the rows can't matter.
pub fn read_table(text: Str) -> Table {
  var tracts = List<Tract>(), ids = Set<Text>(), has_population_margins = false
  input.each_row(text, ["tract", "count", "population", "count_moe"], row => {
    id = input.tract_id(row)
    if ids.has(id) { fail BadInput { message: "tract {id} is listed twice" } }
    ids.add(id)
    cells = cells_of(row)
    has_population_margins = cells.population_moe is not none
    tracts.push(Tract { id, values: read_values(cells) })
  })

  if tracts.is_empty() { fail BadInput { message: "it lists no tracts" } }
  tracts.sort_by(tract => tract.id[..])
  Table { tracts, has_population_margins }
}

fn cells_of(row: csv.Reader) -> Cells {
  Cells {
    count: input.cell(row, "count"),
    population: input.cell(row, "population"),
    count_moe: input.cell(row, "count_moe"),
    population_moe: row.get("population_moe")?.trim(),
  }
}

spec fn is_number(cell: Str) -> Bool { cell.to_float() is some(number) and number >= 0.0 }

spec fn spells(cell: Str, value: F64) -> Bool {
  cell.to_float() is some(number) and number >= 0.0 and number == value
}

fn read_values(cells: Cells) -> Values {
  // Each number of an estimate was written out in its cell. So a blank, a mark or a negative code
  // never becomes zero, or any other number.
  claim if succeeds and result is :known(estimate) {
    spells(cells.count, F64(estimate.count))
      and spells(cells.population, F64(estimate.population))
      and spells(cells.count_moe, estimate.count_margin)
      and (if cells.population_moe is some(cell) { spells(cell, estimate.population_margin) })
  }

  claim if succeeds and result is :no_people { spells(cells.population, 0.0) }

  // A tract is only called suppressed if one of its cells has no number.
  claim if succeeds and result is :suppressed {
    not is_number(cells.count)
      or not is_number(cells.population)
      or not is_number(cells.count_moe)
      or (cells.population_moe is some(cell) and not is_number(cell))
  }

  count = read_people("count", cells.count)
  population = read_people("population", cells.population)
  count_margin = read_number("count_moe", cells.count_moe)
  population_margin: Margin? = if cells.population_moe is some(cell) {
    read_number("population_moe", cell)
  } else {
    0.0
  }

  if count is some(part) and population is some(whole) and part > whole {
    fail BadInput { message: "the count, {part}, is more than the population, {whole}" }
  }

  if population == 0 { return :no_people }
  :known(Estimate {
    count: count else return :suppressed,
    population: population else return :suppressed,
    count_margin: count_margin else return :suppressed,
    population_margin: population_margin else return :suppressed,
  })
}

// A whole number may be written as 12.0, as it is by tools that store a column with gaps as floats.
fn read_people(column: Str, cell: Str) -> People? {
  number = try read_number(column, cell)
  if number.to_int(0, max_people) is some(people) and F64(people) == number { return people }
  fail BadInput { message: "{column} has to be a whole number, but is \"{cell}\"" }
}

// Returns none if the value is suppressed.
fn read_number(column: Str, cell: Str) -> Margin? {
  if cell.to_float() is some(number) {
    if 0.0 <= number <= 1e10 { return number }
    if suppression_codes.has(number) { return none }
    fail BadInput { message: "{column} has to be from 0 to 10 billion, but is \"{cell}\"" }
  }

  if suppression_marks.has(cell.lower_ascii()) or cell.starts_with("<") { return none }
  fail BadInput {
    message: "{column} has to be a plain number, or blank if it's suppressed, but is \"{cell}\"",
  }
}
