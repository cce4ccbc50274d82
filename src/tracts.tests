const header = "tract,count,population,count_moe,population_moe\n"

fn values_of(cells: Str) -> Values {
  read_table("{header}a,{cells}\n", count_columns.usual).tracts[0].values
}

fn mistake_in(text: Str, columns: [CountColumn] = count_columns.usual) -> Text {
  _ = read_table(text, columns) catch e { return e.message }
  "none"
}

test "columns are found by name, and tracts are sorted by id" {
  table = read_table(
    "\u{feff}Population, Tract ,name,COUNT_MOE,count\r\n90,02,B,1.5,9\r\n50, 01 ,A,4,5.0\r\n",
    count_columns.usual,
  )
  expect table.tracts.map(tract => tract.id) == ["01", "02"]
  expect table.tracts[0].values
    == :known(Estimate { count: 5, population: 50, count_margin: 4.0, population_margin: 0.0 })
  expect not table.has_population_margins
}

test "a zero that's written is a zero" {
  expect values_of("0,10,0,3")
    == :known(Estimate { count: 0, population: 10, count_margin: 0.0, population_margin: 3.0 })
  expect values_of("0,0,12,12") == :no_people
  expect values_of("-,0,**,12") == :no_people
}

// These are the spellings that NOTES.md lists.
const suppressed_cells: List<Text> = [
  "", " ", "-", ".", "*", "**", "***", "*****", "N", "X", "(X)", "S", "(S)", "D", "(D)", "NA",
  "N/A", "#N/A", "NaN", "null", "none", "suppressed", "<5", "<0", "-222222222", "-333333333",
  "-555555555", "-666666666", "-666666666.0", "-888888888", "-999999999",
]

test "a suppressed value in any column leaves the tract without an estimate" {
  var cells: List<Text> = ["5", "100", "3", "20"]
  cells[each(0..4)] = each(suppressed_cells)
  row = cells.join(",")
  expect [row, row.lower_ascii(), row.upper_ascii()].all(text => values_of(text) == :suppressed)
}

test "a table says whether it has margins for its populations" {
  expect read_table("{header}a,1,2,3,\n", count_columns.usual).has_population_margins
}

test "a cell that's neither a number nor a known mark is a mistake" {
  expect mistake_in("{header}a,1O,100,3,3")
    == `line 2: count has to be a plain number, or blank if it's suppressed, but is "1O"`
  expect mistake_in("{header}a,,100,-3,3")
    == `line 2: count_moe has to be from 0 to 10 billion, but is "-3"`
  expect mistake_in("{header}a,1,1e11,3,3")
    == `line 2: population has to be from 0 to 10 billion, but is "1e11"`
  expect mistake_in("{header}a,1.5,100,3,3")
    == `line 2: count has to be a whole number, but is "1.5"`
  expect mistake_in("{header}a,101,100,3,3")
    == "line 2: the count, 101, is more than the population, 100"
}

test "a table needs its columns, and a different id in each row" {
  expect mistake_in("tract,count,population\na,1,2")
    == `the first line has to name a column "count_moe"`
  expect mistake_in(header) == "it lists no tracts"
  expect mistake_in("{header}a,1,2,3,4\na,1,2,3,4") == "line 3: tract a is listed twice"
  expect mistake_in("{header},1,2,3,4") == "line 2: tract is blank"
  expect mistake_in("{header}a,1,2").contains("line 2")
}

const children_header = "tract,boys,girls,boys_moe,girls_moe,population\n"

const children: List<CountColumn> = [
  CountColumn { count: "boys", margin: "boys_moe" },
  CountColumn { count: "girls", margin: "girls_moe" },
]

fn total_of(cells: Str) -> Values {
  read_table("{children_header}a,{cells}", children).tracts[0].values
}

fn mistake_in_total(cells: Str) -> Text { mistake_in("{children_header}a,{cells}", children) }

test "several columns are added up, and a zero's margin counts too" {
  expect total_of("{each("60,40", "0,100.0")},9,12,100")
    == :known(Estimate { count: 100, population: 100, count_margin: 15.0, population_margin: 0.0 })
}

test "one suppressed part or margin leaves the tract without an estimate" {
  var cells: List<Text> = ["20", "30", "9", "12"]
  cells[each(0..4)] = each(suppressed_cells)
  expect total_of("{cells.join(",")},100") == :suppressed
}

test "a total with a suppressed part is refused only if the others are already too many" {
  expect mistake_in_total("{each("101,-", "-,101")},9,12,100")
    == "line 2: the count, at least 101, is more than the population, 100"
  expect total_of("100,-,9,12,100") == :suppressed
  expect total_of("0,-,12,**,0") == :no_people
}

test "a mistake in a part is refused by its column, even beside a suppressed one" {
  expect mistake_in_total("1.5,2.5,9,12,100")
    == `line 2: boys has to be a whole number, but is "1.5"`
  expect mistake_in_total("{each("5", "")},-3,9,12,100")
    == `line 2: girls has to be from 0 to 10 billion, but is "-3"`
  expect mistake_in_total("5,5,{each("9", "")},-12,100")
    == `line 2: girls_moe has to be from 0 to 10 billion, but is "-12"`
}

test "of several mistakes, a count's comes first, then the population's, then a margin's" {
  expect mistake_in_total("5,?,?,?,?").starts_with("line 2: girls has")
  expect mistake_in_total("1e10,1,?,?,?") == "line 2: the count is more than any population"
  expect mistake_in_total("5,5,?,?,?").starts_with("line 2: population has")
  expect mistake_in_total("5,5,?,?,1").starts_with("line 2: boys_moe has")
}

test "a total and its margin have the limits of a single count" {
  expect mistake_in_total("60,41,9,{each("12", "**")},100")
    == "line 2: the count, 101, is more than the population, 100"
  expect mistake_in_total("1e10,1,9,12,{each("1e10", "")}")
    == "line 2: the count is more than any population"
  expect mistake_in_total("5,5,7.5e9,1e10,100")
    == "line 2: the count's margin, 12500000000, is over 10 billion"
  expect mistake_in_total("4e9,6e9,6e9,8e9,1e10") == "none"
}

// Returns what's read of a tract whose count has these parts, each with its margin.
fn values_of_parts(parts: [(u8, u8)]) -> Values {
  columns = List.filled_by(parts.size, at => CountColumn { count: "c{at}", margin: "m{at}" })
  names = columns.map(column => ",{column.count},{column.margin}").join("")
  cells = parts.map(((count, margin)) => ",{count},{margin}").join("")
  read_table("tract,population{names}\na,1e9{cells}\n", columns).tracts[0].values
}

test "any number of zeros weigh as much as the one with the widest margin" (
  others: List<(u8, u8)>,
  zero_margins: List<u8>,
  one_more: u8,
) {
  zeros = (zero_margins + [one_more]).map(margin => (u8(0), margin))
  widest = zeros.max() else panic("there's at least one")
  expect values_of_parts(zeros + others) == values_of_parts(others + [widest])
}

test "a zero is a zero however it's written, and its margin may still be suppressed" {
  expect total_of("0,{each("0", "0.0", "-0", "00")},15,12,100")
    == :known(Estimate { count: 0, population: 100, count_margin: 15.0, population_margin: 0.0 })
  expect total_of("0,0,{each("15,", "**,15")},100") == :suppressed
}
