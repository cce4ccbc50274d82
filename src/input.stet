// What the readers of the input files have in common.
import csv
import unicode

// A mistake in a file, worded for the person who has to mend it.
pub data BadInput { message: Text }

pub fn BadInput.at_line(self, line: Size) -> BadInput {
  BadInput { message: "line {line}: {@message}" }
}

// Some of a row's cells, by the name of their column, without the spaces around them.
pub data Row { line: Size, cells: Map<Text, Text> }

// Returns every row of a CSV file, with its cells in those of these columns that the file has.
pub fn read_rows(text: Str, required: [Str], optional: [Str]) -> List<Row> {
  var rows = List<Row>()
  columns = required + optional
  each_row(text, required, reader => {
    var cells = Map<Text, Text>()
    for column in columns {
      if reader.get(column) is some(written) { cells[column] = written.trim() }
    }

    rows.push(Row { line: reader.line, cells })
  })

  rows
}

// Passes each row of a CSV file to `handle`, and adds the line number to any mistake that it finds.
// Column names are in lower case, however the file spells them.
pub fn each_row(text: Str, columns: [Str], handle: fn(csv.Reader) fails BadInput) {
  {
    var reader = csv.named_reader(text, ',')
    reader.rename_columns(name => column_key(name))
    for column in columns {
      if not reader.names.any(name => name == column) { fail missing_column(column) }
    }

    while reader.next() {
      handle(reader) catch e { fail e.at_line(reader.line) }
    }
  } catch csv.ParseError(e) {
    fail BadInput { message: "{e}" }
  }
}

// Returns the name by which `each_row` knows a column that the user has typed, in any case.
pub fn find_column(text: Str, wanted: Str) -> Text {
  reader = csv.named_reader(text, ',') catch e { fail BadInput { message: "{e}" } }
  match reader.names.filter(name => unicode.name_key(name) == unicode.name_key(wanted)) {
    [] => fail missing_column(wanted)
    [name] => column_key(name)
    else => fail BadInput { message: "the first line names the column \"{wanted}\" twice" }
  }
}

fn column_key(name: Str) -> Text { name.trim().lower_ascii() }

fn missing_column(column: Str) -> BadInput {
  BadInput { message: "the first line has to name a column \"{column}\"" }
}

// Returns a cell in one of the columns that `each_row` was asked for.
pub fn cell(row: csv.Reader, column: Str) -> Str {
  (row.get(column) else panic("each_row has checked the column")).trim()
}

pub fn tract_id(id: Str) -> Str {
  if id.is_empty() { fail BadInput { message: "tract is blank" } }
  id
}
