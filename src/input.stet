// What the readers of the input files have in common.
import csv
import unicode

// A mistake in a file, worded for the person who has to mend it.
pub data BadInput { message: Text }

pub fn BadInput.at_line(self, line: Size) -> BadInput {
  BadInput { message: "line {line}: {@message}" }
}

// This is the replacement character, which stands for one that couldn't be read.
const lost = "\u{fffd}"

// Older spreadsheets don't save UTF-8, which needn't matter in what isn't studied. A byte that
// can't be read becomes `lost` and its number, so that texts which differed still do.
pub fn decode(bytes: [u8]) -> Text {
  if bytes.utf8() is some(whole) { return whole }

  var text = "", at = 0
  while at < bytes.size {
    if bytes.decode_char(at) is some((char, size)) {
      text.push_char(char)
      at += size
    } else {
      text.add("{lost}[{bytes[at].hex(2)}]")
      at += 1
    }
  }

  text
}

// A name with a lost character can't be printed, and may once have been several different names.
pub fn refuse_garbled(name: Str, what: Str) {
  if name.contains(lost) {
    fail BadInput {
      message: "{what} isn't UTF-8, or has lost a character. Save the table as UTF-8",
    }
  }
}

// Some of a row's cells, by the name of their column, without the spaces around them.
pub data Row { line: Size, cells: Map<Text, Text> }

// Returns every row of a CSV file, with its cells in those of these columns that the file has.
pub fn read_rows(text: Str, required: [Str], optional: [Str]) -> List<Row> {
  var rows = List<Row>()
  columns = required + optional
  each_row(text, required, reader => {
    var cells = Map<Text, Text>()
    for column in columns {
      if reader.get(column) is some(written) { cells[column] = written.trim() }
    }

    rows.push(Row { line: reader.line, cells })
  })

  rows
}

// Passes each row of a CSV file to `handle`, and adds the line number to any mistake that it finds.
// Column names are in lower case, however the file spells them.
pub fn each_row(text: Str, columns: [Str], handle: fn(csv.Reader) fails BadInput) {
  {
    var reader = read_first_line(text)
    reader.rename_columns(name => column_key(name))
    for column in columns {
      if not reader.names.any(name => name == column) { fail missing_column(reader, column) }
    }

    while reader.next() {
      handle(reader) catch e { fail e.at_line(reader.line) }
    }
  } catch csv.ParseError(e) {
    fail BadInput { message: "{e}" }
  }
}

// Returns the name by which `each_row` knows a column that the user has typed, in any case.
pub fn find_column(text: Str, wanted: Str) -> Text {
  reader = read_first_line(text)
  match reader.names.filter(name => unicode.name_key(name) == unicode.name_key(wanted)) {
    [] => fail missing_column(reader, wanted)
    [name] => column_key(name)
    else => fail BadInput { message: "the first line names the column \"{wanted}\" twice" }
  }
}

fn column_key(name: Str) -> Text { name.trim().lower_ascii() }

fn read_first_line(text: Str) -> csv.Reader {
  csv.named_reader(text, ',') catch e { fail mistake_in_first_line(text.cut('\n').0, "{e}") }
}

fn missing_column(reader: csv.Reader, column: Str) -> BadInput {
  mistake_in_first_line(reader.names.join(","), "the first line has to name a column \"{column}\"")
}

fn mistake_in_first_line(line: Str, message: Str) -> BadInput {
  if not line.contains(lost) { return BadInput { message } }
  BadInput { message: "{message}. That line isn't UTF-8, so save the table as UTF-8" }
}

// Returns a cell in one of the columns that `each_row` was asked for.
pub fn cell(row: csv.Reader, column: Str) -> Str {
  (row.get(column) else panic("each_row has checked the column")).trim()
}

pub fn tract_id(id: Str) -> Str {
  if id.is_empty() { fail BadInput { message: "tract is blank" } }
  id
}
