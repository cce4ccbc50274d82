// Runs the command on files that aren't UTF-8.
import csv
import server/scenarios { CommandResult, run_command, write_file }
import ../city_files { corner_rows, header, side_header, square_at, three_triangles }
import ../geojson_files { squares_in_a_row }
import ../main { by_side, quick, run_on, side_rows, with_files }
import ./boundaries { by_tract_code, refusal_of, two_even_tracts }

// These are Запад and Центр in Windows-1251, and Peñasco in Windows-1252.
const west_in_1251: List<u8> = [0xc7, 0xe0, 0xef, 0xe0, 0xe4]
const center_in_1251: List<u8> = [0xd6, 0xe5, 0xed, 0xf2, 0xf0]
const town_in_1252: List<u8> = ['P', 'e', 0xf1, 'a', 's', 'c', 'o']

fn run_on_table(table: [u8], command: Str) -> CommandResult {
  run_on(table, three_triangles, command)
}

fn table_of_sides(first: [u8], second: [u8]) -> List<u8> {
  concat([side_header, "a,300,1000,20,0,", first, "\nb,50,1000,20,0,", second, "\n"])
}

fn refusal_of_encoding(line: Int, what: Str) -> CommandResult {
  CommandResult {
    exit_code: 1,
    stderr: "hotspots: tracts: line {line}: {what} isn't UTF-8, or has lost a character. Save the table as UTF-8\n",
  }
}

// Names are drawn from these. No two are alike in case, and none is a space.
table Letter | bytes: List<u8>    | is_sound: Bool {
  plain      | ['n']              | true
  accented   | [0xc3, 0xb1]       | true
  eastern    | [0xe6, 0x9d, 0xb1] | true
  lost       | [0xef, 0xbf, 0xbd] | false
  in_1252    | [0xf1]             | false
  in_1251    | [0xc7]             | false
  cut_off    | [0xe6, 0x9d]       | false
}

type Name = List<Letter> where 1 <= it.size <= 3

fn bytes_of(name: Name) -> List<u8> { name.map(letter => letter.bytes).join([]) }

test "a district's name that isn't UTF-8, or has lost a character, is refused" with scenarios {
  expect run_on_table(table_of_sides(west_in_1251, center_in_1251), by_side)
    == refusal_of_encoding(2, "the district's name")
  expect run_on_table(table_of_sides("harbor", town_in_1252), by_side)
    == refusal_of_encoding(3, "the district's name")
  expect run_on_table(table_of_sides("harbor", "Pe\u{fffd}asco"), by_side)
    == refusal_of_encoding(3, "the district's name")
}

test "a garbled id is refused, even if its tract isn't studied" with scenarios {
  id = each(town_in_1252, copy "Pe\u{fffd}asco".bytes)
  table = concat([header, "a,1,9,2\n", id, each(",1,9,2", ",,9,", ",0,0,0")])
  expect run_on_table(table, quick) == refusal_of_encoding(3, "the tract's id")
}

test "a column that's missing from a first line that isn't UTF-8 gets that advice" with scenarios {
  table = concat([header.trim(), ",", town_in_1252, "\na,1,9,2,3\n"])
  expect run_on_table(table, "{quick} {each("--count", "--districts")} Peñasco") == CommandResult {
    exit_code: 1,
    stderr: "hotspots: tracts: the first line has to name a column \"Peñasco\". That line isn't UTF-8, so save the table as UTF-8\n",
  }

  // A spreadsheet's "Unicode text" is UTF-16.
  text = "{header}a,1,9,2\n".replace("\n", each("\n", "\r\n"))
  var wide: List<u8> = [0xff, 0xfe]
  for byte in text.bytes { wide.put_le16(u16(byte)) }
  result = run_on_table(wide, quick)
  expect result.exit_code == 1 and result.stderr.ends_with("so save the table as UTF-8\n")
}

test "columns that aren't read may be in any encoding" with scenarios {
  names = concat([",", west_in_1251, ",", center_in_1251, "\n"])
  result = run_on_table(concat([header.trim(), names, "a,1,9,2", names, "b,2,9,2", names]), quick)
  expect result.exit_code == 0 and result == run_on_table("{header}a,1,9,2\nb,2,9,2\n", quick)
}

test "each district keeps its own name, or else the table is refused" (first: Name, second: Name)
    with scenarios {
  set_time_limit(120s)
  (a, b) = (bytes_of(first), bytes_of(second))
  result = run_on_table(table_of_sides(a, b), "{side_rows} --shuffles 99")
  if [first, second].find_where(name => name.any(letter => not letter.is_sound)) is some(row) {
    expect result == refusal_of_encoding(row + 2, "the district's name")
    return
  }

  expect csv.rows(result.stdout, ',')[1..].map(cells => copy cells[0].bytes)
    == if a == b { [a] } else { [a, b] }
}

test "features and rings with different names stay apart, in any encoding" (
  first: Name,
  second: Name,
) with scenarios {
  set_time_limit(120s)
  (a, b) = (bytes_of(first), bytes_of(second))
  command = "{by_tract_code} --csv --shuffles 99"
  with_files(two_even_tracts, "", () => {
    features = squares_in_a_row([
      (`"TRACTCE":"000100","COUNTY":"%"`, 0),
      (`"TRACTCE":"000100","COUNTY":"#"`, 5),
      (`"TRACTCE":"000200"`, 1),
    ])
    write_file("corners", features.bytes.replace("%", a).replace("#", b))
    expect (run_command(command) == refusal_of("000100")) == (a != b)

    // The second tract lies between the first's two rings, so it only touches if they're joined.
    rings = corner_rows("%,000100", square_at(0, 0)) + corner_rows("#,000100", square_at(0, 4))
    corners = "ring,tract,x,y\n{rings}{corner_rows(",000200", square_at(0, 2))}"
    write_file("corners", corners.bytes.replace("%", a).replace("#", b))
    expect run_command(command).stdout.contains("no_neighbors") == (a != b)
  })
}
