// Reads which district each tract is in. This is kept apart from the table that's studied, so that
// naming districts can't change what's found about tracts.
import unicode
import ./input { BadInput }

// Returns the districts' names by tract id. A tract that's in no district is left out.
pub fn read(text: Str, wanted_column: Str) -> Map<Text, Text> {
  column = input.find_column(text, wanted_column)
  var names = Map<Text, Text>()
  input.each_row(text, ["tract", column], row => {
    name = unicode.trim(input.cell(row, column))
    input.refuse_garbled(name, "the district's name")
    if not name.is_empty() { names[input.cell(row, "tract")] = name }
  })

  if names.is_empty() {
    fail BadInput { message: "the column \"{wanted_column}\" is blank, so it names no districts" }
  }

  refuse_lookalikes(Set.of(names.values()))
  names
}

fn refuse_lookalikes(names: Set<Text>) {
  for _, alike in names.keys().sorted().group_by(name => unicode.name_key(name)) {
    [first, second, ..] = alike else continue
    fail BadInput { message: "the districts \"{first}\" and \"{second}\" differ only in case" }
  }
}
