// Works out which columns of the tracts table add up to a tract's count.
import unicode
import ./input

// A column of counts and the column of their margins, by the names that `input` knows them by.
pub data CountColumn { count: Text, margin: Text }

// This is what's read if the user names no columns.
pub const usual: List<CountColumn> = [CountColumn { count: "count", margin: "count_moe" }]

// A mistake in the list that the user typed, whatever the table holds.
pub data BadNames { message: Text }

// Reads a list such as "boys, girls". The names come back sorted, so that the order in which they
// were typed can't matter, even to which mistake in the table is found first.
pub fn read_names(list: Str) -> List<Text> {
  var names = Map<Text, Text>()
  for typed in list.split(',') {
    name = unicode.trim(typed)
    if name.is_empty() { fail BadNames { message: "a column's name is empty" } }
    key = unicode.name_key(name)
    if names.get(key) is some(first) {
      respelled = if name == first { "" } else { ", once as \"{name}\"" }
      fail BadNames { message: "the column \"{first}\" is named twice{respelled}" }
    }

    names[key] = name
  }

  names.values().sorted()
}

// Finds each named column, and its margin's, in the first line of the table.
pub fn find(text: Str, names: [Text]) -> List<CountColumn> {
  names.map(name => CountColumn {
    count: input.find_column(text, name),
    margin: input.find_column(text, "{name}_moe"),
  })
}
