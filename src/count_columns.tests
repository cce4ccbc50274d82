import ./input { BadInput }

fn mistake_in(list: Str) -> Text {
  _ = read_names(list) catch e { return e.message }
  "none"
}

test "names are trimmed, and their order is forgotten" {
  expect read_names(each("boys,old men", " old men\u{a0},\tboys ")) == ["boys", "old men"]
}

test "an empty name is refused" {
  expect mistake_in(each("", " ", ",boys", "boys,", "boys,\u{a0},girls"))
    == "a column's name is empty"
}

test "a name that's given twice is refused, however it's spelled" {
  again = each("NIÑOS", "nin\u{303}os")
  message = "the column \"niños\" is named twice, once as \"{again}\""
  expect mistake_in("niños,girls, {again}") == message
  expect mistake_in("niños,niños") == `the column "niños" is named twice`
}

test "a column and its margin's are found whatever their case" {
  expect find("tract, Niños ,NIÑOS_MOE\n", [each("niños", "NIÑOS")])
    == [CountColumn { count: "niños", margin: "niÑos_moe" }]
}

test "a missing column is refused by its name" {
  expect find("boys,boys_moe,girls_moe\n", ["boys", "Girls"]) fails BadInput {
    message: `the first line has to name a column "Girls"`,
  }
}
