import ./input { BadInput }

test "names are trimmed, and their order is forgotten" {
  expect read_names(each("boys,old men", " old men\u{a0},\tboys ")) == ["boys", "old men"]
}

test "an empty name is refused" {
  expect read_names(each("", " ", ",boys", "boys,", "boys,\u{a0},girls")) fails BadNames {
    message: "a column's name is empty",
  }
}

test "a name that's given twice is refused, however it's spelled" {
  expect read_names("{each("niños", " NIÑOS ", "nin\u{303}os")},girls,niños") fails BadNames {
    message: `the column "niños" is named twice`,
  }
}

test "a column and its margin's are found whatever their case" {
  expect find("tract, Niños ,NIÑOS_MOE\n", [each("niños", "NIÑOS")])
    == [CountColumn { count: "niños", margin: "niÑos_moe" }]
}

test "a missing column is refused by its name" {
  expect find("boys,boys_moe,girls_moe\n", ["boys", "Girls"]) fails BadInput {
    message: `the first line has to name a column "Girls"`,
  }
}
