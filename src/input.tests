table Cell | written: Str | read: Str {
  blank    | ""           | ""
  spaces   | "  "         | ""
  quoted   | `""`         | ""
  mark     | " ** "       | "**"
  zero     | "0"          | "0"
  comma    | `"1,234"`    | "1,234"
}

test "each cell is read as it's written, under its own column" (written: List<[Cell; 3]>) {
  text = "b,Other, A \n"
    + written.map(cells => cells.map(cell => cell.written).join(",") + "\n").join("")
  rows = read_rows(text, ["a"], ["b", "absent"])
  expect rows.size == written.size
  for at, cells in written {
    expect rows[at].line == at + 2
    expect rows[at].cells == Map<Text, Text>.of_pairs([("a", cells[2].read), ("b", cells[0].read)])
  }
}

test "a row that's too short or too long isn't padded or cut" {
  expect read_rows("a,b\n{each("1", "1,2,3")}\n", ["a"], ["b"]) fails BadInput { .. }
}

test "only the bytes that aren't UTF-8 are replaced" {
  expect decode(concat(["año ", [0xf1], "東", [0xe6, 0x9d]]))
    == "año \u{fffd}[f1]東\u{fffd}[e6]\u{fffd}[9d]"
}
