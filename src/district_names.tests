fn mistake_in(text: Str, column: Str) -> Text {
  _ = read(text, column) catch e { return e.message }
  "none"
}

test "only a blank cell means no district" {
  table = "tract,side\n a , N \nb,S\nc,\nd, \u{a0}\ne,none\nf,-\ng,\"old, town\u{a0}\"\nh,N\n"
  expect read(table, "side").map((id, name) => "{id}={name}")
    == ["a=N", "b=S", "e=none", "f=-", "g=old, town", "h=N"]
}

test "the column is found whatever its case" {
  table = "Tract,side, {each("Région", "RÉGION")} \na,east,hill\n"
  expect read(table, each("région", "RÉGION")).values() == ["hill"]
}

test "a column that's read for something else may name districts too" {
  expect read("tract,count\na,1\n", "TRACT").values() == ["a"]
}

test "a column that's missing, repeated or wholly blank is refused" {
  expect mistake_in("tract,side\na,east\n", "Ward") == `the first line has to name a column "Ward"`
  expect mistake_in("tract,Île,île\na,b,c\n", "île")
    == `the first line names the column "île" twice`
  expect mistake_in("tract,side\na,\nb, \n", "side")
    == `the column "side" is blank, so it names no districts`
}

test "names that differ only in case are refused, in either order" {
  (upper, lower) = each(("East", "east"), ("ÉVRY", "évry"))
  (a, b) = each((upper, lower), (lower, upper))
  expect mistake_in("tract,side\n1,{a}\n2,West\n3,{a}\n4,{b}\n", "side")
    == "the districts \"{upper}\" and \"{lower}\" differ only in case"
}
