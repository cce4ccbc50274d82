import ./helpers { ring }

const triangle = "[[0,0],[1,0,99],[0,1.5]]"

fn feature(id: Str, geometry: Str) -> Text {
  `{"properties":{"GEOID":` + id + `},"geometry":` + geometry + "}"
}

fn shape(kind: Str, coordinates: Str) -> Text {
  `{"type":"` + kind + `","coordinates":` + coordinates + "}"
}

fn collection(features: [Text]) -> Text {
  "\u{feff} " + `{"features":[` + features.join(",") + "]}"
}

fn mistake_in(text: Str, id_property: Str = "GEOID") -> Text {
  _ = read_features(text, id_property, ["1"]) catch e { return e.message }
  "none"
}

test "every piece and hole is a ring, and a feature with no geometry has no boundary" {
  text = collection([
    feature(`"01"`, shape("Polygon", "[{triangle}]")),
    feature("2", shape("MultiPolygon", "[[{triangle},{triangle}],[{triangle}]]")),
    feature(`"water"`, "null"),
  ])
  expect is_geojson(text) and not is_geojson("tract,x,y")
  found = read_features(text, "GEOID", ["01", "2", "water"])
  expect found.keys() == ["01", "2"]
  expect found["01"].rings == [ring([(0.0, 0.0), (1.0, 0.0), (0.0, 1.5)])]
  expect found["2"].rings.size == 3
}

test "a mistake says where it is" {
  expect mistake_in(collection([feature("1", shape("Point", "[0,0]"))]))
    == `"features[0].geometry": has to be a Polygon or a MultiPolygon`
  expect mistake_in(collection([feature("1", shape("Polygon", "[[[0,0],[1,null],[0,1]]]"))]))
    .contains("coordinates[0][1][1]")
  expect mistake_in(collection([feature("1", "null")]), "TRACTCE").contains("--id-property")
}
