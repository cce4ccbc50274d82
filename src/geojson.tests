import ./geojson_files { collection, feature, geometry, with_geoid }
import ./helpers { ring }

const triangle = "[[0,0],[1,0,99],[0,1.5]]"

// Returns the mistake in a file whose one feature has this shape.
fn mistake_in(shape: Str, id_property: Str = "GEOID") -> Text {
  text = collection([feature(`{"GEOID":1}`, shape)])
  _ = read_features(text, id_property, ["1"]) catch e { return e.message }
  "none"
}

test "every piece and hole is a ring, and a feature with no geometry has no boundary" {
  text = "\u{feff} " + collection([
    feature(with_geoid("01"), geometry("Polygon", "[{triangle}]")),
    feature(`{"GEOID":2}`, geometry("MultiPolygon", "[[{triangle},{triangle}],[{triangle}]]")),
    feature(with_geoid("water"), "null"),
  ])
  expect is_geojson(text) and not is_geojson("tract,x,y")
  found = read_features(text, "GEOID", ["01", "2", "water"])
  expect found.keys() == ["01", "2"]
  expect found["01"].rings == [ring([(0.0, 0.0), (1.0, 0.0), (0.0, 1.5)])]
  expect found["2"].rings.size == 3
}

test "the collection and its features needn't give their types" {
  text = collection([feature(with_geoid("01"), geometry("Polygon", "[{triangle}]"))])
    .replace(`"type":"FeatureCollection",`, "")
    .replace(`"type":"Feature",`, "")
  expect is_geojson(text) and read_features(text, "GEOID", ["01"]).keys() == ["01"]
}

test "a mistake says where it is" {
  expect mistake_in(geometry("Point", "[0,0]"))
    == `"features[0].geometry": has to be a Polygon or a MultiPolygon`
  expect mistake_in(geometry("Polygon", "[[[0,0],[1,null],[0,1]]]"))
    .contains("coordinates[0][1][1]")
  expect mistake_in("null", "TRACTCE").contains("--id-property")
}
