// Writes GeoJSON, for the tests of its reader and of the whole command.

pub fn collection(features: [Text]) -> Text {
  `{"type":"FeatureCollection","features":[` + features.join(",") + "]}"
}

pub fn feature(properties: Str, shape: Str) -> Text {
  `{"type":"Feature","properties":` + properties + `,"geometry":` + shape + "}"
}

// Returns the properties of a feature that has nothing but this id.
pub fn with_geoid(id: Str) -> Text { `{"GEOID":"` + id + `"}` }

pub fn geometry(kind: Str, coordinates: Str) -> Text {
  `{"type":"` + kind + `","coordinates":` + coordinates + "}"
}

pub fn square_polygon(x: Int, y: Int) -> Text {
  geometry("Polygon", "[[[{x},{y}],[{x + 1},{y}],[{x + 1},{y + 1}],[{x},{y + 1}],[{x},{y}]]]")
}

// Each feature has its properties, without their braces, and the left edge of its square, if any.
pub fn squares_in_a_row(features: [(Text, Int?)]) -> Text {
  collection(features.map(((properties, left)) => {
    feature(`{` + properties + "}", left.map(x => square_polygon(x, 0)) else "null")
  }))
}
