// Reads boundaries from a GeoJSON FeatureCollection (RFC 7946).
import json
import ./boundaries { Boundary, Coordinate, Corner }
import ./input { BadInput }

pub fn is_geojson(text: Str) -> Bool { without_mark(text).trim_start().starts_with("\{") }

// Returns the boundaries by tract id, which is each feature's property `id_property`. Features that
// have the same id are pieces of one tract.
pub fn read_features(text: Str, id_property: Str) -> Map<Text, Boundary> {
  var found = Map<Text, Boundary>()
  {
    document = json.parse(without_mark(text))
    for feature in document.at("features").items() {
      id = read_id(feature.at("properties"), id_property)
      for polygon in polygons_of(feature.at("geometry")) {
        for ring in polygon.items() {
          boundaries.add_ring(edit found, id, ring.items().map(position => read_corner(position)))
        }
      }
    }
  } catch json.Error(e) {
    fail BadInput { message: "{e}" }
  }

  found
}

// Some editors begin a file with a byte-order mark, which JSON doesn't allow.
fn without_mark(text: Str) -> Str { text.trim_prefix("\u{feff}") }

fn read_id(properties: json.Node, name: Str) -> Text {
  match properties.at(name).value() {
    :text(id) | :number(id) => id.trim()
    else => fail BadInput {
      message: "a feature has no \"{name}\". Use --id-property to say which property is the tract's id",
    }
  }
}

fn polygons_of(geometry: json.Node) -> List<json.Node> {
  if not geometry.has_value() { return [] }
  match geometry.at("type").text() {
    "Polygon" => [geometry.at("coordinates")]
    "MultiPolygon" => geometry.at("coordinates").items().list()
    else => fail geometry.error("has to be a Polygon or a MultiPolygon")
  }
}

fn read_corner(position: json.Node) -> Corner {
  Corner { x: read_coordinate(position.item(0)), y: read_coordinate(position.item(1)) }
}

fn read_coordinate(number: json.Node) -> Coordinate {
  Coordinate.of(number.float()) else fail number.error("has to be a map coordinate")
}
