// Reads boundaries from a GeoJSON FeatureCollection (RFC 7946).
import json
import ./boundaries { Boundary, Coordinate, Corner }
import ./input { BadInput }

// Which tract a feature is a piece of, by its GEOID or, if it has none, by all of its properties.
type Identity = geoid(Text) | properties(Text)

data Piece { id: Text, identity: Identity }

pub fn is_geojson(text: Str) -> Bool { without_mark(text).trim_start().starts_with("\{") }

// Returns the boundaries by tract id, which is each feature's property `id_property`. Features that
// have the same id are joined, so if it's one of `listed_ids`, they have to be pieces of one tract.
pub fn read_features(text: Str, id_property: Str, listed_ids: [Text]) -> Map<Text, Boundary> {
  var found = Map<Text, Boundary>(), pieces = List<Piece>()
  {
    document = json.parse(without_mark(text))
    for feature in document.at("features").items() {
      properties = feature.at("properties")
      id = read_id(properties, id_property)
      pieces.push(Piece { id, identity: identity_of(properties) })
      for polygon in polygons_of(feature.at("geometry")) {
        for ring in polygon.items() {
          boundaries.add_ring(edit found, id, ring.items().map(position => read_corner(position)))
        }
      }
    }
  } catch json.Error(e) {
    fail BadInput { message: "{e}" }
  }

  refuse_mixed_tracts(pieces, listed_ids)
  found
}

fn refuse_mixed_tracts(pieces: [Piece], listed_ids: [Text]) {
  // It refuses just when a listed id is on pieces of two tracts, wherever they are in the file.
  claim fails == any a in pieces {
    any b in pieces {
      listed_ids.has(a.id) and a.id == b.id and a.identity != b.identity
    }
  }

  by_id = pieces.group_by(piece => piece.id)
  for id in listed_ids {
    if by_id.get(id) is some(same) and same.any(piece => piece.identity != same[0].identity) {
      fail BadInput {
        message: "features with the id {id} aren't pieces of one tract. Use full GEOIDs, or one county's file",
      }
    }
  }
}

// A GEOID is read as an id is. One that's null or blank doesn't tell two tracts apart.
fn identity_of(properties: json.Node) -> Identity {
  match properties.at("GEOID").value() {
    :text(geoid) | :number(geoid) if not geoid.is_blank() => :geoid(geoid.trim())
    else => :properties(json.normalize(properties.json()))
  }
}

// Some editors begin a file with a byte-order mark, which JSON doesn't allow.
fn without_mark(text: Str) -> Str { text.trim_prefix("\u{feff}") }

fn read_id(properties: json.Node, name: Str) -> Text {
  match properties.at(name).value() {
    :text(id) | :number(id) => id.trim()
    else => fail BadInput {
      message: "a feature has no \"{name}\". Use --id-property to say which property is the tract's id",
    }
  }
}

fn polygons_of(geometry: json.Node) -> List<json.Node> {
  if not geometry.has_value() { return [] }
  match geometry.at("type").text() {
    "Polygon" => [geometry.at("coordinates")]
    "MultiPolygon" => geometry.at("coordinates").items().list()
    else => fail geometry.error("has to be a Polygon or a MultiPolygon")
  }
}

fn read_corner(position: json.Node) -> Corner {
  Corner { x: read_coordinate(position.item(0)), y: read_coordinate(position.item(1)) }
}

fn read_coordinate(number: json.Node) -> Coordinate {
  Coordinate.of(number.float()) else fail number.error("has to be a map coordinate")
}
