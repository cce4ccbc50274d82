// Reads boundaries from a GeoJSON FeatureCollection (RFC 7946).
import json
import ./boundaries { Boundary, Coordinate, Corner }
import ./input { BadInput }

// Which tract a feature is a piece of, by its GEOID or, if it has none, by all of its properties.
type Identity = geoid(Text) | properties(Text)

data Piece { id: Text, identity: Identity }

pub fn is_geojson(text: Str) -> Bool { without_mark(text).trim_start().starts_with("\{") }

// Returns the boundaries of `listed_ids` by id, which is each feature's property `id_property`.
// Other features' geometry isn't read. Those with the same id are joined, so they have to be pieces
// of one tract.
pub fn read_features(text: Str, id_property: Str, listed_ids: [Text]) -> Map<Text, Boundary> {
  listed = Set.of(listed_ids)
  var found = Map<Text, Boundary>(), pieces = List<Piece>(), has_features = false, has_ids = false
  {
    document = json.parse(without_mark(text))
    for feature in document.at("features").items() {
      if feature.as_object() is none { fail feature.error("has to be a feature") }

      has_features = true
      properties = feature.at("properties")
      id = read_id(properties, id_property) else continue
      has_ids = true
      if not listed.has(id) { continue }

      pieces.push(Piece { id, identity: identity_of(properties) })
      for polygon in polygons_of(feature.at("geometry")) {
        for ring in polygon.items() {
          boundaries.add_ring(edit found, id, ring.items().map(position => read_corner(position)))
        }
      }
    }
  } catch json.Error(e) {
    fail BadInput { message: "{e}" }
  }

  if has_features and not has_ids {
    fail BadInput {
      message: "a feature has no \"{id_property}\". Use --id-property to say which property is the tract's id",
    }
  }

  refuse_mixed_tracts(pieces, listed_ids)
  found
}

fn refuse_mixed_tracts(pieces: [Piece], listed_ids: [Text]) {
  // It refuses just when a listed id is on pieces of two tracts, wherever they are in the file.
  claim fails == any a in pieces {
    any b in pieces {
      listed_ids.has(a.id) and a.id == b.id and a.identity != b.identity
    }
  }

  by_id = pieces.group_by(piece => piece.id)
  for id in listed_ids {
    if by_id.get(id) is some(same) and same.any(piece => piece.identity != same[0].identity) {
      fail BadInput {
        message: "features with the id {id} aren't pieces of one tract. Use full GEOIDs, or one county's file",
      }
    }
  }
}

fn identity_of(properties: json.Node) -> Identity {
  match read_id(properties, "GEOID") {
    some(geoid) => :geoid(geoid)
    none => :properties(json.normalize(properties.json()))
  }
}

// Some editors begin a file with a byte-order mark, which JSON doesn't allow.
fn without_mark(text: Str) -> Str { text.trim_prefix("\u{feff}") }

// An id that's null or blank counts as none.
fn read_id(properties: json.Node, name: Str) -> Text? {
  match properties.at(name).value() {
    :text(id) | :number(id) if not id.is_blank() => id.trim()
    else => none
  }
}

fn polygons_of(geometry: json.Node) -> List<json.Node> {
  if not geometry.has_value() { return [] }
  match geometry.at("type").text() {
    "Polygon" => [geometry.at("coordinates")]
    "MultiPolygon" => geometry.at("coordinates").items().list()
    else => fail geometry.error("has to be a Polygon or a MultiPolygon")
  }
}

fn read_corner(position: json.Node) -> Corner {
  Corner { x: read_coordinate(position.item(0)), y: read_coordinate(position.item(1)) }
}

fn read_coordinate(number: json.Node) -> Coordinate {
  Coordinate.of(number.float()) else fail number.error("has to be a map coordinate")
}
