// The outlines of the tracts, and how they're read from a list of corners.
import csv
import ./input { BadInput }

// A coordinate may be in degrees, meters or feet. The range is far beyond any of them, and keeps
// squared distances finite.
pub type Coordinate = F64 where -1e12 <= it <= 1e12

pub data Corner { x: Coordinate, y: Coordinate }

// Each ring lists the corners around one piece or one hole, in order. The last joins the first.
pub data Boundary { rings: List<List<Corner>> }

// Reads CSV with a row for each corner, and returns the boundaries of `listed_ids` by id. Other
// tracts' coordinates aren't read.
pub fn read_corners(text: Str, listed_ids: [Text]) -> Map<Text, Boundary> {
  listed = Set.of(listed_ids)
  var rings = Map<(Text, Text), List<Corner>>()
  input.each_row(text, ["tract", "x", "y"], row => {
    id = input.tract_id(input.cell(row, "tract"))
    if not listed.has(id) { return }

    ring_name = row.get("ring")?.trim() else ""
    corner = Corner { x: read_coordinate(row, "x"), y: read_coordinate(row, "y") }
    rings.get_or_insert((id, ring_name), []).push(corner)
  })

  var boundaries = Map<Text, Boundary>()
  for (id, _), ring in rings { add_ring(edit boundaries, id, ring) }
  boundaries
}

pub fn add_ring(edit boundaries: Map<Text, Boundary>, id: Str, take ring: List<Corner>) {
  if ring.size < 3 {
    fail BadInput { message: "tract {id} has a boundary with fewer than 3 corners" }
  }

  boundaries.get_or_insert(id, Boundary { rings: [] }).rings.push(ring)
}

fn read_coordinate(row: csv.Reader, column: Str) -> Coordinate {
  cell = input.cell(row, column)
  if cell.to_float() is some(number) and Coordinate.of(number) is some(coordinate) {
    return coordinate
  }

  fail BadInput { message: "{column} has to be a map coordinate, but is \"{cell}\"" }
}
