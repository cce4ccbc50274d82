// Runs the command on boundaries that have gaps, share an id, are bad or aren't in the table.
import csv
import random
import server/scenarios { CommandResult }
import ../city_files { Kind, Outline, corner_rows, full_header, grid_city, header, square_at }
import ../geojson_files {
  collection, feature, geometry, square_polygon, squares_in_a_row, with_geoid,
}
import ../main { method_note, quick, run_on, run_on_city }

// Each square is 9 wide, and 1 from the next.
fn square_with_gaps(x: Int, y: Int) -> Outline {
  Outline { left: 10 * x, bottom: 10 * y, right: 10 * x + 9, top: 10 * y + 9 }
}

pub const by_tract_code = "tracts corners --id-property TRACTCE"
pub const two_even_tracts = "{header}000100,480,4000,200\n000200,480,4000,200\n"

pub fn refusal_of(id: Str) -> CommandResult {
  CommandResult {
    exit_code: 1,
    stderr: "hotspots: corners: features with the id {id} aren't pieces of one tract. Use full GEOIDs, or one county's file\n",
  }
}

// The ways that a feature may give its GEOID, and the GEOID that each one means.
table Geoid | written: Str      | meant: Int? {
  missing   | ""                | none
  null      | `"GEOID":null,`   | none
  blank     | `"GEOID":" ",`    | none
  first     | `"GEOID":"1701",` | 1701
  as_number | `"GEOID":1701,`   | 1701
  second    | `"GEOID":"1703",` | 1703
}

// The ways that it may give its other properties. Those with the same number agree.
table Others | written: Str                   | meant: Int {
  plain      | `"COUNTY":1,"NAME":"A"`        | 1
  respelled  | `"NAME":"\u0041","COUNTY":1.0` | 1
  elsewhere  | `"COUNTY":3,"NAME":"A"`        | 2
  fewer      | `"COUNTY":1`                   | 3
}

data Piece { geoid: Geoid, others: Others, has_shape: Bool }
type MorePieces = List<Piece> where it.size <= 3

const three_even = grid_city(header, 3, 1, (x, _) => "{[100, 110, 90][x]},1000,40")

const three_even_rows = """
  tract,label,area,rate,steadied_rate,neighbors,moran_i,p_value,survival
  0000,not_significant,,0.1,0.1,1,,1,
  0100,not_significant,,0.11,0.1,2,,1,
  0200,not_significant,,0.09,0.1,1,,1,

  """

fn three_features() -> List<Text> {
  List.filled_by(3, x => feature(with_geoid("0{x}00"), square_polygon(x, 0)))
}

// The properties of features that aren't among `three_even`, and whether they have an id.
table Unlisted | properties: Str            | has_id: Bool {
  other        | `{"GEOID":"z"}`            | true
  other_county | `{"GEOID":"z","COUNTY":3}` | true
  number       | `{"GEOID":100}`            | true
  null_id      | `{"GEOID":null}`           | false
  blank_id     | `{"GEOID":" "}`            | false
  list_id      | `{"GEOID":["0000"]}`       | false
  no_id        | `{"NAME":"0000"}`          | false
  nothing      | "null"                     | false
}

// Shapes as GeoJSON's geometries and as rows of corners, and whether a tract may have them.
table Shape   | geometry: Str                           | corners: List<Text>                    | is_sound: Bool {
  overlapping | `{"type":"Polygon","coordinates":[[[0,0],[3,0],[0,1]]]}` | ["0,0", "3,0", "0,1"] | true
  point       | `{"type":"Point","coordinates":[1,1]}`  | ["1,1"]                                | false
  short       | `{"type":"MultiPolygon","coordinates":[[[[0,0],[1,1]]]]}` | ["0,0", "1,1"]       | false
  empty       | `{"type":"Polygon","coordinates":[[]]}` | [","]                                  | false
  too_far     | `{"type":"Polygon","coordinates":[[[0,0],[1e999,0],[0,1]]]}` | ["0,0", "1e999,0", "0,1"] | false
  in_words    | `{"type":"Polygon","coordinates":"unknown"}` | ["0,0", "east,0", "0,1"]          | false
  no_type     | "7"                                     | ["0,0", "1,0", "0,"]                   | false
}

type Extras = List<(Unlisted, Shape, u8)> where it.size <= 5

test "--snap is advised if no two tracts touch" with scenarios {
  city = grid_city(full_header, 1, 3, (_, _) => "100,1000,0,0", square_with_gaps)
  expect run_on_city(city, "tracts corners") == CommandResult {
    stdout: """
      Nothing could be tested, because no two tracts with estimates touch. If there
      are gaps between the boundaries, try a larger --snap.

      Not tested, no neighbors: 0000, 0001, 0002

      """,
  }
}

test "an area is found across gaps that --snap closes" with scenarios {
  city = grid_city(
    full_header,
    8,
    8,
    (x, y) => "{if x < 3 and y >= 5 { 400 } else { 100 }},1000,0,0",
    square_with_gaps,
  )
  command = "tracts corners --snap 1.5 --fdr 0.1 --seed 7 --redraws 20"
  expect run_on_city(city, command) == CommandResult {
    stdout: """
      Found 1 hot area and 0 cold areas.
      Tested 64 tracts. The overall rate is 14.2%.

      Area   Centered   Tracts  Population   Rate  Margin  Survives
      hot 1  northwest       6       6,000  40.0%   ±0.0%  20 of 20

      hot 1: 0006, 0007, 0105, 0106, 0107, 0206

      {method_note(64, has_area: true, has_population_moe: true, seed: 7, percent: 10)}

      """,
  }
}

test "a tract's rings aren't joined, but each has its neighbors" with scenarios {
  table = "{header}a,100,1000,40\nb,110,1000,40\nc,90,1000,40\nd,(X),1000,40\n"
  rings = [("a,1", 0, 0), ("a,2", 0, 4), ("b,1", 0, 2), ("c,1", 1, 4)]
  rows = rings.map(((id_and_ring, x, y)) => corner_rows(id_and_ring, square_at(x, y)))
  result = run_on(table, "tract,ring,x,y\n{rows.join("")}", "tracts corners --csv --shuffles 78")
  expect result.exit_code == 0 and result.stderr.ends_with("--shuffles 79 or more\n")
  expect result.stdout == """
    tract,label,area,rate,steadied_rate,neighbors,moran_i,p_value,survival
    a,not_significant,,0.1,0.1,1,,1,
    b,no_neighbors,,0.11,0.1,0,,,
    c,not_significant,,0.09,0.1,1,,1,
    d,suppressed,,,,,,,

    """
}

test "an id that has lost its leading zeros is refused, with that advice" with scenarios {
  corners =
    "tract,x,y\n" + corner_rows("000100", square_at(0, 0)) + corner_rows("000200", square_at(1, 0))
  expect run_on("{header}100,10,100,5\n200,12,100,5\n", corners, "tracts corners")
    == CommandResult {
      exit_code: 1,
      stderr: "hotspots: tract 100 has no boundary. Ids have to match exactly, with any leading zeros\n",
    }
}

test "boundaries may be GeoJSON" with scenarios {
  features = [("a", "[0,0]"), ("b", "[1,1]")].map(((id, corner)) => {
    feature(`{"ID":"` + id + `"}`, geometry("Polygon", "[[[1,0],[0,1],{corner}]]"))
  })

  result =
    run_on("{header}a,10,100,2\nb,30,100,2\n", collection(features), "{quick} --id-property ID")
  expect result.stdout.contains("Tested 2 tracts")
}

test "an id that two counties use is refused" with scenarios {
  state = squares_in_a_row([
    (`"COUNTYFP":"001","TRACTCE":"000100","GEOID":"17001000100"`, 0),
    (`"COUNTYFP":"001","TRACTCE":"000200","GEOID":"17001000200"`, 1),
    (`"COUNTYFP":"001","TRACTCE":"000300","GEOID":"17001000300"`, 5),
    (`"COUNTYFP":"003","TRACTCE":"000100","GEOID":"17003000100"`, 20),
    (`"COUNTYFP":"003","TRACTCE":"000900","GEOID":"17003000900"`, 21),
  ])
  result = run_on("{two_even_tracts}000300,480,4000,200\n", state, by_tract_code)
  expect result == refusal_of("000100")
}

test "a shared id is refused with no GEOID too, and even if its tract is suppressed"
    with scenarios {
  state = squares_in_a_row([
    (`"COUNTYFP":"003","TRACTCE":"000300"`, 20),
    (`"COUNTYFP":"001","TRACTCE":"000100"`, 0),
    (`"COUNTYFP":"001","TRACTCE":"000200"`, 1),
    (`"COUNTYFP":"001","TRACTCE":"000300"`, 2),
  ])
  expect run_on("{two_even_tracts}000300,,4000,\n", state, by_tract_code) == refusal_of("000300")
}

test "pieces of one tract are joined, and an id that isn't listed may repeat" with scenarios {
  same_geoid = squares_in_a_row([
    (`"COUNTYFP":"001","TRACTCE":"000100","GEOID":"17001000100","piece":1`, 0),
    (`"COUNTYFP":"001","TRACTCE":"000200","GEOID":"17001000200","piece":1`, 1),
    (`"COUNTYFP":"001","TRACTCE":"000300","GEOID":"17001000300","piece":1`, 5),
    (`"COUNTYFP":"001","TRACTCE":"000300","GEOID":"17001000300","piece":2`, 2),
    (`"COUNTYFP":"003","TRACTCE":"000900","GEOID":"17003000900","piece":1`, 20),
    (`"COUNTYFP":"005","TRACTCE":"000900","GEOID":"17005000900","piece":1`, 30),
  ])
  same_properties = squares_in_a_row([
    (`"COUNTYFP":"001","TRACTCE":"000300"`, 2),
    (`"COUNTYFP":"001","TRACTCE":"000100"`, 0),
    (`"COUNTYFP":"001","TRACTCE":"000200"`, 1),
    (`"TRACTCE":"000300","COUNTYFP":"001"`, 5),
  ])
  result = run_on(
    "{two_even_tracts}000300,480,4000,200\n",
    each(same_geoid, same_properties),
    by_tract_code,
  )
  expect result == CommandResult {
    stdout: """
      No hot or cold areas: the rates differ no more, on the whole, than small
      populations and margins of error would explain.
      Tested 3 tracts. The overall rate is 12.0%.

      {method_note(3, has_area: false)}

      """,
  }
}

test "features are studied as one tract just when they're its pieces, in any order" (
  geoid: Geoid,
  others: Others,
  more: MorePieces,
  seed: u8,
) with scenarios {
  set_time_limit(120s)
  pieces = [Piece { geoid, others, has_shape: true }] + more
  is_one_tract = pieces.all(piece => geoid.meant is not none and piece.geoid.meant == geoid.meant)
    or pieces.all(piece => piece.geoid == geoid and piece.others.meant == others.meant)

  // Only the second piece touches 000200, and only the first touches 000100.
  var features: List<(Text, Int?)> = [(`"TRACTCE":"000100"`, -1), (`"TRACTCE":"000200"`, 11)]
  for at, piece in pieces {
    properties = `"TRACTCE":"000300",` + piece.geoid.written + piece.others.written
    features.push((properties, if piece.has_shape { 10 * at } else { none }))
  }

  var rng = random.new(seed)
  rng.shuffle(edit features)
  row = each("", "000300,480,4000,200", "000300,,4000,", "000300,0,0,0")
  result = run_on("{two_even_tracts}{row}", squares_in_a_row(features), "{by_tract_code} --csv")
  if row != "" and not is_one_tract {
    expect result == refusal_of("000300")
    return
  }

  expect result.exit_code == 0
  is_studied = row.contains("480")
  has_second = pieces.size > 1 and pieces[1].has_shape
  expect csv.rows(result.stdout, ',')[1..3].map(cells => cells[5] == "1")
    == [is_studied, is_studied and has_second]
}

test "boundaries that the table doesn't list are ignored, whatever their shape" with scenarios {
  features = collection(
    three_features() + [
      feature(with_geoid("hall"), geometry("Point", "[1,1]")),
      feature(with_geoid("lake"), geometry("Polygon", "[[]]")),
      feature(with_geoid("parks"), `{"type":"GeometryCollection","geometries":[]}`),
      feature(`{"GEOID":null}`, square_polygon(0, 1)),
    ]
  )
  corners = "{three_even.corners}pier,3,0\npier,4,0\nlake,,\n"
  result = run_on(three_even.tracts, each(features, corners), "tracts corners --csv")
  expect result == CommandResult { stdout: three_even_rows }
}

test "a boundary that the table doesn't list never changes the answer" (extras: Extras)
    with scenarios {
  set_time_limit(120s)
  var features = three_features(), rows: List<Text> = three_even.corners.lines().map(line => line)
  for (unlisted, shape, position) in extras {
    features.insert(position % 4, feature(unlisted.properties, shape.geometry))
    for corner in shape.corners { rows.insert(1 + position % 13, "{unlisted.name},{corner}") }
  }

  result =
    run_on(three_even.tracts, each(collection(features), rows.join("\n")), "tracts corners --csv")
  expect result == CommandResult { stdout: three_even_rows }
}

test "a bad boundary is refused once the table lists it, even with no estimate" with scenarios {
  (shape, kind) = (each(Shape.all), each(Kind.all))
  features = collection(three_features() + [feature(with_geoid("z"), shape.geometry)])
  corners = three_even.corners + shape.corners.map(corner => "z,{corner}\n").join("")
  result =
    run_on("{three_even.tracts}z,{kind.cells}\n", each(features, corners), "tracts corners --csv")
  expect result.exit_code == if shape.is_sound { 0 } else { 1 }
}

test "--id-property is advised just when no feature has an id" with scenarios {
  drawn = [each(Unlisted.all), Unlisted.no_id]
  features = drawn.map(unlisted => feature(unlisted.properties, Shape.point.geometry))
  result = run_on(three_even.tracts, collection(features), "tracts corners")
  expect result.exit_code == 1
  expect result.stderr.contains(if drawn[0].has_id { "has no boundary" } else { "--id-property" })
}

test "a blank tract, or a file that isn't well-formed, is still refused" with scenarios {
  corners = three_even.corners + each(" ,1,1", "z,1", `z,"1,1`)
  features = collection(three_features() + [each("7", feature(with_geoid("z"), "[1,"))])
  expect run_on(three_even.tracts, each(corners, features), "tracts corners").exit_code == 1
}
