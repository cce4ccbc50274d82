// Checks where the report says that an area is centered.
import server/scenarios { CommandResult }
import ../city_files { Kind, Outline, full_header, grid_city, header, square_at }
import ../main { method_note, run_on_city }

// A square tract beside the city of `hot_place`, or away from it.
data OtherTract { kind: Kind, x: Int, y: Int }

// Returns where the report puts the one hot area of a city that's 18 tracts wide and 6 tall. That
// area is in the three columns from `hot_from`, and column x begins at `left_of(x)`.
fn hot_place(
  hot_from: Int,
  is_suppressed: fn(Int) -> Bool,
  left_of: fn(Int) -> Int,
  others: [OtherTract] = [],
) -> Text {
  var city = grid_city(
    header,
    18,
    6,
    (x, y) => {
      count = if hot_from <= x < hot_from + 3 and 1 <= y < 5 { 500 + y } else { 100 }
      if is_suppressed(x) { Kind.suppressed.cells } else { "{count},1000,10" }
    },
    (x, y) => Outline { ..square_at(x, y), left: left_of(x), right: left_of(x + 1) },
  )
  for at, other in others {
    city.add("other {at}", other.kind.cells, square_at(other.x, other.y))
  }

  printed = run_on_city(city, "tracts corners --shuffles 9999 --redraws 1").stdout
  row = printed.lines().first_where(line => line.starts_with("hot 1 ")) else panic("{printed}")
  row.words().list()[2]
}

type Longitude = Int where -180 <= it < 180
type Columns = Int where 0 <= it <= 6

// The city has 108 tracts, so with 12 more it's just nine in ten.
type Islands = List<(Kind, i16, i16)> where it.size <= 12

// Returns a row of tracts that starts at `left`, and runs east at the height of the city's middle.
fn row_of(count: Int, kind: Kind, left: Int) -> List<OtherTract> {
  List.filled_by(count, at => OtherTract { kind, x: left + at, y: 3 })
}

fn eastern_place(others: [OtherTract]) -> Text { hot_place(14, _ => false, x => x, others) }

test "an area in the east is still there when the west is suppressed" with scenarios {
  expect hot_place(12, x => x < 12, x => x) == "east"
}

test "an area in the east is still there when the map crosses the 180th meridian" with scenarios {
  expect hot_place(14, _ => false, x => if x < 5 { 175 + x } else { x - 185 }) == "east"
}

test "a map that's cut in two at 180 and -180 has its east beyond the cut" with scenarios {
  set_time_limit(120s)
  city = grid_city(
    full_header,
    9,
    7,
    (x, y) => "{if x >= 6 and 2 <= y < 5 { 400 } else { 100 }},1000,0,0",
    (x, y) => square_at(if x < 4 { 176 + x } else { x - 184 }, 50 + y),
  )
  expect run_on_city(city, "tracts corners") == CommandResult {
    stdout: """
      Found 1 hot area and 0 cold areas.
      Tested 63 tracts. The overall rate is 14.3%.

      Area   Centered  Tracts  Population   Rate  Margin    Survives
      hot 1  east           5       5,000  40.0%   ±0.0%  200 of 200

      hot 1: 0603, 0702, 0703, 0704, 0803

      {method_note(63, has_area: true, has_population_moe: true)}

      """,
  }
}

test "an area's place doesn't depend on what's suppressed, or on where the city is" (
  suppressed_in_west: Columns,
  suppressed_in_east: Columns,
  longitude: Longitude,
) with scenarios {
  set_time_limit(120s)
  (hot_from, place) = each((1, "west"), (7, "middle"), (14, "east"))
  expect place == hot_place(
    hot_from,
    x => (x < suppressed_in_west or x >= 18 - suppressed_in_east)
      and not (hot_from <= x < hot_from + 3),
    x => (longitude + x + 180) % 360 - 180,
  )
}

test "an area's place doesn't depend on a few islands, wherever they are" (islands: Islands)
    with scenarios {
  set_time_limit(120s)
  (hot_from, place) = each((1, "west"), (14, "east"))

  // Each is moved at least a row clear of the city.
  others = islands.map(((kind, x, y)) => {
    OtherTract { kind, x, y: if y < 0 { Int(y) - 1 } else { Int(y) + 7 } }
  })

  expect hot_place(hot_from, _ => false, x => x, others) == place
}

test "the city alone is the map just when it has nine in ten of the tracts" with scenarios {
  kind = each(Kind.studied, Kind.suppressed)
  expect eastern_place(row_of(12, kind, 90) + row_of(20, :no_people, 200)) == "east"
  expect eastern_place(row_of(13, kind, 90) + row_of(20, :no_people, -20)) == "west"
}

test "a suppressed tract joins others to the city, and one with no people doesn't" with scenarios {
  expect eastern_place(row_of(1, :suppressed, 18) + row_of(10, :studied, 19)) == "middle"
  expect eastern_place(row_of(1, :no_people, 18) + row_of(10, :studied, 19)) == "east"
}

test "an island far to the northwest doesn't make that corner the southeast" with scenarios {
  set_time_limit(120s)
  var city = grid_city(
    header,
    9,
    8,
    (x, y) => "{if y - x >= 4 { 400 } else { 100 + (3 * x + 5 * y) % 7 }},1000,0",
  )
  for at in 0..8 { city.add("990{at}", ",1000,", square_at(at - 40, 40)) }
  expect run_on_city(city, "tracts corners") == CommandResult {
    stdout: """
      Found 1 hot area and 0 cold areas.
      Tested 72 tracts. The overall rate is 14.4%.

      Area   Centered   Tracts  Population   Rate  Margin    Survives
      hot 1  northwest       8       8,000  40.0%   ±0.0%  200 of 200

      hot 1: 0005, 0006, 0007, 0105, 0106, 0107, 0206, 0207

      Not tested, suppressed: 9900, 9901, 9902, 9903, 9904, 9905, 9906, 9907

      {method_note(72, has_area: true)}

      """,
  }
}
