// Writes the two CSV files of a made-up city, for the tests of the whole command.

pub const header = "tract,count,population,count_moe\n"
pub const full_header = "tract,count,population,count_moe,population_moe\n"
pub const side_header = "tract,count,population,count_moe,population_moe,side\n"

// The tracts a and b touch, and c is an island.
pub const three_triangles = """
  tract,x,y
  a,0,0
  a,1,0
  a,0,1
  b,1,0
  b,0,1
  b,1,1
  c,5,5
  c,6,5
  c,5,6
  """

// Each kind of tract, with its cells under `header`.
pub table Kind | cells: Str {
  studied      | "100,1000,10"
  suppressed   | ",1000,10"
  no_people    | "0,0,0"
}

pub data Outline { left: Int, bottom: Int, right: Int, top: Int }

pub fn square_at(x: Int, y: Int) -> Outline {
  Outline { left: x, bottom: y, right: x + 1, top: y + 1 }
}

pub fn corner_rows(id: Str, outline: Outline) -> Text {
  Outline { left, bottom, right, top } = outline
  "{id},{left},{bottom}\n{id},{right},{bottom}\n{id},{right},{top}\n{id},{left},{top}\n"
}

pub data City { tracts: Text, corners: Text = "tract,x,y\n" }

pub fn City.add(edit self, id: Str, cells: Str, outline: Outline) {
  @tracts += "{id},{cells}\n"
  @corners += corner_rows(id, outline)
}

// A tract's id is its column and its row, as in 0405, and `cells_at` gives the rest of its line.
pub fn grid_city(
  first_line: Str,
  width: Int,
  height: Int,
  cells_at: fn(Int, Int) -> Text,
  outline_at: fn(Int, Int) -> Outline = square_at,
) -> City {
  var city = City { tracts: first_line }
  for x in 0..width {
    for y in 0..height {
      city.add("{x.zero_pad(2)}{y.zero_pad(2)}", cells_at(x, y), outline_at(x, y))
    }
  }

  city
}
