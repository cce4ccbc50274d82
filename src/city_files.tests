// Writes the two CSV files of a made-up city, for the tests of the whole command.
import random

pub const header = "tract,count,population,count_moe\n"
pub const full_header = "tract,count,population,count_moe,population_moe\n"
pub const side_header = "tract,count,population,count_moe,population_moe,side\n"

// The tracts a and b touch, and c is an island.
pub const three_triangles = """
  tract,x,y
  a,0,0
  a,1,0
  a,0,1
  b,1,0
  b,0,1
  b,1,1
  c,5,5
  c,6,5
  c,5,6
  """

// Each kind of tract, with its cells under `header`.
pub table Kind | cells: Str {
  studied      | "100,1000,10"
  suppressed   | ",1000,10"
  no_people    | "0,0,0"
}

pub data Outline { left: Int, bottom: Int, right: Int, top: Int }

pub fn square_at(x: Int, y: Int) -> Outline {
  Outline { left: x, bottom: y, right: x + 1, top: y + 1 }
}

pub fn corner_rows(id: Str, outline: Outline) -> Text {
  Outline { left, bottom, right, top } = outline
  "{id},{left},{bottom}\n{id},{right},{bottom}\n{id},{right},{top}\n{id},{left},{top}\n"
}

pub data City { tracts: Text, corners: Text = "tract,x,y\n" }

pub fn City.add(edit self, id: Str, cells: Str, outline: Outline) {
  @tracts += "{id},{cells}\n"
  @corners += corner_rows(id, outline)
}

// A tract's id is its column and its row, as in 0405, and `cells_at` gives the rest of its line.
pub fn grid_city(
  first_line: Str,
  width: Int,
  height: Int,
  cells_at: fn(Int, Int) -> Text,
  outline_at: fn(Int, Int) -> Outline = square_at,
) -> City {
  var city = City { tracts: first_line }
  for x in 0..width {
    for y in 0..height {
      city.add("{x.zero_pad(2)}{y.zero_pad(2)}", cells_at(x, y), outline_at(x, y))
    }
  }

  city
}

// Each tract's own rows stay in order, since that's the order of its corners.
pub fn with_tracts_shuffled(text: Str, edit rng: random.Rng) -> Text {
  lines = text.lines()
  var by_tract = lines[1..].group_by(line => line.cut(',').0).values()
  rng.shuffle(edit by_tract)
  "{lines[0]}\n{by_tract.map(rows => rows.join("\n")).join("\n")}"
}

// The counts, populations and margins of a city of 8 by 8 tracts, in the order of their ids.
pub const noisy_city: List<Text> = [
  "445,4655,198", "634,4817,232", "292,5404,164", "640,2644,217",
  "707,3552,235", "243,2703,147", "383,4204,184", "547,3175,210",
  "982,5994,283", "184,1509,125", "508,4229,209", "541,2667,205",
  "431,2159,183", "289,2522,158", "824,5926,263", "496,2250,194",
  "478,6215,207", "548,2566,205", "473,2157,190", "334,5797,175",
  "515,3262,206", "224,4427,144", "359,5484,181", "229,3720,145",
  "131,2896,110", "410,3292,187", "429,5876,197", "470,6218,206",
  "187,2450,130", "211,2000,136", "395,3629,185", "240,2000,143",
  "177,2326,126", "602,5352,228", "401,2887,183", "395,2796,182",
  "794,3553,245", "1229,4857,299", "428,4051,193", "128,1601,107",
  "636,1874,202", "1949,6498,365", "778,2584,230", "393,1512,168",
  "932,2811,246", "3759,6154,378", "761,1883,210", "2456,5491,364",
  "627,1500,189", "1086,4900,287", "495,2183,193", "1322,4920,307",
  "905,1519,189", "2158,6483,374", "1170,3793,281", "338,2166,167",
  "944,2448,238", "1038,4343,277", "619,1652,194", "2044,4505,330",
  "1078,1844,209", "923,5257,272", "2181,5906,366", "1624,3723,299",
]
