// Runs the command on maps that a few extreme tracts dominate.
import server/scenarios { CommandResult }
import ../city_files { full_header, grid_city, header, side_header }
import ../main { method_note, run_on_city, side_rows }

// Returns a tract's count and population, where the count is `percent` of a round size. From the
// ninth column on, tracts are five times as large.
fn uneven_tract(x: Int, y: Int, percent: Int) -> (Int, Int) {
  size = if x < 8 { 1000 } else { 5000 }
  (size * percent / 100, size + (x + 2 * y) % 5)
}

fn uneven_cells(x: Int, y: Int, percent: Int) -> Text {
  (count, population) = uneven_tract(x, y, percent)
  "{count},{population}"
}

fn percent_with_lone_highs(x: Int, y: Int) -> Int {
  if x % 6 == 3 and y % 6 == 3 { 30 } else { 1 }
}

fn report_of_no_area(tested: Int, overall: Str) -> CommandResult {
  CommandResult {
    stdout: """
      No hot or cold areas: no part of the map stands out from chance.
      Tested {tested} tracts. The overall rate is {overall}.

      {method_note(tested, has_area: false)}

      """,
  }
}

// The counts and populations of a city of 15 by 15 tracts. Five are at about 10%, and the rest were
// drawn at 0.2%.
const spiky_city: List<Text> = [
  "0,109", "0,131", "0,137", "0,200", "0,195", "1,163", "0,200", "0,191",
  "0,121", "0,190", "2,164", "0,117", "0,101", "0,189", "1,178",
  "0,161", "0,125", "0,125", "0,141", "0,145", "2,151", "1,178", "1,153",
  "1,190", "0,154", "0,147", "0,192", "1,123", "0,139", "0,136",
  "0,141", "0,158", "21,177", "0,108", "1,199", "1,111", "1,147", "0,133",
  "0,127", "0,110", "0,121", "1,186", "0,131", "2,199", "0,115",
  "0,120", "0,134", "0,171", "1,196", "0,113", "0,139", "0,135", "1,190",
  "0,166", "0,170", "2,182", "18,199", "1,196", "0,108", "0,148",
  "0,181", "0,140", "0,190", "0,186", "0,173", "0,190", "0,153", "2,168",
  "0,174", "0,104", "1,194", "0,134", "0,132", "0,154", "1,161",
  "8,5307", "14,6135", "11,6281", "12,4810", "17,5788", "11,5308", "6,4010", "10,4554",
  "4,4112", "13,6467", "18,6521", "18,6524", "8,5544", "12,5544", "9,5585",
  "12,6125", "14,6266", "13,5029", "10,5297", "13,5821", "7,4479", "17,5917", "10,5362",
  "13,5743", "17,6047", "14,6556", "8,5352", "10,5712", "11,6428", "19,6394",
  "10,4733", "9,4369", "14,6881", "17,6401", "8,5428", "13,4780", "9,5647", "659,6307",
  "14,6447", "9,6632", "7,5411", "15,5474", "11,5603", "7,5519", "12,4838",
  "10,6539", "9,4935", "10,4840", "14,6831", "18,6788", "9,4098", "12,5629", "10,5121",
  "8,4412", "15,6875", "6,4352", "6,4500", "11,5057", "13,4802", "8,6692",
  "13,6750", "16,6527", "15,6395", "8,5459", "12,5823", "11,4954", "12,6878", "12,4868",
  "9,6841", "8,5040", "15,5874", "13,4966", "21,6755", "14,6972", "12,5277",
  "9,4187", "9,6890", "15,6304", "13,4978", "10,5654", "10,5890", "13,6203", "14,5163",
  "4,5093", "6,4777", "11,4240", "8,4936", "13,6054", "9,6703", "4,4072",
  "9,4199", "11,6701", "7,4734", "14,4990", "16,5864", "12,5608", "13,6356", "9,6131",
  "8,5406", "10,4464", "3,5443", "11,6125", "666,6585", "11,5731", "4,4163",
  "12,5102", "12,5977", "14,5925", "726,6900", "4,5161", "21,6521", "6,4136", "8,4238",
  "8,4674", "16,6958", "7,5259", "7,5916", "13,6265", "12,5217", "16,6893",
  "13,5201", "11,5374", "12,5446", "9,6225", "8,5189", "9,6231", "9,6214", "9,6221",
  "14,6586", "14,6901", "11,5476", "10,4253", "12,6360", "15,6713", "11,4537",
  "13,5357", "13,6538", "13,6610", "6,5031", "16,6875", "12,5958", "7,6578", "13,5284",
  "11,4782", "19,6512", "11,4646", "9,5534", "7,5335", "9,4257", "11,6874",
]

test "four lone high tracts don't make the larger tracts a cold area" with scenarios {
  set_time_limit(120s)
  city =
    grid_city(header, 12, 12, (x, y) => "{uneven_cells(x, y, percent_with_lone_highs(x, y))},12")
  expect run_on_city(city, "tracts corners") == report_of_no_area(144, "2.0%")
}

test "five lone high tracts don't make some small ones a cold area" with scenarios {
  set_time_limit(120s)
  city = grid_city(header, 15, 15, (x, y) => "{spiky_city[15 * x + y]},0")
  expect run_on_city(city, "tracts corners") == report_of_no_area(225, "0.44%")
}

test "a real area is found beside lone high tracts, and no false one" with scenarios {
  set_time_limit(120s)
  city = grid_city(
    header,
    12,
    12,
    (x, y) => "{uneven_cells(x, y, if x + y < 4 { 60 } else { percent_with_lone_highs(x, y) })},0",
  )
  expect run_on_city(city, "tracts corners") == CommandResult {
    stdout: """
      Found 1 hot area and 0 cold areas.
      Tested 144 tracts. The overall rate is 3.8%.

      Area   Centered   Tracts  Population   Rate  Margin    Survives
      hot 1  southwest       8       8,016  59.9%   ±0.0%  200 of 200

      hot 1: 0000, 0001, 0002, 0100, 0101, 0102, 0200, 0201

      {method_note(144, has_area: true)}

      """,
  }
}

test "an area has to beat noise in each redraw too" with scenarios {
  set_time_limit(120s)
  city = grid_city(full_header, 10, 10, (x, y) => match (x, y) {
    (0..=3, 0..=3) => "70,1000,30,0"
    (2, 7) | (7, 2) | (7, 7) => "600,1000,30,0"
    else => "{100 + (3 * x + 5 * y) % 7},1000,30,0"
  })

  expect run_on_city(city, "tracts corners") == CommandResult {
    stdout: """
      Found 0 hot areas and 1 cold area.
      Tested 100 tracts. The overall rate is 11.3%.
      Doubtful, lost in half or more of the redraws: cold 1

      Area    Centered   Tracts  Population  Rate  Margin   Survives
      cold 1  southwest      10      10,000  7.0%  ±0.95%  97 of 200

      cold 1: 0001, 0002, 0100, 0101, 0102, 0103, 0200, 0201, 0202, 0301

      {method_note(100, has_area: true, has_population_moe: true)}

      """,
  }
}

test "lone high tracts don't make a district of larger tracts lower" with scenarios {
  city = grid_city(side_header, 12, 12, (x, y) => {
    side = if x >= 10 { "shore" } else { "" }
    "{uneven_cells(x, y, percent_with_lone_highs(x, y))},12,0,{side}"
  })

  expect run_on_city(city, "{side_rows} --shuffles 999").stdout.contains("shore,unclear,24,")
}

test "lone low tracts don't make a district of larger tracts higher" with scenarios {
  set_time_limit(120s)
  city = grid_city(side_header, 12, 12, (x, y) => {
    (count, population) = uneven_tract(x, y, percent_with_lone_highs(x, y))
    "{population - count},{population},12,0,{if x >= 10 { "shore" } else { "" }}"
  })

  expect run_on_city(city, side_rows) == CommandResult {
    stdout: """
      district,finding,tracts,suppressed,count,population,rate,margin,rest_rate,rest_margin,p_value
      shore,unclear,24,0,118846,120046,0.9900038319,0.0004897102,0.973917869,0.0006079052,0.95636

      """,
  }
}
