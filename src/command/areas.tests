// Checks the report's areas, with their margins and survivals.
import server/scenarios { CommandResult }
import ../city_files { full_header, grid_city, header, noisy_city }
import ../main { method_note, run_on_city }

test "a hot area on an even map is given with its margin" with scenarios {
  set_time_limit(120s)
  city = grid_city(header, 12, 12, (x, y) => if 4 <= x < 7 and 4 <= y < 7 {
    "1000,4000,250"
  } else {
    "480,4000,200"
  })

  expect run_on_city(city, "tracts corners") == CommandResult {
    stdout: """
      Found 1 hot area and 0 cold areas.
      Tested 144 tracts. The overall rate is 12.8%.

      Area   Centered  Tracts  Population   Rate  Margin    Survives
      hot 1  middle         5      20,000  25.0%   ±2.8%  200 of 200

      hot 1: 0405, 0504, 0505, 0506, 0605

      {method_note(144, has_area: true)}

      """,
  }
}

test "each area's margin comes from the Bureau's formula that suits it" with scenarios {
  set_time_limit(120s)
  city = grid_city(full_header, 9, 7, (x, y) => match (x, y) {
    (0..=2, 2..=4) => "40,4000,30,400"
    (6..=8, 2..=4) => "2400,4000,150,400"
    else => "1200,4000,200,400"
  })

  expect run_on_city(city, "tracts corners") == CommandResult {
    stdout: """
      Found 1 hot area and 1 cold area.
      Tested 63 tracts. The overall rate is 30.1%.

      Area    Centered  Tracts  Population   Rate  Margin    Survives
      hot 1   east           5      20,000  60.0%   ±3.2%  200 of 200
      cold 1  west           5      20,000   1.0%  ±0.33%  200 of 200

      hot 1: 0603, 0702, 0703, 0704, 0803
      cold 1: 0003, 0102, 0103, 0104, 0203

      {method_note(63, has_area: true, has_population_moe: true)}

      """,
  }
}

test "an area of exact counts has a margin of zero" with scenarios {
  set_time_limit(120s)
  city =
    grid_city(header, 9, 7, (x, y) => if x >= 6 and 2 <= y < 5 { "30,4000,0" } else { "2,4000,0" })
  expect run_on_city(city, "tracts corners") == CommandResult {
    stdout: """
      Found 1 hot area and 0 cold areas.
      Tested 63 tracts. The overall rate is 0.15%.

      Area   Centered  Tracts  Population   Rate  Margin    Survives
      hot 1  east           5      20,000  0.75%   ±0.0%  200 of 200

      hot 1: 0603, 0702, 0703, 0704, 0803

      {method_note(63, has_area: true)}

      """,
  }
}

test "areas that half of the redraws lose are named as doubtful" with scenarios {
  city = grid_city(header, 8, 8, (x, y) => noisy_city[8 * x + y])
  expect run_on_city(city, "tracts corners --redraws 10") == CommandResult {
    stdout: """
      Found 1 hot area and 2 cold areas.
      Tested 64 tracts. The overall rate is 20.6%.
      Doubtful, lost in half or more of the redraws: cold 1, cold 2

      Area    Centered   Tracts  Population   Rate  Margin  Survives
      hot 1   east            5      21,220  35.8%   ±3.2%  10 of 10
      cold 1  north           2       5,629  11.3%   ±4.2%   2 of 10
      cold 2  northwest       1       5,926  13.9%   ±4.4%   5 of 10

      hot 1: 0603, 0604, 0605, 0606, 0703
      cold 1: 0306, 0307
      cold 2: 0106

      {method_note(64, has_area: true)}

      """,
  }
}
