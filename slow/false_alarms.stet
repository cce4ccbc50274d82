// Counts false alarms in every made-up city, which takes a few minutes. Run it after a change to
// the statistics: stet build slow/false_alarms.stet -o tmp/false_alarms && tmp/false_alarms
import ../test/cities { City }
import ../test/extreme_cities { ExtremeCity }

const maps = 2000

fn main() -> u8 {
  var failures = City.all.count(city => {
    found = city.false_alarms(maps, district_shuffles: 9_999)

    // The cities that are named here miss the 5%, as README.md says. Don't loosen their limits.
    (percent, percent_in_west) = match city {
      :rare | :tiny_west | :least_margins => (10, 5)
      :half_least => (15, 5)
      :widest_west => (10, 10)
      else => (5, 5)
    }

    (percent_of_sides, percent_of_blocks) = match city {
      :wide_west | :fixed_margins => (7, 5)
      :least_margins | :half_least => (5, 10)
      :widest_west => (7, 7)
      else => (5, 5)
    }

    found.in_west > maps * percent_in_west / 100
      or found.anywhere > maps * percent / 100
      or found.of_sides > maps * percent_of_sides / 100
      or found.of_blocks > maps * percent_of_blocks / 100
  })

  for city in ExtremeCity.all {
    failures += [false, true].count(counts_everyone_else => {
      found = city.false_alarms(counts_everyone_else, maps, district_shuffles: 9_999)
      percent = if city == :many_highs { 10 } else { 5 }  // README.md gives this miss too.
      found.anywhere > maps * percent / 100
        or found.of_sides > maps * 6 / 100
        or found.of_blocks > maps * 5 / 100
    })
  }

  if failures == 0 { 0 } else { 1 }
}
