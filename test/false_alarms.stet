// Fails if more than 5% of maps with no pattern report an area, or more than 8% a district. Those
// come at about 5%, which so few maps can only measure roughly. slow/ has a longer version.
import ./cities { City, FalseAlarms }
import ./extreme_cities

const noisy_cities: List<City> = [
  :small_west,
  :wide_west,
  :wide_margins,
  :fixed_margins,
  :near_everyone,
  :mostly_least,
]

const noisy_maps = 400
const extreme_maps = 200
const district_shuffles = 1_999

fn are_too_many(found: FalseAlarms, maps: Int) -> Bool {
  found.anywhere > maps / 20 or max(found.of_sides, found.of_blocks) > maps * 8 / 100
}

fn main() -> u8 {
  var failures = noisy_cities.count(city => {
    are_too_many(city.false_alarms(noisy_maps, district_shuffles), noisy_maps)
  })

  for city in extreme_cities.usually_tried {
    failures += [false, true].count(counts_everyone_else => {
      found = city.false_alarms(counts_everyone_else, extreme_maps, district_shuffles)
      are_too_many(found, extreme_maps)
    })
  }

  if failures == 0 { 0 } else { 1 }
}
