// Fails if more than 5% of maps with no pattern report an area, or more than 8% a district. Those
// come at about 5%, which so few maps can only measure roughly. slow/ has a longer version.
import ./cities { City }

const maps = 400

fn main() -> u8 {
  tried: List<City> = [
    :small_west,
    :wide_west,
    :wide_margins,
    :fixed_margins,
    :near_everyone,
    :mostly_least,
  ]
  failures = tried.count(city => {
    found = city.false_alarms(maps, district_shuffles: 1_999)
    found.anywhere > maps / 20 or max(found.of_sides, found.of_blocks) > maps * 8 / 100
  })

  if failures == 0 { 0 } else { 1 }
}
