// Fails if more than 5% of maps with no pattern report an area. slow/ has a longer version.
import ./cities { City }

const maps = 400

fn main() -> u8 {
  tried: List<City> = [
    :small_west,
    :wide_west,
    :wide_margins,
    :fixed_margins,
    :near_everyone,
    :mostly_least,
  ]
  failures = tried.count(city => city.false_alarms(maps).anywhere > maps / 20)
  if failures == 0 { 0 } else { 1 }
}
