// Fails if a few extreme tracts make areas in more than 5% of maps with no pattern, or districts
// in more than 8%, or if real areas among them are missed. slow/ tries more maps, with closer
// limits.
import ./extreme_cities { Block, ExtremeCity }

const maps = 200
const maps_with_block = 50

// Three in four of the tiny tracts are zero anyway, so a block of zeros there is no sign of
// anything.
table least_percent_found(city: ExtremeCity, block: Block) -> Int {
  :tiny_tracts | :cold_in_west => 0
  _            | _             => 95
}

fn main() -> u8 {
  tried: List<ExtremeCity> = [:thin_survey, :survey, :full_count, :tiny_tracts]
  var failures = 0
  for city in tried {
    failures += [false, true].count(counts_everyone_else => {
      found = city.false_alarms(counts_everyone_else, maps, district_shuffles: 1_999)
      found.anywhere > maps / 20 or max(found.of_sides, found.of_blocks) > maps * 8 / 100
    })

    failures += Block.all.count(block => {
      100 * city.times_found(block, maps_with_block)
        < least_percent_found(city, block) * maps_with_block
    })
  }

  if failures == 0 { 0 } else { 1 }
}
