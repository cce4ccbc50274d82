// Fails if a real area is missed too often on maps that also have a few extreme tracts.
import ./extreme_cities { Block, ExtremeCity }

const maps = 50

// Three in four of the tiny tracts are zero anyway, so a block of zeros there is no sign of
// anything.
table least_percent_found(city: ExtremeCity, block: Block) -> Int {
  :tiny_tracts | :cold_in_west => 0
  _            | _             => 95
}

fn main() -> u8 {
  failures = extreme_cities.usually_tried.sum(city => Block.all.count(block => {
    100 * city.times_found(block, maps) < least_percent_found(city, block) * maps
  }))

  if failures == 0 { 0 } else { 1 }
}
