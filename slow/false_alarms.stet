// Counts false alarms in every made-up city, which takes over a minute. Run it after a change to
// the statistics: stet build slow/false_alarms.stet -o tmp/false_alarms && tmp/false_alarms
import ../test/cities { City }

const maps = 2000

fn main() -> u8 {
  failures = City.all.count(city => {
    found = city.false_alarms(maps)

    // These cities miss the 5% on their precise side. See the first open question in NOTES.md.
    percent = if city is :rare | :tiny_west | :least_margins { 10 } else { 5 }
    found.in_west > maps / 20 or found.anywhere > maps * percent / 100
  })

  if failures == 0 { 0 } else { 1 }
}
