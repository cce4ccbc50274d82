// What the tests of tracts and of districts share: their settings, their random numbers, and how a
// count of shuffles becomes a p-value.
import random
import ./correction { Chances, Level }
import ./shuffling { Shuffles }

pub data Method { shuffles: Shuffles, level: Level, seed: Int }

// The real map counts as one of the outcomes, so that no p-value is zero.
pub fn Method.outcomes(self) -> Chances { @shuffles + 1 }

// Returns the p-value, out of `outcomes`, when this many shuffles were as far out in one tail. Both
// high and low are looked for, so that tail's odds are doubled.
pub fn Method.two_sided_chances(self, as_far_out: Int) -> Chances {
  min(2 * (as_far_out + 1), @outcomes())
}

// Each job that may run in parallel has its own stream of the seed, so the answer is the same on
// any machine.
pub type Stream = tract_shuffles | redraw(index: Size) | district_shuffles(part: Size)

pub fn Method.rng(self, stream: Stream) -> random.Rng {
  random.stream(@seed, match stream {
    :tract_shuffles => 0
    :redraw(index) => 1 + index
    :district_shuffles(part) => -1 - part
  })
}
