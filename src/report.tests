import ./sample { sample_plan, sample_study, sample_table }

test "each area is printed with its own place, figures and survivals" {
  // Hot 1's rate is 2,300 / 4,000, and its steadied rate is (450 + 1,650) / 4,000.
  expect write(sample_table(), sample_study(), sample_plan) == """
    Found 2 hot areas and 1 cold area.
    Tested 6 tracts. The overall rate is 25.0%.

    Area    Centered  Tracts  Population   Rate  Steadied  Survives
    hot 1   east           2       4,000  57.5%     52.5%  29 of 40
    hot 2   middle         1       3,000  30.0%     28.0%  20 of 40
    cold 1  west           1       1,000   1.0%      2.0%  10 of 40

    hot 1: e, f
    hot 2: c
    cold 1: a

    Not tested, suppressed: h
    Not tested, no people: i
    Not tested, no neighbors: g

    Method: local Moran tests of steadied rates against 999 shuffled maps (seed 3),
    corrected for 6 tests at a false discovery rate of 2.5%. An area survives a
    redraw of the estimates if more than half of its tracts keep their label.

    """
}

test "an id can't send commands to the terminal" {
  expect not id_list("hot 1", ["a\u{1b}[2J"]).contains("\u{1b}")
}

test "a printed rate tells how many are counted, and how many aren't, to a twentieth" (
  few: u16,
  many: u32,
) {
  rarer = F64(few) / (F64(few) + F64(many) + 1.0)
  share = each(rarer, 1.0 - rarer)
  printed = percent(share).trim_suffix("%").to_float() else panic("it's a number")
  expect (printed / 100.0).is_near(share, min(share, 1.0 - share) / 20.0 + 1e-15)
}
