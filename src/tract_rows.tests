import ./sample { sample_plan, sample_study, sample_table }

test "each tract is printed with its own area, figures and survival" {
  // The mean squared score is 56 / 7, so b's Moran's I is 2 × (-4 + 1) / 2 / 8.
  expect csv.rows(write(sample_table(), sample_study(), sample_plan), ',').map(row => row.join(","))
    == [
      "tract,label,area,rate,steadied_rate,neighbors,moran_i,p_value,survival",
      "a,cold,cold 1,0.01,0.02,1,-1,0.002,0.25",
      "b,outlier,,0.4,0.35,2,-0.375,0.004,",
      "c,hot,hot 2,0.3,0.28,2,0.0625,0.006,0.5",
      "d,outlier,,0.15,0.16,2,-0.25,0.008,",
      "e,hot,hot 1,0.5,0.45,2,0.75,0.01,1",
      "f,hot,hot 1,0.6,0.55,1,1.875,0.012,0.725",
      "g,no_neighbors,,0.2,0.21,0,,,",
      "h,suppressed,,,,,,,",
      "i,no_people,,,,,,,",
    ]
}
