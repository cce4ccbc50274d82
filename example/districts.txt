Found 1 hot area and 1 cold area.
Tested 117 tracts. The overall rate is 16.0%.

Area    Centered   Tracts  Population   Rate  Margin    Survives
hot 1   east           16      55,009  28.5%   ±1.3%  200 of 200
cold 1  northwest      16      60,358   5.3%  ±0.72%  200 of 200

hot 1: 0311, 0410, 0411, 0412, 0509, 0510, 0511, 0512, 0609, 0610, 0611, 0612,
  0710, 0711, 0712, 0811
cold 1: 0701, 0702, 0703, 0704, 0801, 0802, 0803, 0804, 0901, 0902, 0903, 0904,
  1001, 1002, 1003, 1004

Districts, each against the rest of the map (3 tested):
District  Finding    Tracts   Rate  Margin   Rest  Margin  Of people  Of count
east      higher   39 of 40  23.2%  ±0.79%  12.5%  ±0.46%      32.5%     47.2%
middle    lower    38 of 39  14.4%  ±0.70%  16.8%  ±0.50%      34.3%     30.8%
west      lower    40 of 40  10.2%  ±0.61%  18.8%  ±0.53%      32.8%     21.0%

Not tested, suppressed: 0306, 0810
Not tested, no people: 0907
Not tested, no neighbors: 9901

Method: local Moran tests of steadied rates against 99,999 shuffled maps (seed
1), corrected for 117 tests at a false discovery rate of 5%. An area survives a
redraw of the estimates if more than half of its tracts keep their label.
