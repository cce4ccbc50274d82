// How a figure is written in the CSV of tracts, and in that of districts.

// Ten places are enough to tell the smallest rate or p-value from zero.
pub fn number(value: F64?, places: Int = 10) -> Text {
  known = value else return ""
  known.to_fixed(places).without_trailing_zeros()
}
