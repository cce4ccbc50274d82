// Works out which columns of the tracts table add up to a tract's count.

// A column of counts and the column of their margins, by the names that `input` knows them by.
pub data CountColumn { count: Text, margin: Text }

// This is what's read if the user names no columns.
pub const usual: List<CountColumn> = [CountColumn { count: "count", margin: "count_moe" }]
