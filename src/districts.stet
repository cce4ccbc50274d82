// Gathers the tracts of each named district, and adds up the district and the rest of the map.
import ./margins { Sums }
import ./study { Member }
import ./tracts { Tract }

pub data District {
  name: Text,
  members: List<Size>,  // its tracts that have estimates, by their positions in the study
  suppressed: Size,
  own: Sums,
  rest: Sums,
}

// `names` has the districts by tract id. The highest rate comes first, districts with no rate come
// last, and ties are in order of name.
pub fn gather(names: Map<Text, Text>, tracts: [Tract], members: [Member]) -> List<District> {
  claim every district in result { is_added_up_from(district, names, members) }

  whole = Sums.of(members.map(member => member.estimate))
  positions: List<Size> = List.filled_by(members.size, at => at)
  prove positions == range_list(0, members.size)
  members_by_name = positions.group_by(at => district_of(members[at].id, names))
  suppressed_by_name = tracts
    .filter(tract => tract.values == :suppressed)
    .group_by(tract => district_of(tract.id, names))
  var districts = Set.of(names.values()).keys().map(name => {
    inside: List<Size> = members_by_name.get(name) else []
    prove inside == positions.filter(at => district_of(members[at].id, names) == name)
    proof filter_same(
      positions,
      at => district_of(members[at].id, names) == name,
      at => is_in(at, name, names, members),
    )
    prove inside == range_list(0, members.size).filter(at => is_in(at, name, names, members))
    own = sums_at(inside, members)
    suppressed = suppressed_by_name.get(name)?.size else 0
    District { name, members: inside, suppressed, own, rest: whole.without(own) }
  })

  prove every district in districts { is_added_up_from(district, names, members) }
  districts.sort_with((a, b) => a.comes_before(b))
  districts
}

// Says that the district's sums are those of the members that it's named for, and the rest's those
// of all the other members. A suppressed tract isn't a member, so it adds nobody to either.
pub spec fn is_added_up_from(
  district: District,
  names: Map<Text, Text>,
  members: [Member],
) -> Bool {
  district.members
      == range_list(0, members.size).filter(at => is_in(at, district.name, names, members))
    and district.own.count == district.members.sum(at => members.get(at)?.estimate.count else 0)
    and district.own.population
      == district.members.sum(at => members.get(at)?.estimate.population else 0)
    and district.own.count + district.rest.count == members.sum(member => member.estimate.count)
    and district.own.population + district.rest.population
      == members.sum(member => member.estimate.population)
}

spec fn is_in(at: Int, name: Str, names: Map<Text, Text>, members: [Member]) -> Bool {
  members.get(at) is some(member) and (names.get(member.id) else "") == name
}

fn sums_at(positions: [Size], members: [Member]) -> Sums {
  claim result.count == positions.sum(at => members.get(at)?.estimate.count else 0)
    and result.population == positions.sum(at => members.get(at)?.estimate.population else 0)

  Sums.of(positions.map(at => members[at].estimate))
}

// No district has a blank name, so that stands for none.
fn district_of(id: Str, names: Map<Text, Text>) -> Text { names.get(id) else "" }

fn District.comes_before(self, other: District) -> Bool {
  if @members.is_empty() != other.members.is_empty() { return other.members.is_empty() }
  lead = lead_of(@own, other.own)
  lead > 0 or (lead == 0 and @name < other.name)
}

// Returns the first rate less the second, times both populations. Unlike a difference of floats,
// it's zero only if the rates are equal, or one is missing.
fn lead_of(first: Sums, second: Sums) -> i128 {
  i128(first.count) * second.population - i128(second.count) * first.population
}

// This is above zero just when the district's rate is above the rest's.
pub fn District.lead(self) -> i128 { lead_of(@own, @rest) }

pub fn District.can_be_tested(self) -> Bool {
  @members.size >= 2 and @rest.population > 0 and @suppressed < @members.size
}
