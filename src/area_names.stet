// Gives the areas the names, such as "hot 1", that the report and the CSV share.
import ./areas { Area }
import ./study { Study }

// An area, with its name and the number of redraws that it survived.
pub data NamedArea { name: Text, area: Area, survivals: Int }

// Hot areas come first, and the larger before the smaller.
pub fn name_areas(study: Study) -> List<NamedArea> {
  // Every area is listed, and with its own count of survivals.
  claim result.size == study.areas.size and every at, area in study.areas {
    any each in result {
      each.area == area and study.survival.by_area.get(at) == each.survivals
    }
  }

  order = List
    .filled_by(study.areas.size, at => at)
    .sorted_by(at => (study.areas[at].label != :hot, -study.areas[at].tracts.size))
  var named = List<NamedArea>(), numbers = Map<Text, Int>()
  for at in order {
    area = study.areas[at]
    numbers.increment(area.label.name)
    name = "{area.label.name} {numbers[area.label.name]}"
    named.push(NamedArea { name, area, survivals: study.survival.by_area[at] })
  }

  named
}
