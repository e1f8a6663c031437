// Sorts the numbers below some count into groups, and numbers each group's members afresh.

import ./problem { is_set_below }

pub type Grouping {
  // The numbers in each group, in rising order.
  pub readonly members: List<List<Size>>,
  // For each number, its group, and where it is among that group's members.
  pub readonly groups: List<Size>,
  pub readonly places: List<Size>,
}
  claim are_grouped(@members, @groups, @places)

pub spec fn are_grouped(members: [List<Size>], groups: [Size], places: [Size]) -> Bool {
  groups.size == places.size
    and (every number, group in groups {
      group < members.size
        and places[number] < members[group].size
        and members[group][places[number]] == number
    })
    and every group, numbers in members {
      is_set_below(numbers, groups.size)
        and every place, number in numbers { groups[number] == group and places[number] == place }
    }
}

pub fn Grouping.new(take groups: List<Size>, count: Size) -> Grouping {
  proved require every group in groups { group < count }
  claim result.groups == old groups and result.members.size == count
  claim never panics

  var members = List.filled(count, List<Size>()), places = List<Size>()
  for number, group in groups {
    places.push(members[group].size)
    members[group].push(number)
  }

  Grouping { members, groups, places }
}
