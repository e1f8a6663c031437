// The spec's terms, as the claims use them. Nothing here runs. A set of options is written as
// `picks`, which has a Bool for each option.

part of cover

pub spec fn times_required(options: [Option], times: Map<Text, Size>, need: Text) -> Int {
  times.get(need) else if any option in options { option.meets.has(need) } { 1 } else { 0 }
}

pub spec fn times_met(options: [Option], picks: [Bool], need: Text) -> Int {
  range_list(0, options.size).count(at => picks.get(at) == true and options[at].meets.has(need))
}

pub spec fn is_short(options: [Option], times: Map<Text, Size>, picks: [Bool], need: Text) -> Bool {
  times_met(options, picks, need) < times_required(options, times, need)
}

pub spec fn is_cover(options: [Option], times: Map<Text, Size>, picks: [Bool]) -> Bool {
  picks.size == options.size and every need: Text {
    times_met(options, picks, need) >= times_required(options, times, need)
  }
}

pub spec fn cost_of(options: [Option], picks: [Bool]) -> Int {
  range_list(0, options.size).sum(at => if picks.get(at) == true { options[at].cost } else { 0 })
}

pub spec fn all_of(options: [Option]) -> [Bool] { options.map(_ => true) }

pub spec fn picks_of(options: [Option], chosen: [Choice]) -> [Bool] {
  range_list(0, options.size).map(at => any choice in chosen { choice.position == at })
}

// The list has every need that all the options together leave short, once, and no other.
pub spec fn names_the_shortages(
  options: [Option],
  times: Map<Text, Size>,
  short: [Shortage],
) -> Bool {
  short.all_distinct(shortage => shortage.need)
    and (every shortage in short {
      shortage.required == times_required(options, times, shortage.need)
        and shortage.available == times_met(options, all_of(options), shortage.need)
        and shortage.available < shortage.required
    })
    and every need: Text {
      if times_met(options, all_of(options), need) < times_required(options, times, need) {
        any shortage in short { shortage.need == need }
      }
    }
}

// A choice describes its option, and names the needs that would fall short without it: all of them,
// once each, and at least one.
pub spec fn is_justified(
  options: [Option],
  times: Map<Text, Size>,
  picks: [Bool],
  choice: Choice,
) -> Bool {
  choice.position < options.size == picks.size
    and choice.name == options[choice.position].name
    and choice.cost == options[choice.position].cost
    and choice.needed_for.size > 0
    and choice.needed_for.all_distinct(need => need)
    and every need: Text {
      choice.needed_for.has(need)
        == is_short(options, times, picks.with_item_at(choice.position, false), need)
    }
}

pub spec fn has_distinct_names(options: [Option]) -> Bool {
  every j in 0..options.size {
    every i in 0..j { options[i].name != options[j].name }
  }
}

pub spec fn is_repeated(options: [Option], name: Text) -> Bool {
  any j in 0..options.size {
    options[j].name == name and any i in 0..j { options[i].name == name }
  }
}
