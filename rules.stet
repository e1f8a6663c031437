// The spec's terms, as the claims use them. Nothing here runs. A set of options is written as
// `picks`, which has a Bool for each option.

part of cover

pub spec fn times_required(options: [Option], times: Map<Text, Size>, need: Text) -> Int {
  times.get(need) else if any option in options { option.meets.has(need) } { 1 } else { 0 }
}

pub spec fn times_met(options: [Option], picks: [Bool], need: Text) -> Int {
  range_list(0, options.size).count(at => picks.get(at) == true and options[at].meets.has(need))
}

pub spec fn is_short(options: [Option], times: Map<Text, Size>, picks: [Bool], need: Text) -> Bool {
  times_met(options, picks, need) < times_required(options, times, need)
}

pub spec fn is_cover(options: [Option], times: Map<Text, Size>, picks: [Bool]) -> Bool {
  picks.size == options.size and every need: Text {
    times_met(options, picks, need) >= times_required(options, times, need)
  }
}

pub spec fn cost_of(options: [Option], picks: [Bool]) -> Int {
  range_list(0, options.size).sum(at => if picks.get(at) == true { options[at].cost } else { 0 })
}

pub spec fn all_of(options: [Option]) -> [Bool] { options.map(_ => true) }

pub spec fn picks_of(options: [Option], chosen: [Choice]) -> [Bool] {
  range_list(0, options.size).map(at => any choice in chosen { choice.position == at })
}

pub spec fn unbarred(options: [Option], barred: [Text]) -> [Bool] {
  options.map(option => not barred.has(option.name))
}

// Some of the allowed options meet this one need as often as required, for no more than the amount.
pub spec fn can_meet_for(
  options: [Option],
  times: Map<Text, Size>,
  allowed: [Bool],
  need: Text,
  amount: Int,
) -> Bool {
  opaque
  any picks: List<Bool> {
    is_within(picks, allowed)
      and not is_short(options, times, picks, need)
      and cost_of(options, picks) <= amount
  }
}

// The list has every need that all the allowed options together leave short, once, and no other.
pub spec fn names_the_shortages(
  options: [Option],
  times: Map<Text, Size>,
  allowed: [Bool],
  short: [Shortage],
) -> Bool {
  short.all_distinct(shortage => shortage.need)
    and (every shortage in short {
      shortage.required == times_required(options, times, shortage.need)
        and shortage.available == times_met(options, allowed, shortage.need)
        and shortage.available < shortage.required
    })
    and every need: Text {
      if times_met(options, allowed, need) < times_required(options, times, need) {
        any shortage in short { shortage.need == need }
      }
    }
}

// A choice describes its option, and names the needs that would fall short without it: all of them,
// once each, and at least one.
pub spec fn is_justified(
  options: [Option],
  times: Map<Text, Size>,
  picks: [Bool],
  choice: Choice,
) -> Bool {
  choice.position < options.size == picks.size
    and choice.name == options[choice.position].name
    and choice.cost == options[choice.position].cost
    and choice.needed_for.size > 0
    and choice.needed_for.all_distinct(need => need)
    and every need: Text {
      choice.needed_for.has(need)
        == is_short(options, times, picks.with_item_at(choice.position, false), need)
    }
}

// Each choice is justified among them all, and they're in the options' order.
pub spec fn are_justified(options: [Option], times: Map<Text, Size>, chosen: [Choice]) -> Bool {
  (every choice in chosen {
    is_justified(options, times, picks_of(options, chosen), choice)
  }) and every i in 1..chosen.size { chosen[i - 1].position < chosen[i].position }
}

pub spec fn is_forced(reductions: [Reduction], name: Text) -> Bool {
  any reduction in reductions {
    reduction.option == name and reduction.reason is :forced_by(_)
  }
}

pub spec fn is_set_aside(reductions: [Reduction], name: Text) -> Bool {
  any reduction in reductions {
    reduction.option == name and reduction.reason is not :forced_by(_)
  }
}

pub spec fn is_undecided(reductions: [Reduction], name: Text) -> Bool {
  not is_forced(reductions, name) and not is_set_aside(reductions, name)
}

pub spec fn forced_in(options: [Option], reductions: [Reduction]) -> [Bool] {
  options.map(option => is_forced(reductions, option.name))
}

pub spec fn left_in(options: [Option], reductions: [Reduction]) -> [Bool] {
  options.map(option => not is_set_aside(reductions, option.name))
}

// The earlier reductions haven't settled the option at this position, and leave this reason true.
pub spec fn is_true_reason(
  options: [Option],
  times: Map<Text, Size>,
  earlier: [Reduction],
  position: Int,
  reason: Reason,
) -> Bool {
  option = options.get(position) else return false
  taken = forced_in(options, earlier)
  is_undecided(earlier, option.name) and match reason {
    :forced_by(need) => option.meets.has(need)
      and is_short(options, times, left_in(options, earlier).with_item_at(position, false), need)
    :not_needed => every need in option.meets { not is_short(options, times, taken, need) }
    :outclassed_by(names) => names.all_distinct(name => name)
      and (every name in names {
        any rival in options {
          rival.name == name and is_rival(options, times, earlier, rival, option)
        }
      })
      and every need in option.meets {
        times_met(options, taken, need) + names.size >= times_required(options, times, need)
      }
  }
}

// Another option that's still undecided, costs no more, and meets all of this one's short needs.
pub spec fn is_rival(
  options: [Option],
  times: Map<Text, Size>,
  earlier: [Reduction],
  rival: Option,
  option: Option,
) -> Bool {
  rival.name != option.name
    and is_undecided(earlier, rival.name)
    and rival.cost <= option.cost
    and every need in option.meets {
      if is_short(options, times, forced_in(options, earlier), need) { rival.meets.has(need) }
    }
}

// Each reduction names an option, and its reason is true given those before it. The option is
// picked if it's forced, and isn't if it's set aside. `given` is what was settled before them all.
pub spec fn are_true_reductions(
  options: [Option],
  times: Map<Text, Size>,
  picks: [Bool],
  reductions: [Reduction],
  given: [Reduction],
) -> Bool {
  every at, reduction in reductions {
    any position in 0..options.size {
      options[position].name == reduction.option
        and is_true_reason(options, times, given + reductions[..at], position, reduction.reason)
        and picks.get(position) == (reduction.reason is :forced_by(_))
    }
  }
}

pub spec fn has_distinct_names(options: [Option]) -> Bool {
  every j in 0..options.size {
    every i in 0..j { options[i].name != options[j].name }
  }
}

pub spec fn is_repeated(options: [Option], name: Text) -> Bool {
  any j in 0..options.size {
    options[j].name == name and any i in 0..j { options[i].name == name }
  }
}

// No option that the reductions leave undecided is forced, and each meets a need that's still
// short.
pub spec fn leave_only_choices(
  options: [Option],
  times: Map<Text, Size>,
  reductions: [Reduction],
) -> Bool {
  every position, option in options {
    without = left_in(options, reductions).with_item_at(position, false)
    if is_undecided(reductions, option.name) {
      (every need in option.meets { not is_short(options, times, without, need) })
        and any need in option.meets {
          is_short(options, times, forced_in(options, reductions), need)
        }
    }
  }
}
