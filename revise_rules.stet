// The terms of a revision, as the claims use them. Nothing here runs.

part of cover

// All that `revise` is given, apart from the minimum saving. Only claims use it, but it isn't a
// spec type, since `repair` passes its fields to the solver's own code.
pub data Request {
  options: List<Option>,
  in_use: List<Text>,
  barred: List<Text>,
  fee: Cost,
  times: Map<Text, Size>,
  effort: Size,
}

pub spec fn Request.charged(self) -> [Option] { at_charges(@options, @in_use, @fee) }

pub spec fn charge(option: Option, in_use: [Text], fee: Cost) -> Int {
  option.cost + if in_use.has(option.name) { 0 } else { fee }
}

// The options, with their charges as their costs. A charge that doesn't fit is always refused.
pub spec fn at_charges(options: [Option], in_use: [Text], fee: Cost) -> [Option] {
  options.map(option => Option {
    ..option,
    cost: min(charge(option, in_use, fee), Int.max_value()),
  })
}

pub spec fn is_offered(options: [Option], name: Text) -> Bool {
  any option in options { option.name == name }
}

pub spec fn is_first_unknown(options: [Option], barred: [Text], name: Text) -> Bool {
  not is_offered(options, name) and any at in 0..barred.size {
    barred[at] == name and every i in 0..at { is_offered(options, barred[i]) }
  }
}

pub spec fn has_none_barred(options: [Option], barred: [Text], picks: [Bool]) -> Bool {
  every at, option in options { not (picks.get(at) == true and barred.has(option.name)) }
}

pub spec fn Request.has_no_cover_under(self, total: Int) -> Bool {
  every picks: List<Bool> {
    if is_cover(@options, @times, picks) and has_none_barred(@options, @barred, picks) {
      total <= cost_of(@charged(), picks)
    }
  }
}

pub spec fn Request.can_meet_any_need_for(self, total: Int) -> Bool {
  every need: Text {
    can_meet_for(@charged(), @times, unbarred(@options, @barred), need, total)
  }
}

// A revision's reductions are judged as if the barred options had been set aside before them.
pub spec fn as_set_aside(barred: [Text]) -> [Reduction] {
  barred.map(name => Reduction { option: name, reason: :not_needed })
}

pub spec fn those_in_use(options: [Option], in_use: [Text], picks: [Bool]) -> [Bool] {
  range_list(0, options.size).map(at => picks.get(at) == true and in_use.has(options[at].name))
}

pub spec fn is_picked_by_name(options: [Option], picks: [Bool], name: Text) -> Bool {
  any at in 0..options.size { picks.get(at) == true and options[at].name == name }
}

// Just the picked names that aren't in use are added, and just the others in use are dropped.
pub spec fn Request.are_the_changes(
  self,
  picks: [Bool],
  added: [Text],
  dropped: [Dropped],
) -> Bool {
  every name: Text {
    is_chosen = is_picked_by_name(@options, picks, name)
    added.has(name) == (is_chosen and not @in_use.has(name))
      and (any each in dropped { each.name == name }) == (@in_use.has(name) and not is_chosen)
  }
}

pub spec fn Request.are_true_drops(self, picks: [Bool], dropped: [Dropped]) -> Bool {
  staying = those_in_use(@options, @in_use, picks)
  every each in dropped { is_true_drop(@options, @times, @barred, staying, each) }
}

// The reason is the first that fits. `staying` has the chosen options that are in use.
pub spec fn is_true_drop(
  options: [Option],
  times: Map<Text, Size>,
  barred: [Text],
  staying: [Bool],
  dropped: Dropped,
) -> Bool {
  if dropped.reason is :gone { return not is_offered(options, dropped.name) }
  (dropped.reason is :barred) == barred.has(dropped.name) and any option in options {
    option.name == dropped.name and match dropped.reason {
      :gone | :barred => true
      :replaced(needs) => needs.size > 0 and needs.all_distinct(need => need) and every need: Text {
        needs.has(need) == (option.meets.has(need) and is_short(options, times, staying, need))
      }
      :spare => every need in option.meets { not is_short(options, times, staying, need) }
    }
  }
}

// How many unbarred new options that meet a need are cheaper than this one, or as cheap and
// earlier. Here and below, the options are at their charges.
pub spec fn count_ahead(
  charged: [Option],
  in_use: [Text],
  barred: [Text],
  need: Text,
  position: Int,
) -> Int {
  option = charged.get(position) else return 0
  range_list(0, charged.size).count(at => {
    other = charged[at]
    other.meets.has(need)
      and not barred.has(other.name)
      and not in_use.has(other.name)
      and (other.cost < option.cost or (other.cost == option.cost and at < position))
  })
}

// Every unbarred option in use, and for each need that those leave short by k, the k cheapest other
// unbarred options that meet it.
pub spec fn plain_patch(
  charged: [Option],
  times: Map<Text, Size>,
  in_use: [Text],
  barred: [Text],
) -> [Bool] {
  staying = those_in_use(charged, in_use, unbarred(charged, barred))
  range_list(0, charged.size).map(at => {
    not barred.has(charged[at].name)
      and (in_use.has(charged[at].name) or any need in charged[at].meets {
        count_ahead(charged, in_use, barred, need, at)
          < times_required(charged, times, need) - times_met(charged, staying, need)
      })
  })
}

// No unbarred option inside shares a need that isn't waived with one outside. That's so of any one
// group, and of all the options.
pub spec fn are_whole_groups(
  charged: [Option],
  times: Map<Text, Size>,
  barred: [Text],
  within: [Bool],
) -> Bool {
  within.size == charged.size and every a, inside in charged {
    every b, outside in charged {
      if within[a]
          and not within[b]
          and not barred.has(inside.name)
          and not barred.has(outside.name) {
        every need in inside.meets {
          not outside.meets.has(need) or times_required(charged, times, need) == 0
        }
      }
    }
  }
}

pub spec fn those_within(picks: [Bool], within: [Bool]) -> [Bool] {
  range_list(0, picks.size).map(at => picks[at] and within.get(at) == true)
}

pub spec fn adds_any(charged: [Option], in_use: [Text], picks: [Bool]) -> Bool {
  any at in 0..charged.size { picks.get(at) == true and not in_use.has(charged[at].name) }
}

// The picks total no more than the patch, and strictly less if they add something and it doesn't.
pub spec fn is_worth_it(charged: [Option], in_use: [Text], picks: [Bool], patched: [Bool]) -> Bool {
  if adds_any(charged, in_use, picks) and not adds_any(charged, in_use, patched) {
    cost_of(charged, picks) < cost_of(charged, patched)
  } else {
    cost_of(charged, picks) <= cost_of(charged, patched)
  }
}

pub spec fn is_worth_it_in_each_group(
  charged: [Option],
  times: Map<Text, Size>,
  in_use: [Text],
  barred: [Text],
  picks: [Bool],
) -> Bool {
  patched = plain_patch(charged, times, in_use, barred)
  every within: List<Bool> {
    if are_whole_groups(charged, times, barred, within) {
      is_worth_it(charged, in_use, those_within(picks, within), those_within(patched, within))
    }
  }
}

// These are whole groups, and no other whole groups have only some of them.
pub spec fn is_one_group(
  charged: [Option],
  times: Map<Text, Size>,
  barred: [Text],
  within: [Bool],
) -> Bool {
  are_whole_groups(charged, times, barred, within) and every others: List<Bool> {
    if are_whole_groups(charged, times, barred, others) {
      every a in 0..charged.size {
        every b in 0..charged.size {
          if within[a] and within[b] { others[a] == others[b] }
        }
      }
    }
  }
}

// The repair that `revise` finds. It can't depend on the minimum, which a Request doesn't have.
pub spec fn Request.repair(self) -> [Bool] {
  if @proposal() is some(found) { found.repair } else { [] }
}

// A cover with nothing barred, which in no group totals more than the plain patch. None of its new
// options could go, even if all those in use stayed. How cheap it is depends on the effort.
pub spec fn Request.is_repair(self, repair: [Bool]) -> Bool {
  opaque
  charged = @charged()
  staying = those_in_use(charged, @in_use, unbarred(charged, @barred))
  both = range_list(0, charged.size).map(at => staying[at] or repair.get(at) == true)
  is_cover(charged, @times, repair)
    and has_none_barred(charged, @barred, repair)
    and is_worth_it_in_each_group(charged, @times, @in_use, @barred, repair)
    and every at, option in charged {
      if repair[at] and not @in_use.has(option.name) {
        any need in option.meets {
          times_met(charged, both, need) <= times_required(charged, @times, need)
        }
      }
    }
}

// The group has an option in use, and against the repair the picks save nothing there, or less than
// the minimum.
pub spec fn Request.saves_too_little(self, minimum: Int, picks: [Bool], group: [Bool]) -> Bool {
  charged = @charged()
  saving =
    cost_of(charged, those_within(@repair(), group)) - cost_of(charged, those_within(picks, group))
  (saving <= 0 or saving < minimum) and any at in 0..charged.size {
    group.get(at) == true and @in_use.has(charged[at].name) and not @barred.has(charged[at].name)
  }
}

// The picks only depart from the repair in a group that saves enough, or has nothing in use.
pub spec fn Request.keeps_to_repair(self, minimum: Int, picks: [Bool]) -> Bool {
  opaque
  every group: List<Bool> {
    if is_one_group(@charged(), @times, @barred, group)
        and @saves_too_little(minimum, picks, group) {
      those_within(picks, group) == those_within(@repair(), group)
    }
  }
}

// Each group picks just its repair if the `usual` picks save too little, and otherwise just those.
pub spec fn Request.is_judged_by_group(self, minimum: Int, usual: [Bool], picks: [Bool]) -> Bool {
  opaque
  every group: List<Bool> {
    if is_one_group(@charged(), @times, @barred, group) {
      if @saves_too_little(minimum, usual, group) {
        those_within(picks, group) == those_within(@repair(), group)
      } else {
        those_within(picks, group) == those_within(usual, group)
      }
    }
  }
}
