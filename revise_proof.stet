// Why what's true of the numbered problem is true of a revision in the caller's names.

part of cover

proof fn numbering_is_at_charges(
  options: [Option],
  in_use: [Text],
  fee: Cost,
  times: Map<Text, Size>,
  numbered: Numbered,
) {
  spec charged = at_charges(options, in_use, fee)

  require numbered.has_needs_of(options, times), has_distinct_names(options), options.size < 1 << 32
  require every at, option in options { numbered.problem.costs[at] == charge(option, in_use, fee) }
  require options.sum(option => charge(option, in_use, fee)) <= Int.max_value()

  claim numbered.is_for(charged, times) and has_distinct_names(charged)
  claim numbered.problem.fits()

  numbered.agrees_on(charged, times, all_of(charged))
  all_cost(charged, charged.size)
}

// The charges of the first `count` picks are their costs, and a fee for each that's new.
proof fn adding_fees(options: [Option], in_use: [Text], fee: Cost, picks: [Bool], count: Int) {
  spec charged = at_charges(options, in_use, fee)

  require 0 <= count <= options.size == picks.size
  require every at, option in options { charged[at].cost == charge(option, in_use, fee) }
  decreases count

  claim range_list(0, count).sum(at => if picks.get(at) == true { charged[at].cost } else { 0 })
    == range_list(0, count).sum(at => if picks.get(at) == true { options[at].cost } else { 0 })
      + fee * range_list(0, count).count(at => picks[at] and not in_use.has(options[at].name))

  if count > 0 { adding_fees(options, in_use, fee, picks, count - 1) }
}

proof fn barred_start_set_aside(options: [Option], barred: [Text], start: [Decision]) {
  require start.size == options.size
  require every at, option in options {
    start[at] == if barred.has(option.name) { Decision.dropped } else { Decision.open }
  }

  claim are_told(options, as_set_aside(barred), start)
}

proof fn floor_bounds_the_total(request: Request, numbered: Numbered, floor: Int) {
  require numbered.has_needs_of(request.options, request.times)
  require numbered.is_for(request.charged(), request.times)
  require is_floor(numbered.problem, opening(unbarred(request.options, request.barred)), floor)
  claim request.has_no_cover_under(floor)

  prove every picks: List<Bool> {
    if is_cover(request.options, request.times, picks)
        and has_none_barred(request.options, request.barred, picks) {
      floor <= cost_of(request.charged(), picks)
    }
  } by {
    numbered.agrees_on(request.options, request.times, picks)
  }
}

proof fn plain_patches_agree(
  charged: [Option],
  times: Map<Text, Size>,
  in_use: [Text],
  barred: [Text],
  numbered: Numbered,
) {
  spec allowed = unbarred(charged, barred)

  require numbered.is_for(charged, times)
  require every at, option in charged { numbered.problem.in_use.has(at) == in_use.has(option.name) }

  claim plain_patch(charged, times, in_use, barred) == patch.plain_picks(numbered.problem, allowed)

  staying = those_in_use(charged, in_use, allowed)
  prove staying == staying_in(numbered.problem, allowed)
  numbered.agrees_on(charged, times, staying)
  prove every at in 0..charged.size {
    every need, name in numbered.need_names {
      patch.rank(numbered.problem, allowed, need, at)
        == count_ahead(charged, in_use, barred, name, at)
    }
  }
}

proof fn totals_within_agree(
  charged: [Option],
  times: Map<Text, Size>,
  in_use: [Text],
  numbered: Numbered,
  picks: [Bool],
  within: [Bool],
) {
  require numbered.is_for(charged, times), picks.size == within.size == charged.size
  require every at, option in charged { numbered.problem.in_use.has(at) == in_use.has(option.name) }
  claim cost_of(charged, those_within(picks, within))
    == groups.cost_within(numbered.problem, picks, within)
  claim adds_any(charged, in_use, those_within(picks, within))
    == adds_within(numbered.problem, picks, within)
}

proof fn no_worse_is_worth_it(
  charged: [Option],
  times: Map<Text, Size>,
  in_use: [Text],
  barred: [Text],
  numbered: Numbered,
  picks: [Bool],
) {
  spec allowed = unbarred(charged, barred)
  spec patched = patch.plain_picks(numbered.problem, allowed)

  require numbered.is_for(charged, times), picks.size == charged.size
  require every at, option in charged { numbered.problem.in_use.has(at) == in_use.has(option.name) }
  require is_no_worse(numbered.problem, allowed, picks, patched)

  claim is_worth_it_in_each_group(charged, times, in_use, barred, picks)
  claim is_worth_it(charged, in_use, picks, plain_patch(charged, times, in_use, barred))

  plain_patches_agree(charged, times, in_use, barred, numbered)
  prove every within: List<Bool> {
    if are_whole_groups(charged, times, barred, within) {
      is_worth_it(charged, in_use, those_within(picks, within), those_within(patched, within))
    }
  } by {
    prove groups.is_closed(numbered.problem, allowed, within)
    totals_within_agree(charged, times, in_use, numbered, picks, within)
    totals_within_agree(charged, times, in_use, numbered, patched, within)
  }

  prove are_whole_groups(charged, times, barred, all_of(charged))
  prove those_within(picks, all_of(charged)) == picks
  prove those_within(patched, all_of(charged)) == patched
}

// One group, in the caller's names, is the members of one of the numbered groups.
proof fn one_group_has_one_label(
  charged: [Option],
  times: Map<Text, Size>,
  barred: [Text],
  numbered: Numbered,
  found: groups.Groups,
  group: List<Bool>,
  member: Int,
) {
  spec allowed = unbarred(charged, barred)

  require numbered.is_for(charged, times), found.is_for(numbered.problem, allowed)
  require is_one_group(charged, times, barred, group), 0 <= member < charged.size, group[member]

  claim group == found.members(found.labels[member])

  members = found.members(found.labels[member])
  prove groups.is_closed(numbered.problem, allowed, group)
  closed_set_is_whole_groups(charged, times, barred, numbered, members)
}

proof fn closed_set_is_whole_groups(
  charged: [Option],
  times: Map<Text, Size>,
  barred: [Text],
  numbered: Numbered,
  within: [Bool],
) {
  require numbered.is_for(charged, times),
    groups.is_closed(numbered.problem, unbarred(charged, barred), within)
  claim are_whole_groups(charged, times, barred, within)
}

proof fn numbered_repair_is_repair(request: Request, numbered: Numbered, repair: [Bool]) {
  spec charged = request.charged()
  spec times = request.times
  spec in_use = request.in_use
  spec barred = request.barred
  spec allowed = unbarred(charged, barred)

  require numbered.is_for(charged, times), repairing.is_repair(numbered.problem, allowed, repair)
  require every at, option in charged { numbered.problem.in_use.has(at) == in_use.has(option.name) }

  claim request.is_repair(repair)

  no_worse_is_worth_it(charged, times, in_use, barred, numbered, repair)
  numbered.agrees_on(charged, times, repair)
  staying = those_in_use(charged, in_use, allowed)
  both = range_list(0, charged.size).map(at => staying[at] or repair.get(at) == true)
  prove both == repairing.with_staying(numbered.problem, allowed, repair)
  numbered.agrees_on(charged, times, both)
  prove every at, option in charged {
    if repair[at] and not in_use.has(option.name) {
      any need in option.meets {
        times_met(charged, both, need) <= times_required(charged, times, need)
      }
    }
  } by {
    prove is_essential(numbered.problem, both, at)
    prove any need in 0..numbered.need_names.size {
      name = numbered.need_names[need]
      option.meets.has(name)
        and times_met(charged, both, name) <= times_required(charged, times, name)
    }
  }
}

proof fn numbered_verdict_holds_by_group(
  request: Request,
  minimum: Int,
  numbered: Numbered,
  found: Proposal,
  picks: [Bool],
) {
  spec charged = request.charged()
  spec times = request.times
  spec in_use = request.in_use
  spec barred = request.barred
  spec allowed = unbarred(charged, barred)
  spec repair = found.repair
  spec best = found.best.picks

  require numbered.is_for(charged, times), found.groups.is_for(numbered.problem, allowed)
  require every at, option in charged { numbered.problem.in_use.has(at) == in_use.has(option.name) }
  require request.repair() == repair, repair.size == best.size == picks.size == charged.size
  require savings.is_judged(numbered.problem, allowed, found.groups, minimum, repair, best, picks)

  claim request.is_judged_by_group(minimum, best, picks)

  prove every group: List<Bool> {
    if is_one_group(charged, times, barred, group) {
      if request.saves_too_little(minimum, best, group) {
        those_within(picks, group) == those_within(repair, group)
      } else {
        those_within(picks, group) == those_within(best, group)
      }
    }
  } by {
    if group.find(true) is some(member) {
      one_group_has_one_label(charged, times, barred, numbered, found.groups, group, member)
      totals_within_agree(charged, times, in_use, numbered, best, group)
      totals_within_agree(charged, times, in_use, numbered, repair, group)
      prove request.saves_too_little(minimum, best, group)
        == savings.saves_too_little(numbered.problem, allowed, minimum, repair, best, group)
    }
  }
}

// A group that isn't held gets the best picks, so those that it ends up with save enough.
proof fn judged_picks_keep_to_repair(request: Request, minimum: Int, best: [Bool], picks: [Bool]) {
  require request.is_judged_by_group(minimum, best, picks)
  claim request.keeps_to_repair(minimum, picks)
}

// A group that's held with no minimum is held with any. So what's picked with none can stand for
// the best that was found.
proof fn held_groups_stay_held(
  request: Request,
  minimum: Cost,
  best: [Bool],
  usual: [Bool],
  picks: [Bool],
) {
  require request.is_judged_by_group(0, best, usual)
  require request.is_judged_by_group(minimum, best, picks)
  claim request.is_judged_by_group(minimum, usual, picks)
}

// The answer is the request's proposal, with the minimum applied to it afterward.
spec fn Request.is_answered_by(self, minimum: Int, answer: Revision) -> Bool {
  @proposal() is some(found)
    and answer.lower_bound == found.lower_bound
    and answer.total - answer.passed_up == found.best.cost
    and @is_judged_by_group(minimum, found.best.picks, picks_of(@options, answer.chosen))
}

// What a revision's search proposes.
spec fn Request.proposal(self) -> Proposal? {
  proposal_for(@options, @in_use, @barred, @fee, @times, @effort)
}

spec fn proposal_for(
  options: [Option],
  in_use: [Text],
  barred: [Text],
  fee: Cost,
  times: Map<Text, Size>,
  effort: Size,
) -> Proposal? {
  opaque
  used = Set.of(in_use)
  if check_options(options, used, fee) returns _
      and numbering.number_needs(options, times, used, fee) returns _
      and all_but(options, barred) returns _
      and by_name(options) returns _ {
    whole = numbering.number_needs(options, times, used, fee).problem
    allowed = all_but(options, barred)
    if whole.fits()
        and whole.is_cover(allowed)
        and Proposal.find(whole, allowed, by_name(options), effort) returns _ {
      return Proposal.find(whole, allowed, by_name(options), effort)
    }
  }

  none
}
