// Revises a choice that's already in use. What a caller is promised is in the claims of `revise`
// and `passing_up`, whose terms are in revise_rules.stet. What only serves to prove those is in
// revise_proof.stet.

part of cover

pub data Revision {
  // In the order that the options were given, with their own costs.
  chosen: List<Choice>,
  cost: Cost,
  // One fee for each added option.
  fees: Cost,
  // The cost and the fees together.
  total: Cost,
  // No cover without barred options totals less than this.
  lower_bound: Cost,
  // As in a Cover, but they compare charges, and never name a barred option.
  reductions: List<Reduction>,
  // The chosen options that aren't in use, in the order that the options were given.
  added: List<Text>,
  // The names in use that aren't chosen, in the order that they were first listed.
  dropped: List<Dropped>,
  // The total, less the total that there would be with no minimum saving.
  passed_up: Cost = 0,
}

pub data Dropped { name: Text, reason: DropReason }

// The first of these that fits is the one that's given.
pub type DropReason =
  // No option has that name.
  | gone
  | barred
  // It meets these needs, which the chosen options that are in use would alone leave short.
  | replaced(List<Text>)
  | spare

// Returns a cover with a low total charge, and no barred option. An option's charge is its cost,
// plus the fee if it isn't in use. `times` and `effort` are as for `solve`. A group that has an
// option in use gets its repair, unless it can save something against that, and at least
// `minimum_saving`.
pub fn revise(
  options: [Option],
  in_use: [Text],
  barred: [Text] = [],
  fee: Cost = 0,
  times: Map<Text, Size> = Map(),
  effort: Size = default_effort,
  minimum_saving: Cost = 0,
) -> Revision fails Refusal uses nothing {
  spec request = Request { options, in_use, barred, fee, times, effort }
  spec charged = at_charges(options, in_use, fee)
  spec picks = picks_of(options, result.chosen)

  // Every call returns a revision or a refusal.
  claim never panics
  claim terminates

  // The answer is a cover with nothing barred, and none of its options can be removed.
  claim if succeeds {
    is_cover(options, times, picks) and has_none_barred(options, barred, picks)
  }

  claim if succeeds { are_justified(options, times, result.chosen) }

  // Its sums are right.
  claim if succeeds { result.cost == cost_of(options, picks) }
  claim if succeeds { result.fees == fee * result.added.size }
  claim if succeeds {
    result.total == result.cost + result.fees == cost_of(charged, picks)
  }

  // No cover without barred options totals less than the lower bound. And the bound is at least
  // what any one need would cost to meet alone.
  claim if succeeds { request.has_no_cover_under(result.lower_bound) }
  claim if succeeds { request.can_meet_any_need_for(result.lower_bound) }

  // It never costs more than the plain patch, and changes nothing for nothing.
  spec patched = plain_patch(charged, times, in_use, barred)
  claim if succeeds { is_worth_it(charged, in_use, picks, patched) }
  claim if succeeds {
    is_worth_it_in_each_group(charged, times, in_use, barred, picks)
  }

  // A group with an option in use gets its repair, unless it saves something against that, and at
  // least the minimum. So it never totals more.
  claim if succeeds { request.is_repair(request.repair()) }
  claim if succeeds { request.keeps_to_repair(minimum_saving, picks) }
  claim if succeeds { minimum_saving > 0 or result.passed_up == 0 }

  // The names in use, less those dropped, plus those added, are exactly those chosen.
  claim if succeeds { request.are_the_changes(picks, result.added, result.dropped) }

  // Every reason is true.
  claim if succeeds { request.are_true_drops(picks, result.dropped) }
  claim if succeeds {
    are_true_reductions(charged, times, picks, result.reductions, as_set_aside(barred))
  }

  // It refuses only what it has to, in this order, and whatever it refuses for is so.
  spec overflows = options.sum(option => charge(option, in_use, fee)) > Int.max_value()
  spec is_clear = has_distinct_names(options) and not overflows
  spec are_known = every name in barred { is_offered(options, name) }
  claim succeeds == (is_clear and are_known and is_cover(options, times, unbarred(options, barred)))
  claim if fails :duplicate_name(name) { is_repeated(options, name) }
  claim if fails :costs_too_large { overflows }
  claim if fails :unknown_barred(name) { is_clear and is_first_unknown(options, barred, name) }
  claim if fails :uncoverable(named) {
    is_clear and are_known and names_the_shortages(options, times, unbarred(options, barred), named)
  }

  // The effort is handed out once. The repair gets at most a quarter, the reductions at most half,
  // and the search that isn't part of the repair at least half.
  spec has_nothing_to_repair = every option in options { not in_use.has(option.name) }
  claim Budget.new.calls.size <= 1
  claim before Budget.new(steps) { steps == effort }
  claim before repairing.find(_, _, _, given) { given.left <= effort / 4 }
  claim before reduce.reduce(_, _, _, given) { given.left <= effort / 2 }
  claim before piece_search.solve(_, given) { given.left <= effort }
  claim before piece_search.solve(_, given) {
    if has_nothing_to_repair or repairing.find returned _ { effort / 2 <= given.left }
  }

  // This one isn't a promise. It lets `passing_up` tell that two calls had the same search.
  claim if succeeds { request.is_answered_by(minimum_saving, result) }

  used = Set.of(in_use)
  prove options.sum(option => charge(option, in_use, fee))
    == options.sum(option => option.cost + numbering.fee_for(option, used, fee))
  check_options(options, used, fee)
  positions = positions_by_name(options)
  if barred.first_where(name => not positions.has(name)) is some(name) {
    fail :unknown_barred(name)
  }

  numbered = numbering.number_needs(options, times, used, fee)
  allowed = all_but(options, barred)
  short = shortages_in(options, times, numbered, allowed)
  if not short.is_empty() { fail :uncoverable(short) }

  proof numbering_is_at_charges(options, in_use, fee, times, numbered)
  proof numbered.agrees_on(options, times, allowed)
  spec start = opening(allowed)
  found = Proposal.find(numbered.problem, allowed, by_name(options), effort)
  prove repairing.is_repair(numbered.problem, allowed, found.repair)
  Verdict { picks: picked, cost: total, steps } =
    savings.pass_up(numbered.problem, allowed, found, minimum_saving)

  proof numbered.agrees_on(options, times, picked)
  proof numbered.agrees_on(charged, times, picked)
  proof floor_bounds_the_total(request, numbered, found.lower_bound)
  proof amount_can_meet_any_need(charged, times, numbered, allowed, found.lower_bound)
  chosen = choices(options, times, numbered, picked)
  added = added_names(options, used, picked)
  dropped = dropped_names(options, times, numbered, positions, in_use, barred, picked)
  reductions = steps.map(step => reduction(options, numbered, step))
  proof no_worse_is_worth_it(charged, times, in_use, barred, numbered, picked)
  prove identical(request.proposal(), found)
  proof numbered_repair_is_repair(request, numbered, found.repair)
  proof numbered_verdict_holds_by_group(request, minimum_saving, numbered, found, picked)
  proof judged_picks_keep_to_repair(request, minimum_saving, found.best.picks, picked)
  proof barred_start_set_aside(charged, barred, start)
  proof sound_steps_are_true_reductions(
    charged,
    times,
    numbered,
    as_set_aside(barred),
    start,
    steps,
    reductions,
    picked,
  )
  proof adding_fees(options, in_use, fee, picked, options.size)
  prove added.size
    == range_list(0, options.size).count(at => picked[at] and not in_use.has(options[at].name))
  fees = fee * added.size
  Revision {
    chosen,
    cost: total - fees,
    fees,
    total,
    lower_bound: found.lower_bound,
    reductions,
    added,
    dropped,
    passed_up: total - found.best.cost,
  }
}

// How a revision with a minimum saving compares with the same one without it.
pub proof fn passing_up(
  options: [Option],
  in_use: [Text],
  barred: [Text],
  fee: Cost,
  times: Map<Text, Size>,
  effort: Size,
  minimum_saving: Cost,
) {
  spec request = Request { options, in_use, barred, fee, times, effort }

  // The totals differ by the savings passed up, and the bound is the same.
  claim if revise(options, in_use, barred, fee, times, effort) returns usual {
    if revise(options, in_use, barred, fee, times, effort, minimum_saving) returns answer {
      answer.total - answer.passed_up == usual.total and answer.lower_bound == usual.lower_bound
    }
  }

  // The minimum only changes the groups that would have saved too little.
  claim if revise(options, in_use, barred, fee, times, effort) returns usual
      and revise(options, in_use, barred, fee, times, effort, minimum_saving) returns answer {
    request.is_judged_by_group(
      minimum_saving,
      picks_of(options, usual.chosen),
      picks_of(options, answer.chosen),
    )
  }

  if revise(options, in_use, barred, fee, times, effort) returns usual
      and revise(options, in_use, barred, fee, times, effort, minimum_saving) returns answer
      and request.proposal() is some(found) {
    held_groups_stay_held(
      request,
      minimum_saving,
      found.best.picks,
      picks_of(options, usual.chosen),
      picks_of(options, answer.chosen),
    )
  }
}

spec fn are_positions(options: [Option], positions: Map<Text, Size>) -> Bool {
  (every option in options { positions.has(option.name) })
    and every name, at in positions { at < options.size and options[at].name == name }
}

fn positions_by_name(options: [Option]) -> Map<Text, Size> {
  claim are_positions(options, result)

  var positions = Map<Text, Size>()
  for at, option in options { positions[option.name] = at }
  positions
}

fn added_names(options: [Option], in_use: Set<Text>, picks: [Bool]) -> List<Text> {
  proved require picks.size == options.size
  claim every name: Text {
    result.has(name) == (is_picked_by_name(options, picks, name) and not in_use.has(name))
  }

  claim result.size
    == range_list(0, options.size).count(at => picks[at] and not in_use.has(options[at].name))

  var added = List<Text>()
  for at, option in options {
    if picks[at] and not in_use.has(option.name) { added.push(option.name) }
  }

  added
}

fn dropped_names(
  options: [Option],
  times: Map<Text, Size>,
  numbered: Numbered,
  positions: Map<Text, Size>,
  in_use: [Text],
  barred: [Text],
  picks: [Bool],
) -> List<Dropped> {
  proved require numbered.has_needs_of(options, times) and picks.size == options.size
  proved require has_distinct_names(options) and are_positions(options, positions)
  claim every name: Text {
    (any each in result { each.name == name })
      == (in_use.has(name) and not is_picked_by_name(options, picks, name))
  }

  claim every each in result {
    is_true_drop(options, times, barred, those_in_use(options, in_use, picks), each)
  }

  claim never panics

  used = Set.of(in_use)
  barred_names = Set.of(barred)
  staying = List.filled_by(options.size, at => picks[at] and used.has(options[at].name))
  gaps = needs_left_short(options, times, numbered, staying)
  prove staying == those_in_use(options, in_use, picks)

  names = used.keys()
  var dropped = List<Dropped>()
  for done, name in names {
    invariant every each in dropped {
      in_use.has(each.name)
        and not is_picked_by_name(options, picks, each.name)
        and is_true_drop(options, times, barred, staying, each)
    }

    invariant every i in 0..done {
      is_picked_by_name(options, picks, names[i]) or any each in dropped { each.name == names[i] }
    }

    reason: DropReason = match positions.get(name) {
      none => :gone
      some(at) if picks[at] => continue
      some(_) if barred_names.has(name) => :barred
      some(at) => replaced_or_spare(options[at], gaps)
    }

    prove is_true_drop(options, times, barred, staying, Dropped { name, reason })
    dropped.push(Dropped { name, reason })
  }

  dropped
}

fn needs_left_short(
  options: [Option],
  times: Map<Text, Size>,
  numbered: Numbered,
  picks: [Bool],
) -> Set<Text> {
  proved require numbered.has_needs_of(options, times) and picks.size == options.size
  claim every need: Text { result.has(need) == is_short(options, times, picks, need) }

  Set.of(shortages_in(options, times, numbered, picks).map(shortage => shortage.need))
}

// `gaps` has the needs that the chosen options in use would alone leave short.
fn replaced_or_spare(option: Option, gaps: Set<Text>) -> DropReason {
  claim if result is :replaced(needs) {
    needs.size > 0 and needs.all_distinct(need => need) and every need: Text {
      needs.has(need) == (option.meets.has(need) and gaps.has(need))
    }
  } else {
    result is :spare and every need in option.meets { not gaps.has(need) }
  }

  needs = Set.of(option.meets.filter(need => gaps.has(need))).keys()
  if needs.is_empty() { :spare } else { :replaced(needs) }
}
