// Why what's true of the numbered problem is true of a revision in the caller's names.

part of cover

proof fn charging(
  options: [Option],
  in_use: [Text],
  fee: Cost,
  times: Map<Text, Size>,
  numbered: Numbered,
) {
  spec charged = at_charges(options, in_use, fee)

  require numbered.has_needs_of(options, times), has_distinct_names(options), options.size < 1 << 32
  require every at, option in options { numbered.problem.costs[at] == charge(option, in_use, fee) }
  require options.sum(option => charge(option, in_use, fee)) <= Int.max_value()

  claim numbered.is_for(charged, times) and has_distinct_names(charged)
  claim numbered.problem.fits()

  prove every need: Text {
    times_required(charged, times, need) == times_required(options, times, need)
  }

  numbered.agrees_on(charged, times, all_of(charged))
  all_cost(charged, charged.size)
  prove charged.sum(option => option.cost) <= options.sum(option => charge(option, in_use, fee))
  prove numbered.problem.all() == all_of(charged)
}

// The charges of the first `count` picks are their costs, and a fee for each that's new.
proof fn adding_fees(options: [Option], in_use: [Text], fee: Cost, picks: [Bool], count: Int) {
  spec charged = at_charges(options, in_use, fee)

  require 0 <= count <= options.size == picks.size
  require every at, option in options { charged[at].cost == charge(option, in_use, fee) }
  decreases count

  claim range_list(0, count).sum(at => if picks.get(at) == true { charged[at].cost } else { 0 })
    == range_list(0, count).sum(at => if picks.get(at) == true { options[at].cost } else { 0 })
      + fee * range_list(0, count).count(at => picks[at] and not in_use.has(options[at].name))

  if count > 0 { adding_fees(options, in_use, fee, picks, count - 1) }
}

proof fn barring(options: [Option], barred: [Text], start: [Decision]) {
  require start.size == options.size
  require every at, option in options {
    start[at] == if barred.has(option.name) { Decision.dropped } else { Decision.open }
  }

  claim are_told(options, as_set_aside(barred), start)

  prove every at, name in barred { as_set_aside(barred)[at].option == name }
}
