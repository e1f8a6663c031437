// What a repair promises, whatever the effort.

part of repair

// The picks, and every allowed option that's in use.
pub spec fn with_staying(problem: Problem, allowed: [Bool], picks: [Bool]) -> [Bool] {
  range_list(0, problem.costs.size).map(option => {
    is_picked(picks, option) or (is_picked(allowed, option) and problem.in_use.has(option))
  })
}

// No new option could go while all those in use stayed.
pub spec fn adds_only_what_is_short(problem: Problem, allowed: [Bool], picks: [Bool]) -> Bool {
  every option in 0..picks.size {
    if picks[option] and not problem.in_use.has(option) {
      is_essential(problem, with_staying(problem, allowed, picks), option)
    }
  }
}

pub spec fn is_repair(problem: Problem, allowed: [Bool], picks: [Bool]) -> Bool {
  is_lean_cover(problem, allowed, picks)
    and is_no_worse(problem, allowed, picks, plain_picks(problem, allowed))
    and adds_only_what_is_short(problem, allowed, picks)
}

// Dropping some picks leaves the new ones as needed as they were.
proof fn keeping_less(problem: Problem, allowed: [Bool], few: [Bool], many: [Bool]) {
  spec plain = plain_picks(problem, allowed)

  require is_within(few, many), is_no_worse(problem, allowed, many, plain)
  require adds_only_what_is_short(problem, allowed, many)

  claim is_no_worse(problem, allowed, few, plain) and adds_only_what_is_short(problem, allowed, few)

  comparing.picking_less(problem, allowed, few, many)
  less = with_staying(problem, allowed, few)
  more = with_staying(problem, allowed, many)
  prove every need in 0..problem.demands.size {
    problem.times_met(less, need) <= problem.times_met(more, need)
  } by {
    terms.more_meet_more(problem, less, more, need)
  }
}

// With nothing in use, the lean patch keeps a repair's promises.
pub proof fn lean_patch_is_repair(problem: Problem, allowed: [Bool], patch: Patch) {
  require problem.in_use.is_empty(), patch.is_for(problem, allowed)
  claim is_repair(problem, allowed, patch.lean)

  comparing.picking_less(problem, allowed, patch.lean, plain_picks(problem, allowed))
}
