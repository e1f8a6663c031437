// A cover that's partly decided, with counts for each need that are kept up to date.

import ./problem { Problem, add_to_each }

pub type Decision = open | taken | dropped

pub type Partial {
  pub readonly decisions: List<Decision>,
  // For each need, how many of its options are taken, and how many haven't been dropped.
  pub readonly taken: List<Int>,
  pub readonly available: List<Int>,
}

pub spec fn taken_in(decisions: [Decision]) -> [Bool] {
  decisions.map(decision => decision == :taken)
}

pub spec fn kept_in(decisions: [Decision]) -> [Bool] {
  decisions.map(decision => decision != :dropped)
}

// The picks have every option that's taken, and none that's dropped.
pub spec fn agrees(decisions: [Decision], picks: [Bool]) -> Bool {
  picks.size == decisions.size and every option in 0..decisions.size {
    decisions[option] == :open or picks[option] == (decisions[option] == :taken)
  }
}

pub spec fn Partial.is_for(self, problem: Problem) -> Bool {
  @decisions.size == problem.costs.size
    and problem.is_tally(taken_in(@decisions), @taken)
    and problem.is_tally(kept_in(@decisions), @available)
}

pub fn Partial.new(problem: Problem, take decisions: List<Decision>) -> Partial {
  proved require decisions.size == problem.costs.size
  claim result.is_for(problem) and result.decisions == old decisions
  claim never panics

  taken = problem.tally(decisions.map(decision => decision == :taken))
  available = problem.tally(decisions.map(decision => decision != :dropped))
  Partial { decisions, taken, available }
}

pub fn Partial.all_open(problem: Problem) -> Partial {
  claim result.is_for(problem) and every decision in result.decisions { decision == :open }

  Partial.new(problem, List.filled(problem.costs.size, Decision.open))
}

pub spec fn opening(allowed: [Bool]) -> [Decision] {
  allowed.map(is_allowed => if is_allowed { Decision.open } else { Decision.dropped })
}

// Leaves the allowed options open, and drops the others.
pub fn Partial.allowing(problem: Problem, allowed: [Bool]) -> Partial {
  proved require allowed.size == problem.costs.size
  claim result.is_for(problem) and result.decisions == opening(allowed)
  claim kept_in(result.decisions) == allowed

  Partial.new(problem, allowed.map(is_allowed => if is_allowed { :open } else { :dropped }))
}

pub fn Partial.take_option(edit self, problem: Problem, option: Size) {
  require @decisions[option] == :open
  proved require @is_for(problem)
  claim @is_for(problem) and @decisions == (old @decisions).with_item_at(option, :taken)
  claim never panics

  @decisions[option] = :taken
  add_to_each(edit @taken, problem.meets[option], 1)
  proof problem.changing_one(taken_in(old @decisions), taken_in(@decisions), option)
}

pub fn Partial.drop_option(edit self, problem: Problem, option: Size) {
  require @decisions[option] == :open
  proved require @is_for(problem)
  claim @is_for(problem) and @decisions == (old @decisions).with_item_at(option, :dropped)
  claim never panics

  @decisions[option] = :dropped
  add_to_each(edit @available, problem.meets[option], -1)
  proof problem.changing_one(kept_in(old @decisions), kept_in(@decisions), option)
}

// Whether the taken options don't yet meet a need often enough.
pub fn Partial.is_short(self, problem: Problem, need: Size) -> Bool {
  @taken[need] < problem.demands[need]
}

// Whether a need requires every one of its options that hasn't been dropped.
pub fn Partial.is_tight(self, problem: Problem, need: Size) -> Bool {
  @available[need] <= problem.demands[need]
}

// No need forces the option, and one that's still short could use it.
pub spec fn Partial.is_in_doubt(self, problem: Problem, option: Int) -> Bool {
  @taken.size == @available.size == problem.demands.size
    and (every need, demand in problem.demands {
      if problem.does_meet(option, need) { @available[need] > demand }
    })
    and any need in 0..problem.demands.size {
      problem.does_meet(option, need) and @taken[need] < problem.demands[need]
    }
}

// No open option is forced or unneeded.
pub spec fn Partial.leaves_only_choices(self, problem: Problem) -> Bool {
  every option, decision in @decisions { decision != :open or @is_in_doubt(problem, option) }
}

// Whether deciding an option has just made a need tight, or just met it.
pub spec fn Partial.has_settled(self, problem: Problem, option: Int, need: Int) -> Bool {
  counts = if @decisions.get(option) == :dropped { @available } else { @taken }
  problem.does_meet(option, need) and counts.get(need) == problem.demands.get(need)
}

// The same, for a need that the option is known to meet.
pub fn Partial.is_just_settled(self, problem: Problem, option: Size, need: Size) -> Bool {
  count = if @decisions[option] == :dropped { @available[need] } else { @taken[need] }
  count == problem.demands[need]
}

// Deciding one option leaves another in doubt, unless it settles a need that they share.
pub proof fn Partial.staying_in_doubt(
  self,
  problem: Problem,
  before: Partial,
  option: Int,
  other: Int,
) {
  require @is_for(problem), before.is_for(problem), before.is_in_doubt(problem, other)
  require 0 <= option < @decisions.size, before.decisions[option] == :open
  require @decisions == before.decisions.with_item_at(option, @decisions[option])
  claim @is_in_doubt(problem, other) or any need in 0..problem.demands.size {
    @has_settled(problem, option, need) and problem.does_meet(other, need)
  }

  problem.changing_one(taken_in(before.decisions), taken_in(@decisions), option)
  problem.changing_one(kept_in(before.decisions), kept_in(@decisions), option)
}

// Whether the options that haven't been dropped are enough for every need.
pub fn Partial.can_cover(self, problem: Problem) -> Bool {
  proved require @is_for(problem)
  claim result == problem.is_cover(kept_in(@decisions))

  for need, demand in problem.demands {
    if @available[need] < demand { return false }
  }

  true
}
