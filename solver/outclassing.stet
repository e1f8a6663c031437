// The reduction that takes effort: an option is dropped if enough rivals outclass it.

import ./budget { Budget }
import ./floors { is_outclassed }
import ./partial { Partial }
import ./problem { Problem, signature }
import ./queue { Queue }
import ./reasons { Reason, Step, is_fair_swap }
import ./terms { is_within }
import ./twins { Twins }

// The steps that one lookup in an option's needs is counted as.
const lookup_steps = 16

// An option that outclasses another is named in the answer. That costs this many steps, and one for
// each byte of the name. It limits the answer's size, which could be the square of the input's.
const naming_steps = 40

// Whether the reasons will be in the answer. If so, this has the bytes in each option's name.
pub type Reporting = unreported | by_name(List<Size>)

pub spec fn Reporting.is_for(self, problem: Problem) -> Bool {
  if self is :by_name(sizes) { sizes.size == problem.costs.size }
}

pub type RivalFinder { twins: Twins, reporting: Reporting }

pub spec fn RivalFinder.is_for(self, problem: Problem) -> Bool {
  @twins.are_below(problem.costs.size) and @reporting.is_for(problem)
}

pub fn RivalFinder.new(problem: Problem, partial: Partial, reporting: Reporting) -> RivalFinder {
  proved require partial.is_for(problem) and reporting.is_for(problem)
  claim result.is_for(problem)
  claim never panics

  RivalFinder { twins: Twins.of(problem, partial.decisions), reporting }
}

// Why an open option is outclassed, if that can be found within the budget.
pub fn RivalFinder.reason_for(
  self,
  problem: Problem,
  partial: Partial,
  option: Size,
  edit budget: Budget,
) -> Reason? {
  proved require @is_for(problem) and partial.is_for(problem)
  proved require partial.decisions.get(option) == :open
  claim if result is some(reason) {
    reason.holds(problem, partial.decisions, option) and Step { option, reason }.is_fair(problem)
  }

  claim if old budget.left == 0 { result is none }
  claim budget.left <= old budget.left
  claim never panics

  if budget.is_spent() { return none }

  // Whatever outclasses this option outclasses its twins, and the latest has to go first.
  if @twins.later.get(option) is some(twin) and partial.decisions[twin] == :open { return none }
  short = problem.meets[option].filter(need => partial.is_short(problem, need))
  :outclassed_by(try find_rivals(problem, @reporting, partial, option, short, edit budget))
}

// Adds the options that any of the three rules may newly apply to, now that this one is decided.
pub fn RivalFinder.push_affected(
  self,
  edit queue: Queue,
  problem: Problem,
  partial: Partial,
  option: Size,
  edit budget: Budget,
) {
  proved require partial.is_for(problem) and option < problem.costs.size == queue.is_waiting.size
  proved require @is_for(problem)
  claim is_within(old queue.is_waiting, queue.is_waiting)
  claim queue.has_settled(problem, partial, option)
  claim budget.left <= old budget.left
  claim never panics

  is_taken = partial.decisions[option] == :taken
  for need in problem.meets[option] {
    // While a need is still short, missing one fewer only makes its options easier to outclass.
    if partial.is_just_settled(problem, option, need)
        or (is_taken and partial.is_short(problem, need) and not budget.is_spent()) {
      budget.spend(problem.providers[need].size)
      queue.push_all(problem.providers[need])
    }
  }

  // The twin before it may have been waiting for it to go first.
  if @twins.earlier.get(option) is some(twin) { queue.push(twin) }
}

// Finds open options that cost no more than this one and meet all of its short needs. It takes as
// many as any of those needs is missing. Then a cover either has a rival left to swap this option
// for, or has them all and can do without it.
fn find_rivals(
  problem: Problem,
  reporting: Reporting,
  partial: Partial,
  option: Size,
  short: [Size],
  edit budget: Budget,
) -> List<Size>? {
  proved require partial.is_for(problem) and option < problem.costs.size
  proved require reporting.is_for(problem)
  proved require every need in short {
    need < problem.demands.size and problem.demands[need] > 0 and problem.does_meet(option, need)
  }

  proved require every need in 0..problem.demands.size {
    if problem.does_meet(option, need) and partial.taken[need] < problem.demands[need] {
      short.has(need)
    }
  }

  claim if result is some(found) { is_outclassed(problem, partial.decisions, option, found) }
  claim if result is some(found) {
    every rival in found { is_fair_swap(problem, option, rival) }
  }

  claim if old budget.left == 0 { result is none }
  claim budget.left <= old budget.left
  claim never panics

  // One pass finds both, since a wide option may be looked at very often.
  var wanted = 0, rarest = try short.first()
  for at, need in short {
    invariant every seen in short[..at] { problem.demands[seen] - partial.taken[seen] <= wanted }
    invariant short.has(rarest)

    wanted = max(wanted, problem.demands[need] - partial.taken[need])
    if partial.available[need] < partial.available[rarest] { rarest = need }
  }

  bits = signature(short)

  var rivals = Set<Size>()
  for rival in problem.providers[rarest] {
    invariant every found in rivals {
      found < problem.costs.size
        and found != option
        and is_fair_swap(problem, option, found)
        and partial.decisions[found] == :open
        and problem.costs[found] <= problem.costs[option]
        and every need in short { problem.does_meet(found, need) }
    }

    if budget.is_spent() or problem.costs[rival] > problem.costs[option] { return none }
    budget.spend(1)

    // Most options are ruled out here, without reading their needs.
    if problem.signatures[rival] & bits != bits { continue }
    if rival == option or partial.decisions[rival] != :open { continue }
    if problem.is_change_for_nothing(option, rival) { continue }
    if not has_all(problem.meets[rival], short, edit budget) { continue }

    budget.spend(naming_steps)
    if reporting is :by_name(sizes) { budget.spend(sizes[rival]) }
    rivals.add(rival)
    if rivals.size == wanted { return rivals.keys() }
  }

  none
}

fn has_all(sorted: [Size], needs: [Size], edit budget: Budget) -> Bool {
  claim if result {
    every need in needs { sorted.has(need) }
  }

  claim budget.left <= old budget.left

  if sorted.size < needs.size { return false }
  for need in needs {
    budget.spend(lookup_steps)
    if sorted.get(sorted.partition_point(other => other < need)) != need { return false }
  }

  true
}
