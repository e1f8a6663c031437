// Finds the repair of the choice that's in use: the cheapest new options for just the needs that it
// leaves short, and then the cheapest cover among those and the ones in use.

part repair_proof

import ./budget { Budget }
import ./floors { is_within }
import ./partial { Decision, Partial, kept_in }
import ./patch as patching { Patch, is_lean_cover, is_no_worse, plain_picks }
import ./problem { Problem, is_picked }
import ./selection { Selection, is_essential }
import ./solution { Solution }

// A group with nothing in use has nothing to repair, so it gets its lean patch and takes no search.
pub fn find(problem: Problem, allowed: [Bool], patch: Patch, edit budget: Budget) -> List<Bool> {
  proved require problem.fits() and problem.is_cover(allowed) and patch.is_for(problem, allowed)
  claim is_repair(problem, allowed, result)
  claim budget.left <= old budget.left
  claim never panics
  claim terminates

  if problem.in_use.is_empty() { return patch.lean }
  var share = budget.split_off(budget.left / 2)
  filled = with_additions(problem, allowed, patch, edit share)
  budget.take_back(share)

  found = cheapest_cover(problem, Partial.allowing(problem, filled), edit budget)
  patching.cheaper_of(problem, allowed, patch.groups, patching.trimmed(problem, filled), found)
}

// Picks the allowed options that are in use, and the cheapest new ones that make them a cover.
fn with_additions(
  problem: Problem,
  allowed: [Bool],
  patch: Patch,
  edit budget: Budget,
) -> List<Bool> {
  proved require problem.fits() and problem.is_cover(allowed) and patch.is_for(problem, allowed)
  claim problem.is_cover(result) and is_within(result, allowed)
  claim is_no_worse(problem, allowed, result, plain_picks(problem, allowed))
  claim adds_only_what_is_short(problem, allowed, result)
  claim budget.left <= old budget.left
  claim never panics
  claim terminates

  offered = patch.groups.mix(patch.lean, allowed, patch.groups.in_use(problem, allowed))
  decisions: List<Decision> = List.filled_by(offered.size, option => {
    if not offered[option] { :dropped } else if problem.in_use.has(option) { :taken } else { :open }
  })

  found = cheapest_cover(problem, Partial.new(problem, decisions), edit budget)
  proposed = List.filled_by(found.size, option => found[option] or decisions[option] == :taken)

  // A search that's cut short can do worse than the plain patch.
  plain = without_spare_additions(problem, patch.plain)
  without_spare_additions(
    problem,
    patching.cheaper_of(problem, allowed, patch.groups, plain, proposed),
  )
}

fn without_spare_additions(problem: Problem, cover: [Bool]) -> List<Bool> {
  proved require problem.fits() and problem.is_cover(cover)
  claim never panics

  Selection.trimmed(problem, cover, fixed: problem.in_use)?.picks else panic("it's a cover")
}

fn cheapest_cover(problem: Problem, take partial: Partial, edit budget: Budget) -> List<Bool> {
  proved require problem.fits() and partial.is_for(problem)
  proved require problem.is_cover(kept_in(partial.decisions))
  claim is_lean_cover(problem, kept_in(old partial.decisions), result)
  claim budget.left <= old budget.left
  claim never panics
  claim terminates

  // These reductions aren't reported, so no name has to be paid for.
  name_sizes: List<Size> = List.filled(problem.costs.size, 0)
  Solution.find(problem, name_sizes, edit partial, budget.left / 2, edit budget).best.picks
}
