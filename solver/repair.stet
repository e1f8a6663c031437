// Finds the repair of the choice that's in use: the cheapest new options for just the needs that it
// leaves short, and then the cheapest cover among those and the ones in use.

part repair_proof

import ./budget { Budget }
import ./comparing { cheaper_of, is_no_worse }
import ./partial { Decision, Partial, kept_in }
import ./patch { Patch, plain_picks }
import ./problem { Problem, is_picked }
import ./selection { Selection }
import ./solution { Solution }
import ./terms { is_essential, is_lean_cover, is_within, staying_in }

// A group with nothing in use has nothing to repair, so it gets its lean patch and takes no search.
pub fn find(problem: Problem, allowed: [Bool], patch: Patch, edit budget: Budget) -> List<Bool> {
  proved require problem.fits() and problem.is_cover(allowed) and patch.is_for(problem, allowed)
  claim is_repair(problem, allowed, result)
  claim budget.left <= old budget.left
  claim never panics
  claim terminates

  var share = budget.split_off(budget.left / 2)
  filled = with_additions(problem, allowed, patch, edit share)
  budget.take_back(share)

  // A search that's cut short can do worse than dropping the dearest spare options first.
  found = cheapest_cover(problem, Partial.allowing(problem, filled), edit budget)
  spec untrimmed = filled
  lean = Selection.trimmed(problem, filled).picks
  repair = cheaper_of(problem, allowed, patch.groups, lean, found)
  proof keeping_less(problem, allowed, repair, untrimmed)
  repair
}

// Picks the allowed options that are in use, and the cheapest new ones that make them a cover.
fn with_additions(
  problem: Problem,
  allowed: [Bool],
  patch: Patch,
  edit budget: Budget,
) -> List<Bool> {
  proved require problem.fits() and problem.is_cover(allowed) and patch.is_for(problem, allowed)
  claim problem.is_cover(result) and is_within(result, allowed)
  claim is_no_worse(problem, allowed, result, plain_picks(problem, allowed))
  claim adds_only_what_is_short(problem, allowed, result)
  claim budget.left <= old budget.left
  claim never panics
  claim terminates

  is_in_use = patch.groups.in_use(problem, allowed)
  offered = patch.groups.mix(patch.lean, allowed, is_in_use)
  proof patch.groups.covering(problem, allowed, patch.lean, allowed, is_in_use, offered)
  decisions: List<Decision> = List.filled_by(offered.size, option => {
    if not offered[option] { :dropped } else if problem.in_use.has(option) { :taken } else { :open }
  })

  prove kept_in(decisions) == offered

  // An allowed option that's in use marks its own group, so it's offered.
  prove every option in 0..allowed.size {
    if allowed[option] and problem.in_use.has(option) {
      is_in_use[patch.groups.labels[option]] and decisions[option] == :taken
    }
  }

  found = cheapest_cover(problem, Partial.new(problem, decisions), edit budget)
  proposed = List.filled_by(found.size, option => found[option] or decisions[option] == :taken)
  prove is_within(staying_in(problem, allowed), proposed)
  prove every need, demand in problem.demands { problem.times_met(proposed, need) >= demand } by {
    terms.more_meet_more(problem, found, proposed, need)
  }

  // A search that's cut short can do worse than the plain patch.
  plain = without_spare_additions(problem, allowed, patch.plain)
  cheaper = cheaper_of(problem, allowed, patch.groups, plain, proposed)
  filled = without_spare_additions(problem, allowed, cheaper)
  proof comparing.picking_less(problem, allowed, plain, plain_picks(problem, allowed))
  proof comparing.chaining(problem, allowed, cheaper, plain, plain_picks(problem, allowed))
  proof comparing.picking_less(problem, allowed, filled, cheaper)
  proof comparing.chaining(problem, allowed, filled, cheaper, plain_picks(problem, allowed))
  filled
}

fn without_spare_additions(problem: Problem, allowed: [Bool], cover: [Bool]) -> List<Bool> {
  proved require problem.fits() and problem.is_cover(cover)
  proved require is_within(staying_in(problem, allowed), cover)
  claim problem.is_cover(result) and is_within(result, cover)
  claim is_within(staying_in(problem, allowed), result)
  claim adds_only_what_is_short(problem, allowed, result)
  claim never panics

  Selection.trimmed(problem, cover, fixed: problem.in_use).picks
}

fn cheapest_cover(problem: Problem, take partial: Partial, edit budget: Budget) -> List<Bool> {
  proved require problem.fits() and partial.is_for(problem)
  proved require problem.is_cover(kept_in(partial.decisions))
  claim is_lean_cover(problem, kept_in(old partial.decisions), result)
  claim budget.left <= old budget.left
  claim never panics
  claim terminates

  Solution.find(problem, :unreported, edit partial, budget.left / 2, edit budget).best.picks
}
