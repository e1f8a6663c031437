// Keeps a revision from paying more than it has to. The search doesn't start from the choice that's
// in use, so in each group its cover is compared with that choice's plain patch and its repair.

part patch_proof

import ./comparing { cheaper_of, is_no_worse, is_no_worse_in }
import ./groups { Groups, cost_within, is_closed }
import ./partial { kept_in, opening }
import ./problem { Problem, is_cheapest_first, is_picked }
import ./reasons { Step, after, are_sound }
import ./selection { Selection }
import ./terms { is_lean, is_lean_cover, is_within, staying_in }
import ./tidying { tidied }

pub type Patch {
  pub readonly groups: Groups,
  pub readonly plain: List<Bool>,
  // The plain patch without its spare options.
  pub readonly lean: List<Bool>,
}

pub fn Patch.of(problem: Problem, allowed: [Bool]) -> Patch {
  proved require problem.fits() and problem.is_cover(allowed)
  claim result.is_for(problem, allowed)
  claim never panics
  claim terminates

  plain = plain_patch(problem, allowed)
  Patch {
    groups: Groups.of(problem, allowed),
    lean: Selection.trimmed(problem, plain).picks,
    plain,
  }
}

// Returns the cover that the search found, with the repair or the patch in each group where that
// does no worse. `steps` are the reductions that came before the search.
pub fn Patch.weigh(
  self,
  problem: Problem,
  allowed: [Bool],
  repair: [Bool],
  steps: [Step],
  found: [Bool],
) -> Selection {
  spec left = kept_in(after(opening(allowed), steps, steps.size))

  proved require problem.fits()
    and @is_for(problem, allowed)
    and are_sound(problem, opening(allowed), steps)
  proved require is_lean_cover(problem, allowed, repair)
    and is_no_worse(problem, allowed, repair, plain_picks(problem, allowed))
  proved require is_lean_cover(problem, left, found)
  proved require every step in steps { step.is_fair(problem) }
  claim is_no_worse(problem, allowed, result.picks, plain_picks(problem, allowed))
  claim if not problem.in_use.is_empty() {
    every group in 0..allowed.size {
      cost_within(problem, result.picks, @groups.members(group)) <= min(
        cost_within(problem, repair, @groups.members(group)),
        cost_within(problem, @lean, @groups.members(group)),
      )
    }
  }

  claim result.is_for(problem)
    and is_within(result.picks, left)
    and is_within(result.picks, allowed)
  claim is_lean(problem, result.picks)

  claim never panics
  claim terminates

  proof reasons.staying_decided(problem, opening(allowed), steps, 0, steps.size)
  prove is_within(left, allowed)
  Patch { groups, plain, .. } = self
  lean = cheaper_of(problem, allowed, groups, repair, @lean)

  // It starts lean, so that no new rival is brought in for an option that was spare.
  patch = tidied(problem, allowed, lean, steps)
  proof comparing.chaining(problem, allowed, lean, repair, plain)
  proof comparing.chaining(problem, allowed, patch, lean, plain)
  found_costs = groups.costs(problem, found)
  plain_costs = groups.costs(problem, plain)
  patch_costs = groups.costs(problem, patch)

  uses_patch = List.filled_by(found_costs.size, group => {
    // With nothing in use the choice is `solve`'s, unless that costs more than was promised.
    if problem.in_use.is_empty() {
      plain_costs[group] < found_costs[group]
    } else {
      patch_costs[group] <= found_costs[group]
    }
  })

  mixed = groups.mix(found, patch, uses_patch)
  proof groups.covering(problem, allowed, found, patch, uses_patch, mixed)
  prove every group in 0..allowed.size {
    is_no_worse_in(problem, mixed, plain, groups.members(group))
      and (problem.in_use.is_empty() or is_no_worse_in(problem, mixed, lean, groups.members(group)))
  } by {
    members = groups.members(group)
    prove is_closed(problem, allowed, members)
    prove is_no_worse_in(problem, patch, lean, members)
    if uses_patch[group] {
      prove cost_within(problem, mixed, members) == cost_within(problem, patch, members)
      prove is_no_worse_in(problem, patch, plain, members)
    } else {
      prove cost_within(problem, mixed, members) == cost_within(problem, found, members)
      if problem.in_use.is_empty() {
        comparing.having_to_add(problem, allowed, found, plain, members)
      }
    }
  }

  proof comparing.joining_groups(problem, allowed, groups, mixed, plain)
  spec untrimmed = mixed
  best = Selection.trimmed(problem, mixed)
  proof comparing.picking_less(problem, allowed, best.picks, untrimmed)
  proof comparing.picking_less(problem, allowed, plain, plain_picks(problem, allowed))
  proof comparing.chaining(problem, allowed, best.picks, untrimmed, plain)
  proof comparing.chaining(problem, allowed, best.picks, plain, plain_picks(problem, allowed))
  best
}

// Picks the allowed options that are in use, and for each need that those leave short, as many of
// its cheapest other options as it's missing.
fn plain_patch(problem: Problem, allowed: [Bool]) -> List<Bool> {
  proved require problem.is_cover(allowed)
  claim problem.is_cover(result) and is_within(result, allowed)
  claim result == plain_picks(problem, allowed)
  claim never panics

  staying = List.filled_by(allowed.size, option => allowed[option] and problem.in_use.has(option))
  prove staying == staying_in(problem, allowed)
  counts = problem.tally(staying)
  var picks = copy staying
  for need, demand in problem.demands {
    invariant is_within(staying, picks) and is_within(picks, plain_picks(problem, allowed))
    invariant every done in 0..need { problem.times_met(picks, done) >= problem.demands[done] }
    invariant every done in 0..need {
      every option in 0..picks.size {
        if is_filler(problem, allowed, done, option) { picks[option] }
      }
    }

    if counts[need] < demand {
      fill(problem, allowed, need, demand - counts[need], edit picks)
    }

    proof terms.more_meet_more(problem, staying, picks, need)
  }

  picks
}

// Picks a need's cheapest options that are allowed and new.
fn fill(problem: Problem, allowed: [Bool], need: Size, missing: Size, edit picks: List<Bool>) {
  spec staying = staying_in(problem, allowed)

  proved require problem.is_cover(allowed) and need < problem.demands.size
  proved require missing == problem.demands[need] - problem.times_met(staying, need)
  proved require is_within(staying, picks) and is_within(picks, plain_picks(problem, allowed))
  claim is_within(old picks, picks) and is_within(picks, plain_picks(problem, allowed))
  claim problem.times_met(picks, need) >= problem.demands[need]
  claim every option in 0..picks.size {
    if is_filler(problem, allowed, need, option) { picks[option] }
  }

  claim never panics

  others =
    problem.providers[need].filter(option => allowed[option] and not problem.in_use.has(option))
  proof having_enough(problem, allowed, need, others)
  prove every at in 0..missing { plain_picks(problem, allowed)[others[at]] } by {
    ranking(problem, allowed, need, others, at)
  }

  prove every at in missing..others.size { not is_filler(problem, allowed, need, others[at]) } by {
    ranking_behind(problem, allowed, need, others, at)
  }

  for option in others[..missing] { picks[option] = true }
  proof terms.each_adds_one(problem, staying, picks, others[..missing], need)
}
