// Finds the plain patch of the choice that's in use, which takes no search. No group of a revision
// may total more than it.

part patch_proof

import ./groups { Groups }
import ./problem { Problem, is_cheapest_first, is_picked }
import ./selection { Selection }
import ./terms { is_lean_cover, is_within, staying_in }

pub type Patch {
  pub readonly groups: Groups,
  pub readonly plain: List<Bool>,
  // The lean patch, which is the plain one without its spare options.
  pub readonly lean: List<Bool>,
}

pub fn Patch.of(problem: Problem, allowed: [Bool]) -> Patch {
  proved require problem.fits() and problem.is_cover(allowed)
  claim result.is_for(problem, allowed)
  claim never panics
  claim terminates

  plain = plain_patch(problem, allowed)
  Patch {
    groups: Groups.of(problem, allowed),
    lean: Selection.trimmed(problem, plain).picks,
    plain,
  }
}

// Picks the allowed options that are in use, and for each need that those leave short, as many of
// its cheapest other options as it's missing.
fn plain_patch(problem: Problem, allowed: [Bool]) -> List<Bool> {
  proved require problem.is_cover(allowed)
  claim problem.is_cover(result) and is_within(result, allowed)
  claim result == plain_picks(problem, allowed)
  claim never panics

  staying = List.filled_by(allowed.size, option => allowed[option] and problem.in_use.has(option))
  prove staying == staying_in(problem, allowed)
  counts = problem.tally(staying)
  var picks = copy staying
  for need, demand in problem.demands {
    invariant is_within(staying, picks) and is_within(picks, plain_picks(problem, allowed))
    invariant every done in 0..need { problem.times_met(picks, done) >= problem.demands[done] }
    invariant every done in 0..need {
      every option in 0..picks.size {
        if is_filler(problem, allowed, done, option) { picks[option] }
      }
    }

    if counts[need] < demand {
      fill(problem, allowed, need, demand - counts[need], edit picks)
    }

    proof terms.more_meet_more(problem, staying, picks, need)
  }

  picks
}

// Picks a need's cheapest options that are allowed and new.
fn fill(problem: Problem, allowed: [Bool], need: Size, missing: Size, edit picks: List<Bool>) {
  spec staying = staying_in(problem, allowed)

  proved require problem.is_cover(allowed) and need < problem.demands.size
  proved require missing == problem.demands[need] - problem.times_met(staying, need)
  proved require is_within(staying, picks) and is_within(picks, plain_picks(problem, allowed))
  claim is_within(old picks, picks) and is_within(picks, plain_picks(problem, allowed))
  claim problem.times_met(picks, need) >= problem.demands[need]
  claim every option in 0..picks.size {
    if is_filler(problem, allowed, need, option) { picks[option] }
  }

  claim never panics

  others =
    problem.providers[need].filter(option => allowed[option] and not problem.in_use.has(option))
  proof having_enough(problem, allowed, need, others)
  prove every at in 0..missing { plain_picks(problem, allowed)[others[at]] } by {
    ranking(problem, allowed, need, others, at)
  }

  prove every at in missing..others.size { not is_filler(problem, allowed, need, others[at]) } by {
    ranking_behind(problem, allowed, need, others, at)
  }

  for option in others[..missing] { picks[option] = true }
  proof terms.each_adds_one(problem, staying, picks, others[..missing], need)
}
