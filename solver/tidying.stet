// Brings a cover into line with the reductions, without raising any group's cost.

part tidying_proof

import ./comparing { is_no_worse, is_no_worse_in }
import ./floors
import ./groups { cost_within, is_closed, paid_within }
import ./partial { Decision, agrees, kept_in, opening }
import ./problem { Problem, is_picked }
import ./reasons { Step, after, are_sound }
import ./selection { Selection }
import ./terms { is_within }

// Makes a cover keep to the reductions, and removes its spare options.
pub fn tidied(problem: Problem, allowed: [Bool], cover: [Bool], steps: [Step]) -> List<Bool> {
  proved require problem.fits() and are_sound(problem, opening(allowed), steps)
  proved require problem.is_cover(cover) and is_within(cover, allowed)
  proved require every step in steps { step.is_fair(problem) }
  claim is_no_worse(problem, allowed, result, cover)
  claim problem.is_cover(result)
    and is_within(result, kept_in(after(opening(allowed), steps, steps.size)))
  claim never panics

  var picks = copy cover
  for at, step in steps {
    // The picks are a cover that keeps to the steps so far, and no group has paid for that.
    invariant problem.is_cover(picks) and agrees(after(opening(allowed), steps, at), picks)
    invariant is_no_worse(problem, allowed, picks, cover)

    spec before = picks
    follow(step, edit picks)
    proof following(problem, after(opening(allowed), steps, at), step, before, picks)
    proof following_fairly(
      problem,
      allowed,
      after(opening(allowed), steps, at),
      step,
      before,
      picks,
    )
  }

  Selection.trimmed(problem, picks).picks
}

// Removes an option that was set aside, and puts a rival in its place unless all are picked.
fn follow(step: Step, edit picks: List<Bool>) {
  proved require step.option < picks.size
    and every rival in step.rivals() { rival < picks.size and rival != step.option }
  claim has_followed(step, old picks, picks)
  claim never panics

  if step.reason is :forced_by(_) or not picks[step.option] { return }
  picks[step.option] = false
  if step.reason is :outclassed_by(rivals)
      and rivals.first_where(rival => not picks[rival]) is some(rival) {
    picks[rival] = true
  }
}
