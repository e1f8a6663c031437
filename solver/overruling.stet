// Keeps the reductions true of a cover that has an outclassed option.

part overruling_proof

import ./floors
import ./forcing
import ./groups { Groups }
import ./partial { Decision, Partial, agrees, kept_in, opening, taken_in }
import ./problem { Problem, is_picked }
import ./reasons { Step, after, are_sound }
import ./terms { is_essential, is_lean, is_lean_cover, is_within }

// Returns reductions that a cover keeps to, if it has nothing to spare. A step can rest on any
// earlier one in its group, so a group that picks an outclassed option loses all of its steps, and
// then gets those for whatever is still forced or unneeded.
pub fn steps_for(
  problem: Problem,
  allowed: [Bool],
  groups: Groups,
  steps: [Step],
  picks: [Bool],
) -> List<Step> {
  proved require groups.is_for(problem, allowed) and are_sound(problem, opening(allowed), steps)
  proved require every step in steps { step.is_fair(problem) }
  proved require is_lean_cover(problem, allowed, picks)
  claim are_sound(problem, opening(allowed), result)
  claim is_within(picks, kept_in(after(opening(allowed), result, result.size)))
  claim never panics
  claim terminates

  outclassed = steps.filter(step => step.reason is :outclassed_by(_) and picks[step.option])
  is_overruled = groups.having(outclassed.map(step => step.option))
  var partial = Partial.allowing(problem, allowed)
  standing = replay(problem, allowed, groups, is_overruled, steps, edit partial)
  prove picks_none_outclassed(picks, standing)
  further = forcing.settle(problem, edit partial)
  proof reasons.joining_steps(problem, opening(allowed), standing, further, further.size)
  all = standing + further
  proof keeping_to(problem, opening(allowed), all, picks, all.size)
  all
}

// Takes the steps of the groups that aren't overruled, and returns them.
fn replay(
  problem: Problem,
  allowed: [Bool],
  groups: Groups,
  is_overruled: [Bool],
  steps: [Step],
  edit partial: Partial,
) -> List<Step> {
  spec start = opening(allowed)

  proved require groups.is_for(problem, allowed) and is_overruled.size == allowed.size
  proved require are_sound(problem, start, steps) and every step in steps { step.is_fair(problem) }
  proved require partial.is_for(problem) and partial.decisions == start
  claim partial.is_for(problem) and partial.decisions == after(start, result, result.size)
  claim are_sound(problem, start, result)
  claim every step in result {
    steps.has(step) and not is_overruled[groups.labels[step.option]]
  }

  claim never panics

  var standing = List<Step>()
  for at, step in steps {
    invariant partial.is_for(problem) and partial.decisions == after(start, standing, standing.size)
    invariant are_sound(problem, start, standing)
    invariant every each in standing {
      each.option < allowed.size
        and steps.has(each)
        and not is_overruled[groups.labels[each.option]]
    }

    // In those groups, all is as it was when this step was first taken.
    invariant every option, group in groups.labels {
      is_overruled[group] or partial.decisions[option] == after(start, steps, at)[option]
    }

    if is_overruled[groups.labels[step.option]] { continue }
    proof reasons.staying_decided(problem, start, steps, 0, at)
    proof reasons.staying_decided(problem, start, standing, 0, standing.size)
    proof still_holding(problem, allowed, groups, step, after(start, steps, at), partial.decisions)
    step.apply(problem, edit partial)
    standing.push(step)
  }

  standing
}
