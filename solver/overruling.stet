// Keeps the reductions true of a cover that has an outclassed option.

import ./budget { Budget }
import ./groups { Groups }
import ./partial { Decision, Partial }
import ./problem { Problem }
import ./reasons { Step }
import ./reduce

// Returns reductions that a cover keeps to, if it has nothing to spare. A step can rest on any
// earlier one in its group, so a group that picks an outclassed option loses all of its steps, and
// then gets those for whatever is still forced or unneeded.
pub fn steps_for(
  problem: Problem,
  allowed: [Bool],
  groups: Groups,
  steps: [Step],
  picks: [Bool],
) -> List<Step> {
  is_overruled = groups.having(outclassed_picks(steps, picks))
  var standing = List<Step>()
  var decisions: List<Decision> =
    allowed.map(is_allowed => if is_allowed { :open } else { :dropped })
  for step in steps {
    if is_overruled[groups.labels[step.option]] { continue }
    decisions[step.option] = if step.reason is :forced_by(_) { :taken } else { :dropped }
    standing.push(step)
  }

  // With no budget, nothing is found to be outclassed.
  var partial = Partial.new(problem, decisions), nothing = Budget.empty()
  standing + reduce.reduce(problem, [], edit partial, edit nothing)
}

fn outclassed_picks(steps: [Step], picks: [Bool]) -> List<Size> {
  steps
    .filter(step => step.reason is :outclassed_by(_) and picks[step.option])
    .map(step => step.option)
}
