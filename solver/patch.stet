// Keeps a revision from changing anything for nothing. The search doesn't start from the choice
// that's in use, so in each group its cover is compared with the plain patch of that choice.

import ./groups { Groups }
import ./problem { Problem }
import ./reasons { Step }
import ./selection { Selection }

// Returns the cover that the search found, with the patch in each group where that does no worse.
// `steps` are the reductions that came before the search.
pub fn weigh(problem: Problem, allowed: [Bool], steps: [Step], found: [Bool]) -> Selection {
  plain = plain_patch(problem, allowed)
  patch = tidied(problem, plain, steps)
  groups = Groups.of(problem, allowed)
  found_costs = groups.costs(problem, found)
  plain_costs = groups.costs(problem, plain)
  patch_costs = groups.costs(problem, patch)

  uses_patch = List.filled_by(found_costs.size, group => {
    // With nothing in use the choice is `solve`'s, unless that costs more than was promised.
    if problem.in_use.is_empty() {
      plain_costs[group] < found_costs[group]
    } else {
      patch_costs[group] <= found_costs[group]
    }
  })

  Selection.trimmed(problem, groups.mix(found, patch, uses_patch))
    else panic("each group has a cover of its own needs")
}

// Picks the allowed options that are in use, and for each need that those leave short, as many of
// its cheapest other options as it's missing.
fn plain_patch(problem: Problem, allowed: [Bool]) -> List<Bool> {
  staying = List.filled_by(allowed.size, option => allowed[option] and problem.in_use.has(option))
  counts = problem.tally(staying)
  var picks = copy staying
  for need, demand in problem.demands {
    if counts[need] >= demand { continue }
    others = problem.providers[need].filter(option => allowed[option] and not staying[option])
    for option in others[..demand - counts[need]] { picks[option] = true }
  }

  picks
}

// Makes a cover keep to the reductions, and removes its spare options.
fn tidied(problem: Problem, cover: [Bool], steps: [Step]) -> List<Bool> {
  // It's trimmed first too, so that no new rival is brought in for an option that was spare.
  var picks = trimmed(problem, cover)
  for step in steps { follow(step, edit picks) }
  trimmed(problem, picks)
}

fn trimmed(problem: Problem, cover: [Bool]) -> List<Bool> {
  Selection.trimmed(problem, cover)?.picks else panic("it's a cover")
}

// Removes an option that was set aside, and puts a rival in its place unless all are picked.
fn follow(step: Step, edit picks: List<Bool>) {
  if step.reason is :forced_by(_) or not picks[step.option] { return }
  picks[step.option] = false
  if step.reason is :outclassed_by(rivals)
      and rivals.first_where(rival => not picks[rival]) is some(rival) {
    picks[rival] = true
  }
}
