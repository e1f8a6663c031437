// Divides the effort among the parts of a problem, so that none can use up another's.

import ./budget { Budget }
import ./groups { Groups }
import ./problem { PassSteps, Problem }

// The parts that some steps are shared among: how many they are, and their sizes added up.
pub data Sharers { count: Int, size: i128 }

// One sharer's part of some steps. Half of them are shared equally, so that a large one can't
// starve small ones, and half by size, so that many small ones can't starve a large one.
pub fn Sharers.part_of(self, steps: Size, size: PassSteps) -> Size {
  proved require @count > 0 and 0 < size <= @size
  claim result <= steps
  claim never panics

  by_size = i128(steps) * i128(size) / @size
  (steps / @count + Int(by_size)) / 2
}

// Each option's group, and how many more of a budget's steps each group may take.
pub type Shares { groups: List<Size>, left: List<Size> }
  claim every group in @groups { group < @left.size }

pub spec fn Shares.is_for(self, problem: Problem) -> Bool { @groups.size == problem.costs.size }

// No group has any steps until they're dealt.
pub fn Shares.by_group(problem: Problem, allowed: [Bool]) -> Shares {
  proved require problem.fits() and allowed.size == problem.costs.size
  claim result.is_for(problem)
  claim never panics
  claim terminates

  Shares { groups: Groups.of(problem, allowed).labels, left: List.filled(allowed.size, 0) }
}

// Divides the budget among the groups of these options. Each pays a step from its own share for
// each unit of its size, since sorting it out is work too.
pub fn Shares.deal(edit self, problem: Problem, options: [Size], edit budget: Budget) {
  proved require @is_for(problem) and every option in options { option < problem.costs.size }
  claim @is_for(problem) and budget.left <= old budget.left
  claim never panics

  var sizes: List<PassSteps> = List.filled(@left.size, 0)
  for option in options {
    edit size = sizes[@groups[option]]
    size = min(size + 1 + problem.meets[option].size, problem.pass_steps)
  }

  var all = Sharers { count: 0, size: 0 }
  for at, size in sizes {
    invariant every i in 0..at { sizes[i] == 0 or (all.count > 0 and sizes[i] <= all.size) }

    all = Sharers { count: all.count + Int(size > 0), size: all.size + size }
  }

  steps = budget.left
  for group, size in sizes {
    if size == 0 { continue }
    var share = budget.split_off(all.part_of(steps, size))
    share.spend(size)
    @left[group] = share.left
    budget.take_back(share)
  }
}

pub fn Shares.has_run_out(self, option: Size) -> Bool { @left[@groups[option]] == 0 }

// Takes what an option's group has left out of the budget, until it's put back.
pub fn Shares.take_out(self, option: Size, edit budget: Budget) -> Budget {
  budget.split_off(@left[@groups[option]])
}

pub fn Shares.put_back(edit self, option: Size, take share: Budget, edit budget: Budget) {
  @left[@groups[option]] = share.left
  budget.take_back(share)
}
