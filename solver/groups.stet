// Sorts the options into groups. Two allowed options are in the same group if they share a need
// that isn't waived, or if a chain of such options joins them. An option that isn't allowed is in a
// group by itself.

part groups_proof

import graph { UnionFind }

import ./problem { Cost, Problem, is_picked }
import ./terms { is_within }

// Each option's group, which has the number of its first option.
pub type Groups { pub readonly labels: List<Size> }
  claim every group in @labels { group < @labels.size }

pub fn Groups.of(problem: Problem, allowed: [Bool]) -> Groups {
  proved require problem.fits() and allowed.size == problem.costs.size
  claim result.is_for(problem, allowed)
  claim never panics
  claim terminates

  var joined = UnionFind.new()
  for need, demand in problem.demands {
    invariant every done in 0..need {
      every a in 0..allowed.size {
        every b in 0..allowed.size {
          if are_linked(problem, allowed, done, a, b) {
            joined.smallest_in_set(a) == joined.smallest_in_set(b)
          }
        }
      }
    }

    if demand > 0 { join_providers(problem, allowed, need, edit joined) }
  }

  Groups { labels: joined.labels(problem.costs.size) }
}

fn join_providers(problem: Problem, allowed: [Bool], need: Size, edit joined: UnionFind) {
  proved require problem.fits() and allowed.size == problem.costs.size
  proved require need < problem.demands.size and problem.demands[need] > 0
  proved require joins_only_groups(problem, allowed, joined)
  claim joins_only_groups(problem, allowed, joined)
  claim every a in 0..allowed.size {
    every b in 0..allowed.size {
      if are_linked(problem, allowed, need, a, b)
          or (old joined).smallest_in_set(a) == (old joined).smallest_in_set(b) {
        joined.smallest_in_set(a) == joined.smallest_in_set(b)
      }
    }
  }

  claim never panics

  options = problem.providers[need]
  first = options.first_where(option => allowed[option]) else return
  for at, option in options {
    invariant every i in 0..at {
      if allowed[options[i]] {
        joined.smallest_in_set(options[i]) == joined.smallest_in_set(first)
      }
    }

    invariant every a in 0..allowed.size {
      every b in 0..allowed.size {
        if (old joined).smallest_in_set(a) == (old joined).smallest_in_set(b) {
          joined.smallest_in_set(a) == joined.smallest_in_set(b)
        }
      }
    }

    if not allowed[option] { continue }
    prove are_linked(problem, allowed, need, first, option)
    _ = joined.union(first, option)
  }
}

// What some picks cost in each group.
pub fn Groups.costs(self, problem: Problem, picks: [Bool]) -> List<Cost> {
  proved require problem.fits() and picks.size == @labels.size == problem.costs.size
  claim result.size == @labels.size
  claim every group, total in result { total == cost_within(problem, picks, @members(group)) }
  claim never panics

  proof problem.all_cost_most(picks)
  var totals: List<Cost> = List.filled(@labels.size, 0)
  for at, group in @labels {
    invariant every each in 0..totals.size {
      totals[each]
        == range_list(0, at).sum(option => paid_within(problem, picks, @members(each), option))
    }

    invariant every total in totals {
      total <= range_list(0, at).sum(option => problem.paid_for(picks, option))
    }

    if picks[at] { totals[group] += problem.costs[at] }
  }

  totals
}

// Marks the groups that have any of these options.
pub fn Groups.having(self, options: [Size]) -> List<Bool> {
  proved require every option in options { option < @labels.size }
  claim result.size == @labels.size
  claim every group, is_marked in result {
    is_marked == any option in options { @labels[option] == group }
  }

  claim never panics

  var marks = List.filled(@labels.size, false)
  for option in options { marks[@labels[option]] = true }
  marks
}

// Marks the groups that have an allowed option in use.
pub fn Groups.in_use(self, problem: Problem, allowed: [Bool]) -> List<Bool> {
  proved require allowed.size == @labels.size
  claim result.size == @labels.size
  claim every group, is_marked in result {
    is_marked == has_one_in_use(problem, allowed, @members(group))
  }

  claim never panics

  options: List<Size> = List.filled_by(allowed.size, option => option)
  @having(options.filter(option => allowed[option] and problem.in_use.has(option)))
}

// Joins two sets of picks, using the second in the groups that are marked.
pub fn Groups.mix(self, first: [Bool], second: [Bool], uses_second: [Bool]) -> List<Bool> {
  proved require first.size == second.size == uses_second.size == @labels.size
  claim @is_mix(first, second, uses_second, result)
  claim never panics

  List.filled_by(@labels.size, option => {
    if uses_second[@labels[option]] { second[option] } else { first[option] }
  })
}
