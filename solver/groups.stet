// Sorts the options into groups, before any reduction. Two allowed options are in the same group if
// they share a need that isn't waived, or if a chain of such options joins them. An option that
// isn't allowed is in a group by itself.

import graph { UnionFind }

import ./problem { Cost, Problem }

// Each option's group, which has the number of its first option.
pub type Groups { pub readonly labels: List<Size> }

pub fn Groups.of(problem: Problem, allowed: [Bool]) -> Groups {
  var joined = UnionFind.new()
  for need, demand in problem.demands {
    if demand > 0 {
      join_all(edit joined, problem.providers[need].filter(option => allowed[option]))
    }
  }

  Groups { labels: joined.labels(problem.costs.size) }
}

fn join_all(edit joined: UnionFind, options: [Size]) {
  for option in options { _ = joined.union(options[0], option) }
}

// What some picks cost in each group.
pub fn Groups.costs(self, problem: Problem, picks: [Bool]) -> List<Cost> {
  var totals: List<Cost> = List.filled(@labels.size, 0)
  for option, group in @labels {
    if picks[option] { totals[group] += problem.costs[option] }
  }

  totals
}

// Joins two sets of picks, using the second in the groups that are marked.
pub fn Groups.mix(self, first: [Bool], second: [Bool], uses_second: [Bool]) -> List<Bool> {
  List.filled_by(@labels.size, option => {
    if uses_second[@labels[option]] { second[option] } else { first[option] }
  })
}
