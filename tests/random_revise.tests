// Holds `revise` to its model, on random problems.

import cover { Shortage }

import ./generators { crowded_case, random_case, random_request, several_groups }
import ./model { times_met }
import ./revise_model { Request }

const efforts: List<Size> = [0, 300, 5000, cover.default_effort]

test "random revisions are answered as README.md says" {
  set_time_limit(120s)
  for seed in 0..600 {
    case = if seed % 2 == 0 { random_case(seed) } else { crowded_case(seed) }
    request = random_request(case, seed)
    offered = request.charged().options
    short = case.left_short(offered).map(need => {
      Shortage { need, required: case.required(need), available: times_met(offered, need) }
    })

    expect cover.shortages(case.options, case.times, request.barred) == short
    cheapest = case.cheapest([], offered) else {
      expect request.revise(0) fails :uncoverable(named) and named == short
      continue
    }

    for effort in efforts {
      answer = request.revise(effort)
      request.check_answer(answer)
      expect answer.lower_bound <= cheapest
      if effort == cover.default_effort { expect answer.lower_bound == answer.total }
    }
  }
}

test "revisions with several groups and many ties keep the rules, wherever the search stops" {
  set_time_limit(120s)
  for seed in 0..200 {
    request = random_request(several_groups(seed), seed)
    if not request.case.left_short(request.charged().options).is_empty() { continue }
    for effort in efforts { request.check_answer(request.revise(effort)) }
  }
}

test "with nothing in use, the answer is solve's unless that costs more than the plain patch" {
  set_time_limit(120s)
  for seed in 0..200 {
    request = Request { case: several_groups(seed), in_use: [], barred: [], fee: 0 }
    for effort in efforts {
      solved = cover.solve(request.case.options, request.case.times, effort)
      answer = request.revise(effort)
      expect answer.lower_bound == solved.lower_bound and answer.reductions == solved.reductions
      expect request.changes_nothing_for_nothing(answer.chosen)
      expect (answer.chosen == solved.chosen) == request.changes_nothing_for_nothing(solved.chosen)
    }
  }
}

test "a repair adds just what's called for, and is the cheapest if the effort allows" {
  set_time_limit(240s)
  for seed in 0..300 {
    for case in [random_case(seed), crowded_case(seed), several_groups(seed)] {
      request = random_request(case, seed)
      if not cover.shortages(case.options, case.times, request.barred).is_empty() { continue }
      for effort in efforts {
        for group in request.groups(effort) { request.check_repair(group, effort) }
      }
    }
  }
}

test "each group is judged alone against a minimum saving, wherever the search stops" {
  set_time_limit(240s)
  for seed in 0..150 {
    for case in [random_case(seed), crowded_case(seed), several_groups(seed)] {
      request = random_request(case, seed)
      short = cover.shortages(case.options, case.times, request.barred)
      if short.is_empty() {
        for effort in efforts { request.check_minimums(effort) }
      } else {
        expect request.revise(0, Int.max_value()) fails :uncoverable(named) and named == short
      }
    }
  }
}
