// The options that a rule of the reductions may apply to, in the order that they'll be looked at.

import ./partial { Partial }
import ./problem { Problem }
import ./terms { is_within }

// Each option is in it at most once.
pub type Queue { pub readonly waiting: Deque<Size>, pub readonly is_waiting: List<Bool> }
  claim every option in @waiting.items() { option < @is_waiting.size }
  claim every option, is_listed in @is_waiting { not is_listed or @waiting.items().has(option) }

// Every open option that's forced or unneeded is waiting.
pub spec fn Queue.misses_none(self, problem: Problem, partial: Partial) -> Bool {
  @is_waiting.size == partial.decisions.size and every option, decision in partial.decisions {
    decision != :open or @is_waiting[option] or partial.is_in_doubt(problem, option)
  }
}

// The same, apart from one that has been taken out to be looked at.
pub spec fn Queue.misses_only(self, problem: Problem, partial: Partial, taken_out: Int) -> Bool {
  @is_waiting.size == partial.decisions.size and every option, decision in partial.decisions {
    option == taken_out
      or decision != :open
      or @is_waiting[option]
      or partial.is_in_doubt(problem, option)
  }
}

// Every option of a need that this decision has just made tight, or just met, is waiting.
pub spec fn Queue.has_settled(self, problem: Problem, partial: Partial, decided: Int) -> Bool {
  @is_waiting.size == problem.costs.size and every need, options in problem.providers {
    if partial.has_settled(problem, decided, need) {
      every option in options { @is_waiting[option] }
    }
  }
}

pub fn Queue.of(problem: Problem, options: [Size]) -> Queue {
  proved require every option in options { option < problem.costs.size }
  claim result.is_waiting.size == problem.costs.size
  claim every option in options { result.is_waiting[option] }

  var queue = Queue { waiting: Deque(), is_waiting: List.filled(problem.costs.size, false) }
  queue.push_all(options)
  queue
}

pub fn Queue.push(edit self, option: Size) {
  proved require option < @is_waiting.size
  claim @is_waiting == (old @is_waiting).with_item_at(option, true)

  if not replace(edit @is_waiting[option], true) { @waiting.push_back(option) }
}

pub fn Queue.push_all(edit self, options: [Size]) {
  proved require every option in options { option < @is_waiting.size }
  claim @is_waiting.size == old @is_waiting.size
  claim every option, was_listed in old @is_waiting {
    @is_waiting[option] == (was_listed or options.has(option))
  }

  for option in options { @push(option) }
}

pub fn Queue.pop(edit self) -> Size? {
  claim @is_waiting.size == old @is_waiting.size
  claim if result is some(option) {
    option < @is_waiting.size
      and @waiting.size < old @waiting.size
      and @is_waiting == (old @is_waiting).with_item_at(option, false)
  } else {
    every is_listed in old @is_waiting { not is_listed }
  }

  option = try @waiting.pop_front()
  @is_waiting[option] = false
  option
}

// A decision can only make an option forced or unneeded by settling one of its needs.
pub proof fn Queue.still_misses_none(
  self,
  problem: Problem,
  partial: Partial,
  earlier: Queue,
  before: Partial,
  decided: Size,
) {
  require partial.is_for(problem), before.is_for(problem), decided < problem.costs.size
  require before.decisions[decided] == :open, partial.decisions[decided] != :open
  require partial.decisions == before.decisions.with_item_at(decided, partial.decisions[decided])
  require earlier.misses_only(problem, before, decided), is_within(earlier.is_waiting, @is_waiting)
  require @has_settled(problem, partial, decided)
  claim @misses_none(problem, partial)

  prove every option in 0..problem.costs.size {
    if before.is_in_doubt(problem, option) {
      @is_waiting[option] or partial.is_in_doubt(problem, option)
    }
  } by {
    partial.staying_in_doubt(problem, before, decided, option)
  }
}
