// Why the rest of a problem can stand for the whole: its covers are just the covers of the whole,
// less the options that were taken.

part of rest

pub spec fn Rest.has_open_options(self, decisions: [Decision]) -> Bool {
  is_set_below(@options, decisions.size) and every option in 0..decisions.size {
    (decisions[option] == :open) == any open in @options { open == option }
  }
}

pub spec fn Rest.is_for(self, whole: Problem, decisions: [Decision]) -> Bool {
  decisions.size == whole.costs.size
    and @problem.costs.size == @options.size
    and @problem.demands.size == @needs.size
    and @has_open_options(decisions)
    and is_set_below(@needs, whole.demands.size)
    and @taken_cost == whole.cost_of(taken_in(decisions))
    and (every at, option in @options { @problem.costs[at] == whole.costs[option] })
    and (every place, need in @needs {
      @problem.demands[place] == whole.demands[need] - whole.times_met(taken_in(decisions), need)
    })
    and (every need, demand in whole.demands {
      whole.times_met(taken_in(decisions), need) >= demand or any short in @needs { short == need }
    })
    and every at, option in @options {
      every place, need in @needs {
        whole.does_meet(option, need) == @problem.does_meet(at, place)
      }
    }
}

pub spec fn Rest.own_picks(self, picks: [Bool]) -> [Bool] {
  @options.map(option => is_picked(picks, option))
}

proof fn Rest.bounds_the_whole(self, whole: Problem, decisions: [Decision]) {
  require @is_for(whole, decisions)
  claim every bound: Int {
    if @problem.is_lower_bound(bound) { is_floor(whole, decisions, @taken_cost + bound) }
  }

  prove every picks: List<Bool> {
    if whole.is_cover(picks) and agrees(decisions, picks) {
      @problem.is_cover(@own_picks(picks))
        and whole.cost_of(picks) == @taken_cost + @problem.cost_of(@own_picks(picks))
    }
  } by {
    @matching(whole, decisions, picks)
  }
}

pub proof fn Rest.matching(self, whole: Problem, decisions: [Decision], picks: [Bool]) {
  require @is_for(whole, decisions), agrees(decisions, picks)
  claim whole.is_cover(picks) == @problem.is_cover(@own_picks(picks))
  claim whole.cost_of(picks) == @taken_cost + @problem.cost_of(@own_picks(picks))

  @splitting(whole, decisions, picks, decisions.size, @options.size)
  prove every need in 0..whole.demands.size {
    whole.times_met(taken_in(decisions), need) <= whole.times_met(picks, need)
  } by {
    terms.more_meet_more(whole, taken_in(decisions), picks, need)
  }
}

// The taken options, and some picks of the rest's.
spec fn Rest.joined(self, decisions: [Decision], own: [Bool]) -> [Bool] {
  range_list(0, decisions.size).map(option => {
    decisions[option] == :taken
      or any at in 0..@options.size { @options[at] == option and is_picked(own, at) }
  })
}

proof fn Rest.joining(self, decisions: [Decision], own: [Bool]) {
  spec picks = @joined(decisions, own)

  require @has_open_options(decisions), own.size == @options.size

  claim agrees(decisions, picks) and @own_picks(picks) == own
}

// What pays for a need in the rest pays for it in the whole, along with the taken options.
pub proof fn Rest.bound_pays_for_any_need(
  self,
  whole: Problem,
  decisions: [Decision],
  allowed: [Bool],
  amount: Cost,
) {
  require @is_for(whole, decisions), whole.fits(), is_within(kept_in(decisions), allowed)
  require pays_for_any_need(@problem, @problem.all(), amount)

  claim pays_for_any_need(whole, allowed, @taken_cost + amount)

  prove every need in 0..whole.demands.size {
    pays_for(whole, allowed, need, @taken_cost + amount)
  } by {
    if @needs.find_where(short => short == need) is some(place) {
      prove every own: List<Bool> {
        if meet_for(@problem, own, place, amount) {
          pays_for(whole, allowed, need, @taken_cost + amount)
        }
      } by {
        picks = @joined(decisions, own)
        @joining(decisions, own)
        @splitting(whole, decisions, picks, decisions.size, @options.size)
        @matching(whole, decisions, picks)
        prove is_within(picks, allowed)
        prove whole.times_met(picks, need)
          == whole.times_met(taken_in(decisions), need) + @problem.times_met(own, place)
      }
    }
  }
}

// The first `count` options of the whole are the taken ones, the dropped ones, and the first
// `own_count` of the rest's.
proof fn Rest.splitting(
  self,
  whole: Problem,
  decisions: [Decision],
  picks: [Bool],
  count: Int,
  own_count: Int,
) {
  require @is_for(whole, decisions), agrees(decisions, picks)
  require 0 <= count <= decisions.size, 0 <= own_count <= @options.size
  require every at, option in @options { (at < own_count) == (option < count) }
  decreases count
  claim range_list(0, count).sum(option => whole.paid_for(picks, option))
    == range_list(0, count).sum(option => whole.paid_for(taken_in(decisions), option))
      + range_list(0, own_count).sum(at => @problem.paid_for(@own_picks(picks), at))
  claim every place, need in @needs {
    range_list(0, count).count(option => is_picked(picks, option) and whole.does_meet(option, need))
      == range_list(0, count)
          .count(option => is_picked(taken_in(decisions), option) and whole.does_meet(option, need))
        + range_list(0, own_count)
          .count(at => is_picked(@own_picks(picks), at) and @problem.does_meet(at, place))
  }

  if count == 0 {
    prove if own_count > 0 { @options[0] < count }
  } else if decisions[count - 1] == :open {
    prove own_count > 0 and @options[own_count - 1] == count - 1
    @splitting(whole, decisions, picks, count - 1, own_count - 1)
  } else {
    @splitting(whole, decisions, picks, count - 1, own_count)
  }
}
