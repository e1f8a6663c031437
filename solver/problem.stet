// A covering problem whose options and needs are numbered. A set of options is written as `picks`,
// which has a Bool for each option.

pub type Cost = Int where it >= 0

// No problem that fits in memory comes near this. It leaves room to charge for many passes at once.
const max_pass_steps = 1 << 50

pub type PassSteps = Int where 0 <= it <= max_pass_steps

pub type Problem {
  pub readonly costs: List<Cost>,
  // The needs that each option meets, in rising order.
  pub readonly meets: List<List<Size>>,
  // How many options each need requires.
  pub readonly demands: List<Size>,
  // The options that are in use today. They win ties, and the costs already include any fee.
  pub readonly in_use: Set<Size>,
  // The options that meet each need, cheapest first.
  pub readonly providers: List<List<Size>>,
  // The `signature` of each option's needs.
  pub readonly signatures: List<u64>,
  // About how many steps one pass over the problem takes.
  pub readonly pass_steps: PassSteps,
}
  claim @meets.size == @costs.size == @signatures.size and @providers.size == @demands.size
  claim every needs in @meets { is_set_below(needs, @demands.size) }
  claim every need, options in @providers { are_providers(@meets, need, options) }
  claim every options in @providers { is_cheapest_first(@costs, @in_use, options) }
  claim @costs.size == 0 or @pass_steps > 0

// The costs never fall, and of two new options that cost the same, the earlier is first.
pub spec fn is_cheapest_first(costs: [Cost], in_use: Set<Size>, options: [Size]) -> Bool {
  (every option in options { option < costs.size }) and every j in 0..options.size {
    every i in 0..j {
      costs[options[i]] < costs[options[j]]
        or (costs[options[i]] == costs[options[j]]
          and (in_use.has(options[i]) or options[i] < options[j]))
    }
  }
}

// The list has each option that meets the need, once.
pub spec fn are_providers(meets: [List<Size>], need: Int, options: [Size]) -> Bool {
  options.all_distinct(option => option)
    and (every option in options {
      option < meets.size and any met in meets[option] { met == need }
    })
    and every option, needs in meets {
      if any met in needs { met == need } { options.has(option) }
    }
}

pub spec fn is_set_below(numbers: [Size], limit: Int) -> Bool {
  every j in 0..numbers.size {
    numbers[j] < limit and every i in 0..j { numbers[i] < numbers[j] }
  }
}

pub spec fn is_picked(picks: [Bool], option: Int) -> Bool {
  0 <= option < picks.size and picks[option]
}

pub spec fn Problem.does_meet(self, option: Int, need: Int) -> Bool {
  0 <= option < @meets.size and any met in @meets[option] { met == need }
}

pub spec fn Problem.times_met(self, picks: [Bool], need: Int) -> Int {
  range_list(0, @costs.size).count(option => is_picked(picks, option) and @does_meet(option, need))
}

pub spec fn Problem.is_cover(self, picks: [Bool]) -> Bool {
  picks.size == @costs.size
    and every need in 0..@demands.size { @times_met(picks, need) >= @demands[need] }
}

pub spec fn Problem.paid_for(self, picks: [Bool], option: Int) -> Int {
  if is_picked(picks, option) and option < @costs.size { @costs[option] } else { 0 }
}

pub spec fn Problem.cost_of(self, picks: [Bool]) -> Int {
  range_list(0, @costs.size).sum(option => @paid_for(picks, option))
}

pub spec fn Problem.all(self) -> [Bool] { @costs.map(_ => true) }

pub spec fn Problem.has_cover(self) -> Bool { @is_cover(@all()) }

// No cover's cost overflows, and there are no more options or needs than a Set can hold.
pub spec fn Problem.fits(self) -> Bool {
  @cost_of(@all()) <= Int.max_value() and @costs.size <= 1 << 32 and @demands.size <= 1 << 32
}

pub proof fn Problem.all_cost_most(self, picks: [Bool]) {
  claim 0 <= @cost_of(picks) <= @cost_of(@all())
}

pub spec fn Problem.is_lower_bound(self, bound: Int) -> Bool {
  every picks: List<Bool> {
    if @is_cover(picks) { bound <= @cost_of(picks) }
  }
}

pub fn Problem.new(
  take costs: List<Cost>,
  take meets: List<List<Size>>,
  take demands: List<Size>,
  take in_use: Set<Size> = Set(),
) -> Problem {
  require meets.size == costs.size
  require every needs in meets { rises_below(needs, demands.size) }
  claim result.costs == old costs and result.meets == old meets and result.demands == old demands
  claim identical(result.in_use, old in_use)
  claim never panics

  providers = providers_of(meets, cheapest_first(costs, in_use), demands.size)
  var pass_steps: PassSteps = costs.size + demands.size
  for needs in meets { pass_steps = min(pass_steps + needs.size, max_pass_steps) }
  signatures = meets.map(needs => signature(needs))
  Problem { costs, meets, demands, in_use, providers, signatures, pass_steps }
}

// Lists the options that meet each need, in the order given.
fn providers_of(meets: [List<Size>], order: [Size], need_count: Size) -> List<List<Size>> {
  proved require is_order(order, meets.size)
  proved require every needs in meets { is_set_below(needs, need_count) }
  claim result.size == need_count
  claim every need, options in result { are_providers(meets, need, options) }
  claim every need, options in result {
    options == order.filter(each => meets.get(each) is some(needs) and needs.has(need))
  }

  claim never panics

  var providers = List.filled(need_count, List<Size>())
  for at, option in order {
    invariant every need, options in providers {
      options == order[..at].filter(each => meets.get(each) is some(needs) and needs.has(need))
    }

    push_to_each(edit providers, meets[option], option)
  }

  providers
}

fn push_to_each(edit lists: List<List<Size>>, needs: [Size], option: Size) {
  proved require is_set_below(needs, lists.size)
  claim lists.size == (old lists).size
  claim every need in 0..lists.size {
    lists[need] == if needs.has(need) { (old lists)[need] + [option] } else { (old lists)[need] }
  }

  for need in needs { lists[need].push(option) }
}

// The list has each number below `count`, once.
pub spec fn is_order(order: [Size], count: Int) -> Bool {
  order.all_distinct(option => option)
    and (every option in order { option < count })
    and every option in 0..count {
      any listed in order { listed == option }
    }
}

fn rises_below(numbers: [Size], limit: Size) -> Bool {
  claim result == is_set_below(numbers, limit)

  for at, number in numbers {
    if number >= limit or (at > 0 and numbers[at - 1] >= number) { return false }
  }

  true
}

// Folds some needs into 64 bits. A set of needs has every bit that any subset of it has.
pub fn signature(needs: [Size]) -> u64 {
  var bits: u64 = 0
  for need in needs { bits |= u64(1) << (need % 64) }
  bits
}

// Returns the options' numbers in the order that they win ties: those in use, and then the others.
pub fn preferred_first(count: Size, in_use: Set<Size>) -> List<Size> {
  claim is_order(result, count)
  claim every j in 0..result.size {
    every i in 0..j { in_use.has(result[i]) or result[i] < result[j] }
  }

  claim never panics

  var order: List<Size> = List.filled_by(count, option => option)
  if not in_use.is_empty() { order.sort_by_int(option => Int(not in_use.has(option))) }
  order
}

// Returns the options' numbers in order of cost. Of two that cost the same, the preferred is first.
pub fn cheapest_first(costs: [Cost], in_use: Set<Size>) -> List<Size> {
  claim is_order(result, costs.size) and is_cheapest_first(costs, in_use, result)
  claim never panics

  var order = preferred_first(costs.size, in_use)
  order.sort_by_int(option => costs[option])
  order
}

// Returns the places in a list of options that hold one that's in use.
pub fn Problem.in_use_among(self, options: [Size]) -> Set<Size> {
  claim never panics

  var places = Set<Size>()
  for place, option in options {
    if @in_use.has(option) { places.add(place) }
  }

  places
}

// Whether swapping an option for a rival would bring in something new and save nothing.
pub fn Problem.is_change_for_nothing(self, option: Size, rival: Size) -> Bool {
  @in_use.has(option) and not @in_use.has(rival) and @costs[rival] >= @costs[option]
}

// Counts the picked options that meet each need.
pub fn Problem.tally(self, picks: [Bool]) -> List<Int> {
  require picks.size == @costs.size
  claim @is_tally(picks, result)
  claim never panics

  var counts = List.filled(@demands.size, 0)
  for at, is_chosen in picks {
    invariant every need in 0..counts.size {
      counts[need]
        == range_list(0, at).count(option => is_picked(picks, option) and @does_meet(option, need))
    }

    if is_chosen { add_to_each(edit counts, @meets[at], 1) }
  }

  counts
}

pub spec fn Problem.is_tally(self, picks: [Bool], counts: [Int]) -> Bool {
  counts.size == @demands.size
    and every need in 0..counts.size { counts[need] == @times_met(picks, need) }
}

pub fn add_to_each(edit counts: List<Int>, needs: [Size], amount: Int) {
  proved require is_set_below(needs, counts.size)
  proved require -1 <= amount <= 1 and every count in counts { 0 <= count <= 1 << 56 }
  claim never panics
  claim counts.size == (old counts).size
  claim every need in 0..counts.size {
    counts[need] == (old counts)[need] + if any met in needs { met == need } { amount } else { 0 }
  }

  for need in needs { counts[need] += amount }
}

pub fn Problem.total_cost(self, picks: [Bool]) -> Cost {
  require picks.size == @costs.size
  proved require @fits()
  claim result == @cost_of(picks)
  claim never panics

  proof @all_cost_most(picks)
  var total: Cost = 0
  for at, is_chosen in picks {
    invariant total == range_list(0, at).sum(option => @paid_for(picks, option))

    if is_chosen { total += @costs[at] }
  }

  total
}

// How the totals change when one option is added or removed.
pub proof fn Problem.changing_one(self, before: [Bool], after: [Bool], changed: Int) {
  require before.size == after.size == @costs.size, 0 <= changed < before.size
  require every option in 0..before.size { option == changed or before[option] == after[option] }
  claim @cost_of(after) == @cost_of(before) - @paid_for(before, changed) + @paid_for(after, changed)
  claim every need in 0..@demands.size {
    @times_met(after, need)
      == @times_met(before, need)
        + if @does_meet(changed, need) { Int(after[changed]) - Int(before[changed]) } else { 0 }
  }

  sum_differs_at(
    range_list(0, @costs.size),
    changed,
    option => @paid_for(before, option),
    option => @paid_for(after, option),
  )
  prove every need in 0..@demands.size {
    @times_met(after, need)
      == @times_met(before, need)
        + if @does_meet(changed, need) { Int(after[changed]) - Int(before[changed]) } else { 0 }
  } by {
    count_differs_at(
      range_list(0, @costs.size),
      changed,
      option => is_picked(before, option) and @does_meet(option, need),
      option => is_picked(after, option) and @does_meet(option, need),
    )
  }
}
