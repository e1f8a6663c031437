// Judges revisions by the rules in README.md and NOTES.md. Each is turned into a plain problem that
// the model of `solve` can judge, and the rules that only revisions have are checked here.

import cover { Choice, Cover, DropReason, Dropped, Option, Revision }

import ./model { Case, times_met }

pub data Request { case: Case, in_use: List<Text>, barred: List<Text>, fee: cover.Cost }

pub fn Request.revise(self, effort: Size, minimum: cover.Cost = 0) -> Revision {
  cover.revise(@case.options, @in_use, @barred, @fee, @case.times, effort, minimum)
}

fn Request.is_new(self, option: Option) -> Bool { not @in_use.has(option.name) }

// The unbarred options at their charges. Those in use come first, since they win ties.
pub fn Request.charged(self) -> Case {
  options = @case.options
    .filter(option => not @barred.has(option.name))
    .map(option => Option { ..option, cost: option.cost + if @is_new(option) { @fee } else { 0 } })
    .sorted_by(option => @is_new(option))
  Case { options, times: Map.of(@case.needs(), need => (need, @case.required(need))) }
}

fn Request.plain_patch(self) -> List<Option> {
  offered = @charged().options
  staying = offered.filter(option => not @is_new(option))
  others = offered.filter(option => @is_new(option)).sorted_by(option => option.cost)
  var patch = copy staying
  for need in @case.left_short(staying) {
    missing = @case.required(need) - times_met(staying, need)
    for option in others.filter(other => other.meets.has(need))[..missing] {
      patch.push_unique(option)
    }
  }

  patch
}

fn groups_of(case: Case) -> List<List<Option>> {
  var groups: List<List<Option>> = case.options.map(option => [option])
  for need in case.left_short([]) {
    joined = groups.filter(group => times_met(group, need) > 0).flat_map(group => group)
    groups.retain(group => times_met(group, need) == 0)
    groups.push(joined)
  }

  groups
}

fn total(options: [Option]) -> Int { options.sum(option => option.cost) }

fn those_chosen(options: [Option], chosen: [Choice]) -> List<Option> {
  options.filter(option => chosen.any(choice => choice.name == option.name))
}

pub fn Request.changes_nothing_for_nothing(self, chosen: [Choice]) -> Bool {
  patch = @plain_patch()
  (groups_of(@charged()) + [@charged().options]).all(group => {
    patched = group.filter(option => patch.has(option))
    picked = those_chosen(group, chosen)
    must_save = picked.any(option => @is_new(option)) and not patched.any(option => @is_new(option))
    if must_save { total(picked) < total(patched) } else { total(picked) <= total(patched) }
  })
}

fn Request.drop_reason(self, name: Text, staying: [Option]) -> DropReason {
  option = @case.options.first_where(each => each.name == name) else return :gone
  if @barred.has(name) { return :barred }
  var needs = List<Text>()
  for need in option.meets {
    if times_met(staying, need) < @case.required(need) { needs.push_unique(need) }
  }

  if needs.is_empty() { :spare } else { :replaced(needs) }
}

// The answer as one to the charged problem, whose options and needs are in another order.
fn as_cover(charged: Case, answer: Revision) -> Cover {
  chosen = answer.chosen.map(choice => {
    position = charged.options.find_where(option => option.name == choice.name)
      else panic("{choice.name} is barred")
    needed_for = choice.needed_for.sorted_by(
      need => charged.needs().find(need) else panic("{need} isn't a need")
    )
    Choice { position, name: choice.name, cost: charged.options[position].cost, needed_for }
  })

  Cover {
    chosen,
    cost: answer.total,
    lower_bound: answer.lower_bound,
    reductions: answer.reductions,
  }
}

pub fn Request.check_answer(self, answer: Revision) {
  charged = @charged()
  charged.check_choice(as_cover(charged, answer))
  charged.check_none_is_left(charged.replay(as_cover(charged, answer)), effort: 0)
  expect @changes_nothing_for_nothing(answer.chosen)
  expect answer.lower_bound >= charged.dearest_need()

  chosen = answer.chosen.map(choice => @case.options[choice.position])
  expect answer.chosen.map(choice => choice.position).is_sorted()
  expect answer.chosen.map(choice => (choice.name, choice.cost))
    == chosen.map(option => (option.name, option.cost))
  expect answer.added == chosen.filter(option => @is_new(option)).map(option => option.name)
  expect answer.cost == total(chosen) and answer.fees == @fee * answer.added.size

  staying = chosen.filter(option => not @is_new(option))
  var dropped = List<Dropped>()
  for name in @in_use {
    if not chosen.any(option => option.name == name) {
      dropped.push_unique(Dropped { name, reason: @drop_reason(name, staying) })
    }
  }

  expect answer.dropped == dropped
}

// A group, its repair, and what a revision with no minimum saving chooses there.
pub data Group { options: List<Option>, repair: List<Option>, usual: List<Option> }

fn Group.saving(self) -> Int { total(@repair) - total(@usual) }

// No group here can save the largest minimum, so that shows the repair of each that's in use.
pub fn Request.groups(self, effort: Size) -> List<Group> {
  usual = @revise(effort)
  held = @revise(effort, Int.max_value())
  groups_of(@charged()).map(options => Group {
    options,
    repair: those_chosen(options, held.chosen),
    usual: those_chosen(options, usual.chosen),
  })
}

pub fn Request.check_repair(self, group: Group, effort: Size) {
  staying = group.options.filter(option => not @is_new(option))
  if staying.is_empty() { return }

  // None of its new options could go while all those in use stayed.
  needs = group.options.flat_map(option => option.meets)
  own = Case { options: group.options, times: Map.of(needs, need => (need, @case.required(need))) }
  added = group.repair.filter(option => @is_new(option))
  for option in added {
    expect not own.left_short(staying + added.filter(other => other != option)).is_empty()
  }

  // With no minimum, the group is only changed any further if that saves something.
  expect group.saving() > 0 or group.usual == group.repair

  if effort == cover.default_effort and group.options.size <= 12 {
    others = group.options.filter(option => @is_new(option))
    expect own.cheapest(staying, others) == total(staying + added)
    expect own.cheapest([], staying + added) == total(group.repair)
  }
}

// Tries a minimum on each side of each group's saving.
pub fn Request.check_minimums(self, effort: Size) {
  usual = @revise(effort)
  groups = @groups(effort)
  edges: List<cover.Cost> = groups.flat_map(group => [group.saving(), group.saving() + 1])
  for minimum in Set.of(edges + [Int.max_value()]) {
    answer = @revise(effort, minimum)
    @check_answer(answer)
    expect answer.total - answer.passed_up == usual.total
    expect answer.lower_bound == usual.lower_bound
    if answer.chosen == usual.chosen { expect answer == usual }
    for group in groups {
      picked = those_chosen(group.options, answer.chosen)
      if group.saving() < minimum and group.options.any(option => not @is_new(option)) {
        expect picked == group.repair
      } else {
        expect picked == group.usual
      }

      if picked == group.usual { expect group.reductions(answer) == group.reductions(usual) }
    }
  }
}

fn Group.reductions(self, answer: Revision) -> List<cover.Reduction> {
  answer.reductions.filter(reduction => @options.any(option => option.name == reduction.option))
}
