// The terms of a revision, as the claims use them. Nothing here runs.

part of cover

pub spec fn charge(option: Option, in_use: [Text], fee: Cost) -> Int {
  option.cost + if in_use.has(option.name) { 0 } else { fee }
}

// The options, with their charges as their costs. A charge that doesn't fit is always refused.
pub spec fn at_charges(options: [Option], in_use: [Text], fee: Cost) -> [Option] {
  options.map(option => Option {
    ..option,
    cost: min(charge(option, in_use, fee), Int.max_value()),
  })
}

pub spec fn is_offered(options: [Option], name: Text) -> Bool {
  any option in options { option.name == name }
}

pub spec fn is_first_unknown(options: [Option], barred: [Text], name: Text) -> Bool {
  not is_offered(options, name) and any at in 0..barred.size {
    barred[at] == name and every i in 0..at { is_offered(options, barred[i]) }
  }
}

pub spec fn has_none_barred(options: [Option], barred: [Text], picks: [Bool]) -> Bool {
  every at, option in options { not (picks.get(at) == true and barred.has(option.name)) }
}

// A revision's reductions are judged as if the barred options had been set aside before them.
pub spec fn as_set_aside(barred: [Text]) -> [Reduction] {
  barred.map(name => Reduction { option: name, reason: :not_needed })
}

pub spec fn those_in_use(options: [Option], in_use: [Text], picks: [Bool]) -> [Bool] {
  range_list(0, options.size).map(at => picks.get(at) == true and in_use.has(options[at].name))
}

pub spec fn is_picked_by_name(options: [Option], picks: [Bool], name: Text) -> Bool {
  any at in 0..options.size { picks.get(at) == true and options[at].name == name }
}

// The reason is the first that fits. `staying` has the chosen options that are in use.
pub spec fn is_true_drop(
  options: [Option],
  times: Map<Text, Size>,
  barred: [Text],
  staying: [Bool],
  dropped: Dropped,
) -> Bool {
  if dropped.reason is :gone { return not is_offered(options, dropped.name) }
  (dropped.reason is :barred) == barred.has(dropped.name) and any option in options {
    option.name == dropped.name and match dropped.reason {
      :gone | :barred => true
      :replaced(needs) => needs.size > 0 and needs.all_distinct(need => need) and every need: Text {
        needs.has(need) == (option.meets.has(need) and is_short(options, times, staying, need))
      }
      :spare => every need in option.meets { not is_short(options, times, staying, need) }
    }
  }
}
