// Revises a choice that's already in use.

part of cover

pub data Revision {
  // In the order that the options were given, with their own costs.
  chosen: List<Choice>,
  cost: Cost,
  // One fee for each added option.
  fees: Cost,
  // The cost and the fees together.
  total: Cost,
  // No cover without barred options totals less than this.
  lower_bound: Cost,
  // As in a Cover, but they compare charges, and never name a barred option.
  reductions: List<Reduction>,
  // The chosen options that aren't in use, in the order that the options were given.
  added: List<Text>,
  // The names in use that aren't chosen, in the order that they were first listed.
  dropped: List<Dropped>,
}

pub data Dropped { name: Text, reason: DropReason }

// The first of these that fits is the one that's given.
pub type DropReason =
  // No option has that name.
  | gone
  | barred
  // It meets these needs, which the chosen options that are in use would alone leave short.
  | replaced(List<Text>)
  | spare

// Returns a cover with a low total charge, and no barred option. An option's charge is its cost,
// plus the fee if it isn't in use. `times` and `effort` are as for `solve`.
pub fn revise(
  options: [Option],
  in_use: [Text],
  barred: [Text] = [],
  fee: Cost = 0,
  times: Map<Text, Size> = Map(),
  effort: Size = default_effort,
) -> Revision fails Refusal uses nothing {
  used = Set.of(in_use)
  check_options(options, used, fee)
  positions = positions_by_name(options)
  if barred.first_where(name => not positions.has(name)) is some(name) {
    fail :unknown_barred(name)
  }

  numbered = numbering.number_needs(options, times, used, fee)
  allowed = all_but(options, barred)
  short = shortages_in(options, times, numbered, allowed)
  if not short.is_empty() { fail :uncoverable(short) }

  var partial = Partial.new(numbered.problem, allowed.map(is_allowed => if is_allowed {
    Decision.open
  } else {
    Decision.dropped
  }))

  name_sizes: List<Size> = options.map(option => option.name.size)
  Solution { steps, best: found, lower_bound } =
    Solution.find(numbered.problem, name_sizes, edit partial, effort)
  best = patch.weigh(numbered.problem, allowed, steps, found.picks)

  chosen = choices(options, times, numbered, best.picks)
  added = chosen.map(choice => choice.name).filter(name => not used.has(name))
  fees = fee * added.size
  staying = List.filled_by(options.size, at => best.picks[at] and used.has(options[at].name))
  gaps = Set.of(shortages_in(options, times, numbered, staying).map(shortage => shortage.need))
  dropped = used.keys().filter_map(name => {
    at = positions.get(name) else return Dropped { name, reason: :gone }
    if best.picks[at] { return none }
    Dropped { name, reason: drop_reason(options[at], allowed[at], gaps) }
  })

  reductions = steps.map(step => reduction(options, numbered, step))
  Revision {
    chosen,
    cost: best.cost - fees,
    fees,
    total: best.cost,
    lower_bound,
    reductions,
    added,
    dropped,
  }
}

fn positions_by_name(options: [Option]) -> Map<Text, Size> {
  var positions = Map<Text, Size>()
  for at, option in options { positions[option.name] = at }
  positions
}

// `gaps` has the needs that the chosen options in use would alone leave short.
fn drop_reason(option: Option, is_allowed: Bool, gaps: Set<Text>) -> DropReason {
  if not is_allowed { return :barred }
  needs = Set.of(option.meets.filter(need => gaps.has(need))).keys()
  if needs.is_empty() { :spare } else { :replaced(needs) }
}
