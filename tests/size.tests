// An answer repeats the caller's names, so it could be far larger than the problem.

import cover { Option }

const max_length = 2000

type Length = Int where 0 <= it <= max_length
type Count = Int where 1 <= it <= 60
type Effort = Int where 0 <= it <= 400_000

// Some options that are alike. They meet one need, which may be shared with other rows.
data Row { name_length: Length, need_length: Length, cost: u8, is_shared: Bool }

// More than the report's own words about one option.
const wording_size = 100

test "an answer is no larger than its problem and the effort account for" (
  rows: List<Row>,
  copies: Count,
  required: Count,
  effort: Effort,
) {
  var options = List<Option>()
  for row in rows.first_items(5) {
    need = if row.is_shared { "shared" } else { "n".repeat(row.need_length) }
    for _ in 0..copies {
      name = "{options.size}".pad_end(row.name_length, '.')
      options.push(Option { name, cost: row.cost, meets: [need] })
    }
  }

  times: Map<Text, Size> = Map.of(options, option => (option.meets[0], min(required, copies)))
  problem_size = options.sum(option => option.name.size + option.meets[0].size + wording_size)

  // The report has every name that the answer holds. An option may be both forced and chosen, and
  // the last name may be begun with too little effort left to pay for it.
  report = "{cover.solve(options, times, effort)}"
  expect report.size <= wording_size + 2 * problem_size + effort / 2 + max_length

  // A revision also lists each option as added or dropped, at most once.
  in_use = List.filled_by(options.size / 2, i => options[2 * i].name)
  for minimum in [0, Int.max_value()] {
    revised = cover.revise(
      options,
      in_use + in_use,
      fee: 1,
      times: times,
      effort: effort,
      minimum_saving: minimum,
    )
    expect "{revised}".size <= wording_size + 3 * problem_size + effort / 2 + max_length
  }
}
