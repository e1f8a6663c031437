// Makes an option that meets the needs in a list of words.
fn option(name: Str, cost: Cost, needs: Str) -> Option {
  Option { name, cost, meets: needs.words().map(word => "{word}") }
}

test "every need that can't be covered is named" {
  options = [option("a", 1, "x y y"), option("b", 1, "x")]
  expect shortages(options).is_empty()
  expect shortages(options, Map.of_pairs([("x", 2), ("y", 2), ("z", 1), ("waived", 0)])) == [
    Shortage { need: "y", required: 2, available: 1 },
    Shortage { need: "z", required: 1, available: 0 },
  ]
}
