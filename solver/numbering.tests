test "needs are numbered as they appear, and are required once unless times says otherwise" {
  options = [
    Option { name: "a", cost: 3, meets: ["x", "y"] },
    Option { name: "b", cost: 4, meets: ["z", "x", "z"] },
  ]
  numbered = number_needs(options, Map.of_pairs([("w", 1), ("x", 2), ("y", 0)]))
  expect numbered.need_names == ["x", "y", "z", "w"]
  expect numbered.problem.meets == [[0, 1], [0, 2]]
  expect numbered.problem.demands == [2, 0, 1, 1]
}
