// What the tests use to write small problems by hand, and to read their answers.

import cover { Choice, Cost, Option, Revision }

pub fn words(text: Str) -> List<Text> { text.words().map(word => "{word}") }

// Makes an option that meets the needs in a list of words.
pub fn option(name: Str, cost: Cost, needs: Str) -> Option {
  Option { name, cost, meets: words(needs) }
}

pub fn names_of(chosen: [Choice]) -> List<Text> { chosen.map(choice => choice.name) }

// The six suppliers in README.md.
pub fn suppliers() -> List<Option> {
  [
    option("Acme", 40, "bolts nuts"),
    option("Birch", 35, "bolts paint"),
    option("Cole", 30, "nuts paint"),
    option("Dunn", 20, "glass"),
    option("Eads", 45, "glass"),
    option("Fox", 25, "bolts wire"),
  ]
}

pub const bolts_twice: Map<Text, Size> = Map.of_pairs([("bolts", 2)])

// Revises a choice of the suppliers, with bolts required twice.
pub fn revised(in_use: Str, barred: Str = "", fee: Cost = 0, minimum: Cost = 0) -> Revision {
  cover.revise(suppliers(), words(in_use), words(barred), fee, bolts_twice, minimum_saving: minimum)
}
