// Chooses which suppliers to keep. Bolts are critical, so they need two sources.

import cover { Option }

fn main() {
  suppliers = [
    Option { name: "Acme", cost: 40, meets: ["bolts", "nuts"] },
    Option { name: "Birch", cost: 35, meets: ["bolts", "paint"] },
    Option { name: "Cole", cost: 30, meets: ["nuts", "paint"] },
    Option { name: "Dunn", cost: 20, meets: ["glass"] },
    Option { name: "Eads", cost: 45, meets: ["glass"] },
    Option { name: "Fox", cost: 25, meets: ["bolts", "wire"] },
  ]

  answer = cover.solve(suppliers, times: Map.of_pairs([("bolts", 2)]))
  Console.print("{answer}")
}
