// How figures are written.
import ../equipment
import ../grade { Element, Grade }

pub fn tons(count: Int) -> Text { "{count.with_commas()} t" }

pub fn dollars(amount: Int) -> Text {
  if amount < 0 { "−${(-amount).with_commas()}" } else { "${amount.with_commas()}" }
}

// A level as a percentage, without the sign.
pub fn level(steps: Int, element: Element) -> Text {
  scale = 10.pow(element.decimals)
  "{steps / scale}.{(steps % scale).zero_pad(element.decimals)}"
}

pub fn percent(found: Grade, element: Element) -> Text { "{level(found.level(element), element)}%" }

pub fn pile(id: equipment.PileId) -> Text { "pile {equipment.letter(id)}" }

// Joins names as in "T1, T2 and T3".
pub fn list(names: [Text]) -> Text {
  if names.size <= 1 { return names.join("") }
  "{names[..names.size - 1].join(", ")} and {names[names.size - 1]}"
}

expect [dollars(0), dollars(12_500), dollars(-3000)] == ["$0", "$12,500", "−$3,000"]
expect [level(6205, :iron), level(78, :phosphorus)] == ["62.05", "0.078"]
expect [list([]), list(["A"]), list(["A", "B", "C"])] == ["", "A", "A, B and C"]
