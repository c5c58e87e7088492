// Phrases that several screens share.
import ./rules/contents { Line }
import ./rules/items { Item }
import ./rules/tally { Shares, Verdict }

pub fn liters(amount: Int) -> Text { "{amount.with_commas()} L" }

fn listed(names: [Text]) -> Text {
  if names.size < 2 { return names.join("") }
  "{names[..names.size - 1].join(", ")} and {names[names.size - 1]}"
}

pub fn names(items: [Item]) -> Text { listed(items.map(item => item.name)) }

pub fn line(packed: Line) -> Text { "{packed.count.with_commas()} × {packed.item.name}" }

pub fn pinned(number: Int) -> Text { "{number.with_commas()} pinned" }

// For example, "1 × Trunks and 2 × Lamps".
pub fn left_over(lines: [Line]) -> Text { listed(lines.map(line)) }

// For example, "3 kept, 2 to sell, 1 in the queue".
pub fn verdicts(shares: Shares, waiting: Int = 0) -> Text {
  var parts = Verdict.all
    .filter(verdict => shares.count(verdict) > 0)
    .map(verdict => "{shares.count(verdict)} {verdict.outcome}")
  if waiting > 0 { parts.push("{waiting} in the queue") }
  parts.join(", ")
}

expect listed(["Skis"]) == "Skis"
expect listed(["Skis", "Tent", "Wok"]) == "Skis, Tent and Wok"
