// Phrases that several screens share.

pub fn liters(amount: Int) -> Text { "{amount.with_commas()} L" }

pub fn listed(names: [Text]) -> Text {
  if names.size < 2 { return names.join("") }
  "{names[..names.size - 1].join(", ")} and {names[names.size - 1]}"
}

expect listed(["Skis"]) == "Skis"
expect listed(["Skis", "Tent", "Wok"]) == "Skis, Tent and Wok"
