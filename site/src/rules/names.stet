const names: List<Text> = [
  "Opal", "Prism", "Wisp", "Pip", "Dot", "Iris", "Halo", "Glim", "Nacre", "Lumen", "Mote", "Vela",
  "Sheen", "Fen", "Aura", "Dew", "Gleam", "Tulle", "Nimbus", "Bead", "Lace", "Ember", "Moth", "Sol",
]

// Names are handed out in order, and come round again with a number.
pub fn name_of(id: Size) -> Text {
  (name, round) = (names[id % names.size], id / names.size + 1)
  if round == 1 { name } else { "{name} {round}" }
}

expect name_of(0) == "Opal" and name_of(23) == "Sol" and name_of(24) == "Opal 2"

// "Opal", "Opal and Prism", or "Opal, Prism and Wisp".
pub fn listed(ids: [Size]) -> Text {
  last = ids.last() else return ""
  if ids.size == 1 { return name_of(last) }
  "{ids[..ids.size - 1].map(name_of).join(", ")} and {name_of(last)}"
}

expect listed([1]) == "Prism" and listed([0, 1]) == "Opal and Prism"
expect listed([0, 1, 4]) == "Opal, Prism and Dot"
