// The words that sheets and pages share.

pub const title = "A Tent for Every Tree"

pub const rules: List<Text> = [
  "Give each tree its own tent, directly beside it, above it or below it.",
  "Pitch no other tents. Tents never touch each other, even at a corner.",
  "Each number in the margin counts the tents in its row or column.",
  "A line with no number may hold any number of tents.",
]

pub const key_notes: List<Text> = [
  "A rope ties each tent to its tree.",
  "If your tents stand where these do, you're right,",
  "however you paired them with the trees.",
]
