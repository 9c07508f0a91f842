// What the words on the screen mean to a player, and which keys say them. It's written from the
// README and plain English, and shares no code with the game, so keep it that way.
import ../robots { Robot }

pub data Phrase { key: Char, name: Text, wanted: Text, unwanted: Text }

pub const phrases: List<Phrase> = [
  phrase('r', "red", "red", "not red"),
  phrase('y', "yellow", "yellow", "not yellow"),
  phrase('g', "green", "green", "not green"),
  phrase('b', "blue", "blue", "not blue"),
  phrase('1', "aisle 1", "in aisle 1", "outside aisle 1"),
  phrase('2', "aisle 2", "in aisle 2", "outside aisle 2"),
  phrase('3', "aisle 3", "in aisle 3", "outside aisle 3"),
  phrase('4', "aisle 4", "in aisle 4", "outside aisle 4"),
  phrase('c', "crate", "carrying a crate", "without a crate"),
  phrase('d', "drum", "carrying a drum", "without a drum"),
  phrase('e', "empty", "empty-handed", "carrying something"),
  phrase('w', "wheels", "on wheels", "not on wheels"),
  phrase('t', "treads", "on treads", "not on treads"),
  phrase('l', "legs", "on legs", "not on legs"),
]

fn phrase(key: Char, name: Str, wanted: Str, unwanted: Str) -> Phrase {
  Phrase { key, name, wanted, unwanted }
}

fn look_up(words: Str) -> Phrase {
  phrases.first_where(known => known.wanted == words or known.unwanted == words)
    else panic("a player wouldn't understand \"{words}\"")
}

// Splits a description such as "red, outside aisle 4" into its conditions.
pub fn conditions_in(description: Str) -> List<Text> {
  if description == "everyone" { return [] }
  description.split(',').map(words => copy words.trim())
}

// Whether a player who reads the description would expect it to reach the robot.
pub fn fits(description: Str, robot: Robot) -> Bool {
  names: List<Text> = [robot.color.name, "aisle {robot.aisle}", robot.load.name, robot.drive.name]
  conditions_in(description).all(words => {
    known = look_up(words)
    names.has(known.name) == (words == known.wanted)
  })
}

// Splits a broadcast such as "SEND BACK red" into whether it recalls, and whom it describes.
pub fn read_broadcast(words: Str) -> (Bool, Text) {
  if words.strip_prefix("RECALL ") is some(description) { return (true, description.trim()) }
  description = words.strip_prefix("SEND BACK ") else panic("\"{words}\" has no order")
  (false, description.trim())
}

// What a player types to send a broadcast such as "SEND BACK red, outside aisle 4".
pub fn keys_to_send(broadcast: Str) -> Text {
  (is_recall, description) = read_broadcast(broadcast)
  var keys: Text = if is_recall { "" } else { "\t" }
  for words in conditions_in(description) {
    known = look_up(words)
    keys.add("{known.key}".repeat(if words == known.wanted { 1 } else { 2 }))
  }

  keys + "\r"
}

// Whether the screen tells a player that a robot obeys the lowest broadcast that matches it.
pub fn says_lowest_wins(screen: Str) -> Bool {
  words = screen.replace("│", " ").words().list().join(" ")
  words.contains("A broadcast overrules those above it")
}
