// What the scenes in this folder share. A scene runs the real main on a simulated network and
// clock, so a night takes no time. Its connections have names, which are usually their goats'.
import server/scenarios { checkpoint, close, wait, write_bytes }
import ../helpers { cast, tag_in, unwrapped }
import ../main { with_server }

with scenarios

pub const asks_name = " What does the herder call you?"

pub const asks_again = " To join a friend, type again with NAME. To start a wagon, again with "
  + "friends. Type again to ride another night, or quit."

pub const waiting = "The wagon is waiting at Zouerat"
pub const too_long = "That's more than a goat can say in one breath."

pub const trio = cast[..3]
pub const full_wagon = cast[..8]

// Two names of the most bytes: twelve Brahmi letters, each with four vowel signs.
pub const longest_names = ["𑀓", "𑀔"].map(letter => (letter + "\u{11038}".repeat(4)).repeat(12))

// Sends bytes on the named connection, and returns what arrives with its line wrapping undone.
pub fn exchange(connection: Str, bytes: [u8]) -> Text {
  unwrapped(write_bytes(connection, bytes, 200ms).bytes().utf8_lossy())
}

pub fn send(connection: Str, line: Str) -> Text { exchange(connection, "{line}\n") }

pub fn receive(connection: Str) -> Text { exchange(connection, "") }

// Sends a line that ends the connection, and returns the goodbye.
pub fn send_last(connection: Str, line: Str) -> Text {
  reply = write_bytes(connection, "{line}\n", 1s)
  expect reply.is_closed()
  unwrapped(reply.bytes().utf8_lossy())
}

// Answers the name prompt, on a connection that's named by the answer's first word.
pub fn board(answer: Str) -> Text {
  connection = answer.cut(' ').0
  _ = receive(connection)
  send(connection, answer)
}

// Boards a goat, and returns the line that wakes it.
pub fn board_for_tag(answer: Str) -> Text { wake_line(board(answer)) }

pub fn wake_line(on_boarding: Str) -> Text { "wake {tag_in(on_boarding)}" }

// Has each player type their line, and discards all that the trio have been told.
pub fn play(lines: [(Str, Str)]) {
  for (name, line) in lines { _ = send(name, line) }
  for name in trio { _ = receive(name) }
}

pub fn wait_until(start: scenarios.Checkpoint, elapsed: Duration) {
  wait(elapsed - Duration.from_ms(checkpoint().at - start.at))
}

// Returns the other goats that a player's look lists.
pub fn goats_seen_by(name: Str) -> List<Text> {
  _ = receive(name)
  send(name, "look").split_text(" - ")[1..].map(item => "{item.cut(' ').0.trim_suffix(",")}")
}

// Looks around, and returns the name on each spot of the floor.
pub fn floor_seen_by(name: Str) -> List<Text> {
  rows = send(name, "look").split('|').list()
  [1, 3, 5, 7, 9].flat_map(n => rows[n].words().map(cell => "{cell}"))
}

// Their row reads Bo, Ada, Cy, from the left wall, and Fig is in front of Ada.
pub fn with_trio_waiting(scenario: fn()) {
  with_server(() => {
    play([("Ada", "Ada with friends"), ("Bo", "Bo with Ada"), ("Cy", "Cy with Ada")])
    scenario()
  })
}

// Ada starts a friends' wagon. Its wind is chosen at random, so she sleeps through nights until she
// gets this one.
pub fn with_ada_in_wind(wind: Str, scenario: fn()) {
  with_server(night: "60s", () => {
    while not board("Ada with friends").contains("the wind comes {wind}.") {
      close("Ada")
      wait(91s)
    }

    scenario()
  })
}

pub fn with_trio_in_wind(wind: Str, scenario: fn()) {
  with_ada_in_wind(wind, () => {
    play([("Bo", "Bo with Ada"), ("Cy", "Cy with Ada")])
    scenario()
  })
}

// Returns the row where the trio's Fig began and the one behind it, as Cy sees them.
pub fn two_rows() -> Text {
  _ = receive("Cy")
  floor = floor_seen_by("Cy")
  "{floor[4..8].join(" ")} / {floor[8..12].join(" ")}".replace("(you)", "Cy")
}
