// What a player has yet to be sent. Only a connection's own task writes to its socket, so its lines
// stay in order, and a slow reader delays nobody else.

const max_size = 64 << 10  // A player who falls further behind than this is disconnected.

// If `is_last` is set, the connection ends once `text` has been sent.
pub type Outbox { pub readonly text: Text = "", pub readonly is_last: Bool = false }

pub fn Outbox.new() -> Outbox { Outbox {} }

pub fn Outbox.add(edit self, lines: Str) {
  if @is_last { return }
  if @text.size + lines.size > max_size { return @close("Your line has fallen too far behind.") }
  @text.add("{lines}\n")
}

pub fn Outbox.close(edit self, goodbye: Str) {
  if @is_last { return }
  @text.add("{goodbye}\n")
  @is_last = true
}

test "an outbox that isn't emptied closes, and stops growing" {
  var outbox = Outbox()
  for _ in 0..10_000 { outbox.add("The wind shifts.") }
  expect outbox.is_last and outbox.text.ends_with("shifts.\nYour line has fallen too far behind.\n")
  expect outbox.text.size < max_size + 100
}
