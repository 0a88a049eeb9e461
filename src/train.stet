// The state that all connections share. A change runs on a draft, so if it panics, the state stays
// as it was and the other connections carry on.
import shared_state { SharedState, Table, Tx, Visitor }
import tasks
import ./outbox { Outbox }
import ./prose { paragraph }

const output_added = tasks.Notify.new()

const welcome = "Zouerat, at dusk. Two kilometres of open wagons stand heaped with iron ore, "
  + "bound for the Atlantic. The herder is lifting his goats aboard, and you are one of them, "
  + "freshly washed and white all over."

pub shared port Shared = SharedState<Train>

// A rider is one open connection.
pub type RiderId = distinct Int
data Rider { outbox: Outbox = Outbox() }

pub type Train { riders: Table<RiderId, Rider> = Table(), riders_so_far: Int = 0 }

fn Train.visit_tables(edit self, edit visitor: Visitor) { @riders.visit(edit visitor) }

pub fn new() -> SharedState<Train> { shared_state.new(Train {}, Train.visit_tables) }

// Wakes a rider's task when there's something to send.
pub fn output_signal(rider: RiderId) -> tasks.Notify { output_added.derive(Int(rider)) }

pub fn Train.has_output(self, rider: RiderId) -> Bool { @riders.at(rider).outbox.text != "" }

pub fn Train.take_output(edit self, rider: RiderId) -> Outbox {
  replace(edit @riders.at_to_edit(rider).outbox, Outbox())
}

fn Train.tell(edit self, edit tx: Tx, rider: RiderId, lines: Str) {
  @riders.at_to_edit(rider).outbox.add(lines)
  tx.wake_all(output_signal(rider))
}

fn Train.dismiss(edit self, edit tx: Tx, rider: RiderId, goodbye: Str) {
  @riders.at_to_edit(rider).outbox.close(goodbye)
  tx.wake_all(output_signal(rider))
}

pub fn Train.connect(edit self, edit tx: Tx) -> RiderId {
  rider = RiderId(@riders_so_far)
  @riders_so_far += 1
  @riders.put(rider, Rider {})
  @tell(edit tx, rider, "WHERE YOU LEANED\n\n{paragraph(welcome)}\n")
  rider
}

pub fn Train.disconnect(edit self, rider: RiderId) { @riders.remove(rider) }

// Acts on a line that a rider typed.
pub fn Train.hear(edit self, edit tx: Tx, rider: RiderId, line: Str) {
  if line.trim() == "quit" { @dismiss(edit tx, rider, "You wander off along the tracks.") }
}
