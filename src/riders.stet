// The open connections: where each one's player is, and what they have yet to be sent.
import shared_state { Table, Tx, Visitor }
import tasks
import ./herd { GoatId }
import ./outbox { Outbox }
import ./pace { Pace }
import ./run { CarId, RunId }

const output_added = tasks.Notify.new()

pub type RiderId = distinct Int

// Says which goat of which wagon.
pub data Seat { car: CarId, goat: GoatId }

// How a night ended for one goat. `next_run` is what plain `again` boards.
pub data Morning { name: Text, report: Text, next_run: RunId }

// A rider has `left` once their goat has been woken from another connection.
pub type Place = boarding | aboard(Seat) | arrived(Morning) | left

// `source` stands for the address that the rider connects from.
data Rider { source: u64, place: Place = :boarding, outbox: Outbox = Outbox(), pace: Pace = Pace() }

pub type Riders { by_id: Table<RiderId, Rider> = Table(), count_so_far: Int = 0 }

pub fn Riders.new() -> Riders { Riders {} }

pub fn Riders.visit(edit self, edit visitor: Visitor) { @by_id.visit(edit visitor) }

pub fn Riders.add(edit self, source: u64) -> RiderId {
  rider = RiderId(@count_so_far)
  @count_so_far += 1
  @by_id.put(rider, Rider { source })
  rider
}

pub fn Riders.remove(edit self, rider: RiderId) { @by_id.remove(rider) }

pub fn Riders.has(self, rider: RiderId) -> Bool { @by_id.has(rider) }

pub fn Riders.source(self, rider: RiderId) -> u64 { @by_id.at(rider).source }

pub fn Riders.place(self, rider: RiderId) -> Place { @by_id.at(rider).place }

pub fn Riders.set_place(edit self, rider: RiderId, take place: Place) {
  @by_id.at_to_edit(rider).place = place
}

pub fn Riders.book_turn(edit self, rider: RiderId, now: MonotonicTime) -> Duration {
  @by_id.at_to_edit(rider).pace.book_turn(now)
}

// Wakes a rider's task when there's something to send.
pub fn output_signal(rider: RiderId) -> tasks.Notify { output_added.derive(Int(rider)) }

pub fn Riders.has_output(self, rider: RiderId) -> Bool { @by_id.at(rider).outbox.text != "" }

pub fn Riders.take_output(edit self, rider: RiderId) -> Outbox {
  replace(edit @by_id.at_to_edit(rider).outbox, Outbox())
}

pub fn Riders.tell(edit self, edit tx: Tx, rider: RiderId, lines: Str) {
  @by_id.at_to_edit(rider).outbox.add(lines)
  tx.wake_all(output_signal(rider))
}

// Ends a rider's connection, once they've been sent the goodbye.
pub fn Riders.dismiss(edit self, edit tx: Tx, rider: RiderId, goodbye: Str) {
  @by_id.at_to_edit(rider).outbox.close(goodbye)
  tx.wake_all(output_signal(rider))
}
