// A client is one open connection. A player may use several in a night, one after another, to play
// the same goat. This has where each client is, and what it has yet to be sent.
import shared_state { Table, Tx, Visitor }
import tasks
import ./herd { GoatId }
import ./outbox { Outbox }
import ./pace { Pace }
import ./run { CarId, RunId }

const output_added = tasks.Notify.new()

pub type ClientId = distinct Int

// Says which goat of which wagon.
pub data Seat { car: CarId, goat: GoatId }

// How a night ended for one goat. `next_run` is what plain `again` boards.
pub data Morning { name: Text, report: Text, next_run: RunId }

// A client has `left` once its goat has been woken from another connection.
pub type Place = boarding | aboard(Seat) | arrived(Morning) | left

// `source` stands for the address that the client connects from.
data Client {
  source: u64,
  place: Place = :boarding,
  outbox: Outbox = Outbox(),
  pace: Pace = Pace(),
}

pub type Clients { by_id: Table<ClientId, Client> = Table(), count_so_far: Int = 0 }

pub fn Clients.new() -> Clients { Clients {} }

pub fn Clients.visit(edit self, edit visitor: Visitor) { @by_id.visit(edit visitor) }

pub fn Clients.add(edit self, source: u64) -> ClientId {
  client = ClientId(@count_so_far)
  @count_so_far += 1
  @by_id.put(client, Client { source })
  client
}

pub fn Clients.remove(edit self, client: ClientId) { @by_id.remove(client) }

pub fn Clients.has(self, client: ClientId) -> Bool { @by_id.has(client) }

pub fn Clients.source(self, client: ClientId) -> u64 { @by_id.at(client).source }

pub fn Clients.place(self, client: ClientId) -> Place { @by_id.at(client).place }

pub fn Clients.set_place(edit self, client: ClientId, take place: Place) {
  @by_id.at_to_edit(client).place = place
}

pub fn Clients.book_turn(edit self, client: ClientId, now: MonotonicTime) -> Duration {
  @by_id.at_to_edit(client).pace.book_turn(now)
}

// Wakes a client's task when there's something to send.
pub fn output_signal(client: ClientId) -> tasks.Notify { output_added.derive(Int(client)) }

pub fn Clients.has_output(self, client: ClientId) -> Bool { @by_id.at(client).outbox.text != "" }

pub fn Clients.take_output(edit self, client: ClientId) -> Outbox {
  replace(edit @by_id.at_to_edit(client).outbox, Outbox())
}

pub fn Clients.tell(edit self, edit tx: Tx, client: ClientId, lines: Str) {
  @by_id.at_to_edit(client).outbox.add(lines)
  tx.wake_all(output_signal(client))
}

// Ends a client's connection, once it has been sent the goodbye.
pub fn Clients.dismiss(edit self, edit tx: Tx, client: ClientId, goodbye: Str) {
  @by_id.at_to_edit(client).outbox.close(goodbye)
  tx.wake_all(output_signal(client))
}
