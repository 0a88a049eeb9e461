// Handles one connection: it passes each line to the train, and sends what the train has to say.
import net
import shared_state
import tasks
import server/listener
import ./clients { ClientId }
import ./train { Shared }

const max_line_size = 512  // "Bo with Ada" has to hold two of the longest names.

pub const options: listener.Options = listener.Options {
  idle_timeout: 5m,
  shutdown_timeout: 4s,
  files_per_connection: 0,
  memory_per_connection: 160 << 10,  // One full outbox that's being sent, and another that waits.
  limits: tasks.Limits { cpu: :per_slice(10s), memory: 4 << 20 },
}

// However the connection ends, even in a panic, this is dropped, and that runs the cleanup.
unique type Connected { client: ClientId } cleanup disconnect(client)

fn disconnect(client: ClientId) {
  shared_state.change(Shared, (state, tx) => state.disconnect(edit tx, client))
}

fn is_boarding(client: ClientId) -> Bool {
  shared_state.read(Shared, state => state.clients.place(client) is :boarding)
}

pub fn handle_connection(edit connection: listener.Connection) {
  source = connection.source()
  connected = Connected {
    client: shared_state.change(Shared, (state, tx) => state.connect(edit tx, source)),
  }

  loop {
    client = connected.client
    output = shared_state.change(Shared, (state, _) => state.clients.take_output(client))
    connection.send(output.text)
    if output.is_last { return }

    connection.mark_idle()
    bytes = connection.read_line_or(
      max_line_size,
      clients.output_signal(client),
      () => shared_state.read(Shared, state => state.clients.has_output(client)),
    ) else continue

    line = bytes.utf8_lossy()
    now = Clock.monotonic()
    delay = shared_state.change(Shared, (state, _) => state.book_turn(client, line, now))
    if delay > 0s {
      connection.flush()
      if tasks.sleep(delay) is not :woke { return }
    }

    shared_state.change(Shared, (state, tx) => state.hear(edit tx, client, line))

    // A goat may lean all night without a word. TCP keepalive drops a dead connection.
    if not is_boarding(client) { connection.idle_timeout = forever }
  }
}

// The listener calls this whenever a connection ends, unless handle_connection returned normally.
pub fn send_goodbye(socket: net.Conn, reason: listener.EndReason) {
  match reason {
    :full => _ = Net.write(socket, "The train is full. Try again in a little while.\n")
    :draining => _ = Net.write(socket, "The server is shutting down. Every goat is safe.\n")
    :idle => _ = Net.write(socket, "The herder can't wait any longer.\n")
    :too_long => _ = Net.write(socket, "That's more than a goat can say in one breath.\n")
    :stopped(_) | :closed | :aborted => {}
  }
}
