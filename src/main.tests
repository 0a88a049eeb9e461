// These tests run the real main on a simulated network and clock, so a night takes no time.
import server/scenarios { checkpoint, send_sigterm, write_bytes }

with scenarios

fn with_server(scenario: fn()) {
  scenarios.run(main, settings: ["--listen", "127.0.0.1:8090"], scenario)
}

// Sends bytes on the named connection, and returns what arrives with its line wrapping undone.
fn exchange(connection: Str, bytes: [u8]) -> Text {
  write_bytes(connection, bytes, 200ms).bytes().utf8_lossy().words().list().join(" ")
}

fn send(connection: Str, line: Str) -> Text { exchange(connection, "{line}\n") }

fn receive(connection: Str) -> Text { exchange(connection, "") }

test "a player is welcomed, and can leave" {
  with_server(() => {
    expect receive("a").starts_with("WHERE YOU LEANED Zouerat, at dusk.")
    reply = write_bytes("a", "quit\n", 1s)
    expect reply.bytes() == "You wander off along the tracks.\n" and reply.is_closed()
  })
}

test "a shutdown says goodbye, and doesn't wait for an idle player" {
  with_server(() => {
    _ = receive("a")
    since = checkpoint()
    send_sigterm()
    expect since.exit_codes() == [0]
    elapsed_ms = checkpoint().at - since.at
    expect elapsed_ms < 3000
    expect receive("a") == "The server is shutting down. Every goat is safe."
  })
}
