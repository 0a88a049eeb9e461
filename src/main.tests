// The server itself: how it starts, greets and stops. What players see is tested in scenes/.
import server/scenarios { checkpoint, run_command, send_sigterm, write_bytes }
import ./scenes/stage { receive }

with scenarios

// Without `night`, a night is as long as the server's default.
pub fn with_server(night: Str? = none, scenario: fn()) {
  var settings: List<Str> = ["--listen", "127.0.0.1:8090"]
  if night is some(length) { settings.extend(["--night", length]) }
  scenarios.run(main, settings: settings, scenario)
}

test "a bad option exits with 2, and says what's wrong" {
  (arguments, complaint) = each(
    ("", "--listen is needed"),
    ("--listen 127.0.0.1:8090 --night 999ms", "must be at least 1s"),
  )
  scenarios.run(main, autostart: false, () => {
    result = run_command(arguments)
    expect result.exit_code == 2 and result.stderr.contains(complaint)
  })
}

test "a port that's in use exits with 1" {
  with_server(() => { expect run_command("--listen 127.0.0.1:8090").exit_code == 1 })
}

test "a player is welcomed, and can leave" {
  with_server(() => {
    expect receive("a").starts_with("WHERE YOU LEANED Zouerat, after sunset.")
    reply = write_bytes("a", "quit\n", 1s)
    expect reply.bytes() == "You wander off along the tracks.\n" and reply.is_closed()
  })
}

test "a shutdown says goodbye, and doesn't wait for an idle player" {
  with_server(() => {
    _ = receive("a")
    since = checkpoint()
    send_sigterm()
    expect since.exit_codes() == [0]
    elapsed_ms = checkpoint().at - since.at
    expect elapsed_ms < 3000
    expect receive("a") == "The server is shutting down. Every goat is safe."
  })
}
