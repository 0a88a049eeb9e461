// where-you-leaned --listen HOST:PORT [--night 10m]
//
// Players are goats huddling through a night on Mauritania's ore train.

import cli
import net
import shared_state
import tasks
import server/listener
import ./dust { Dust }
import ./night
import ./talk
import ./train { Shared, Train }

// Until the train arrives, no reply or piece of news gets at a coat, except by a client's own look.
claim never uses Dust.seen_by except [Train.show, Train.arrive]

type NightLength = Duration where it >= 1s, "must be at least 1s"

data Options is cli.Cli {
  listen: net.Address,       // where players connect
  night: NightLength = 10m,  // how long it really takes from dusk to dawn
}

// Each minute is due at a fixed time, so the time that one takes doesn't lengthen the night.
fn keep_time(minute_length: Duration) {
  var due = Clock.monotonic() + minute_length
  while tasks.sleep(max(due - Clock.monotonic(), 0s)) is :woke {
    shared_state.change(Shared, (state, tx) => state.pass_minute(edit tx))
    due += minute_length
  }
}

// The exit code is 2 for a bad option, and 1 for any other failure.
fn main() {
  Options { listen: address, night: night_length } = cli.read<Options>("where-you-leaned")
  with Shared = train.new(Random.bytes(8).load_le64(0)) {
    has_listened = listener.serve(
      address.host,
      address.port,
      talk.options,
      port => Console.line("listening on {address.line_with_port(port)}"),
      connection => talk.handle_connection(edit connection),
      talk.send_goodbye,
      background: () => keep_time(night_length / night.length),
    )
    if not has_listened { tasks.quit(1) }
  }
}
