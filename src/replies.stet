// Answers each line that a client sends, according to where its player is.
part of train

const welcome = "Zouerat, after sunset. Two kilometres of open wagons stand heaped with iron ore, "
  + "bound for the Atlantic. The herder is lifting his goats aboard, and you are one of them, "
  + "freshly washed and white all over."

const ways_to_board = "A name alone puts you on the public train. Answer NAME with friends to "
  + "start a wagon of your own, or NAME with THEIR-NAME to join a friend who is aboard."

const ask_name = "What does the herder call you?"

const ask_again = "To join a friend, type again with NAME. To start a wagon, again with friends.\n"
  + "Type again to ride another night, or quit."

pub fn Train.connect(edit self, edit tx: Tx, source: u64) -> ClientId {
  client = @clients.add(source)
  @clients.tell(edit tx, client, "WHERE YOU LEANED\n\n{paragraph(welcome)}\n")
  @clients.tell(edit tx, client, "{paragraph(ways_to_board)}\n\n{ask_name}")
  client
}

// Returns how long a line has to wait before it's heard. A goat has one pace for the whole night,
// whichever connection plays it, so that coming back brings no new burst.
pub fn Train.book_turn(edit self, client: ClientId, line: Str, now: MonotonicTime) -> Duration {
  seat = @goat_meant_by(client, line) else return @clients.book_turn(client, now)
  @passengers.at_to_edit(seat).pace.book_turn(now)
}

// Returns the goat that the client is playing, or that this line would wake.
fn Train.goat_meant_by(self, client: ClientId, line: Str) -> Seat? {
  match @clients.place(client) {
    :aboard(seat) => seat
    :boarding => {
      some(:wake(some(tag))) = words.parse_command(line) else return none
      @tags.get(tag)
    }
    :arrived(_) | :left => none
  }
}

pub fn Train.hear(edit self, edit tx: Tx, client: ClientId, line: Str) {
  if line.is_blank() { return }
  command = words.parse_command(line)
  match @clients.place(client) {
    :boarding => @hear_boarding(edit tx, client, command, line)
    :aboard(seat) => @hear_aboard(edit tx, client, seat, command)
    :arrived(morning) => @hear_arrived(edit tx, client, morning, command)
    :left => {}
  }
}

fn Train.say(edit self, edit tx: Tx, client: ClientId, text: Str) {
  @clients.tell(edit tx, client, paragraph(text))
}

// Shows a client one goat's coat, or with none, the whole wagon. Before dawn this is the only way
// to a coat (main.stet claims that), so it takes no viewer that a caller could get wrong.
fn Train.show(edit self, edit tx: Tx, client: ClientId, subject: GoatId?) {
  // Coats are only seen through the eyes of the client's own goat, and nobody else is told.
  claim before Dust.seen_by(_, viewer, _) {
    (old self).clients.place(client) is :aboard(own) and viewer == own.goat
  }

  claim before Clients.tell(_, _, listener, _) { listener == client }

  :aboard(seat) = @clients.place(client) else panic("only a client that's aboard can look")
  wagon = @cars.at(seat.car).wagon
  @clients.tell(edit tx, client, match subject {
    none => view.around(wagon, seat.goat, @is_waiting(seat.car.run))
    some(id) => view.coat(wagon, seat.goat, id)
  })
}

fn Train.hear_boarding(edit self, edit tx: Tx, client: ClientId, command: Command?, line: Str) {
  // A plain name is for the public train.
  claim before Train.board(usual_run: usual) { usual == :public }

  match command {
    some(:quit) => @clients.dismiss(edit tx, client, "You wander off along the tracks.")
    some(:help) => {
      @say(edit tx, client, ways_to_board)
      @say(edit tx, client, "Type a name for your goat, wake TAG, or quit. {ask_name}")
    }
    some(:wake(none)) => @say(edit tx, client, "Type wake and your ear tag, on one line.")
    some(:wake(some(tag))) => @come_back(edit tx, client, tag)
    else => {
      (typed_name, ride_with) = words.cut_ride_with(line)
      name = names.parse(typed_name) catch problem {
        return @say(edit tx, client, "{names.bad_name_text(problem)} {ask_name}")
      }

      @climb_aboard(edit tx, client, name, ride_with, :public)
    }
  }
}

table cant_board_text(reason: CantBoard) -> Text {
  :name_taken            => "There's already a goat of that name aboard. If it's you, type wake and your tag."
  :no_such_player        => "No player of that name is aboard."
  :wagon_full(friend)    => "{friend}'s wagon is full."
  :friends_wagon_full    => "Your friends' wagon is full."
  :train_full            => "Every wagon is full, but there's another train after dawn."
  :too_many_from_address => "No more goats can board from your address until after dawn."
}

fn Train.climb_aboard(
  edit self,
  edit tx: Tx,
  client: ClientId,
  name: Str,
  ride_with: RideWith?,
  usual_run: RunId,
) {
  seat = @board(edit tx, client, name, ride_with, usual_run) catch reason {
    return @refuse_boarding(edit tx, client, reason)
  }

  @clients.tell(edit tx, client, "")
  @show(edit tx, client, none)
  @clients.tell(edit tx, client, "\n{words.help}\n")
  tag = @passengers.at(seat).tag
  @say(edit tx, client, "Your ear tag reads {tag}. If you leave, you sleep where you are.")
  @say(edit tx, client, "To come back, connect and type: wake {tag}")
}

// A player who has arrived can try `again` once more, unless they need another name.
fn Train.refuse_boarding(edit self, edit tx: Tx, client: ClientId, reason: CantBoard) {
  if @clients.place(client) is :arrived(_) and reason != :name_taken {
    return @clients.tell(edit tx, client, "{paragraph(cant_board_text(reason))}\n{ask_again}")
  }

  @clients.set_place(client, :boarding)
  @say(edit tx, client, "{cant_board_text(reason)} {ask_name}")
}

fn Train.come_back(edit self, edit tx: Tx, client: ClientId, tag: Str) {
  if @tags.get(tag) is some(seat) {
    @wake(edit tx, client, seat)
    @clients.tell(edit tx, client, "")
    @show(edit tx, client, none)
  } else if @mornings.get(tag) is some(morning) {
    @clients.set_place(client, :arrived(morning))
    @clients.tell(edit tx, client, morning_text(morning))
  } else {
    @clients.dismiss(edit tx, client, "The herder has no goat with that tag.")
  }
}

fn Train.hear_aboard(edit self, edit tx: Tx, client: ClientId, seat: Seat, typed: Command?) {
  command =
    typed else return @say(edit tx, client, "You chew on that. Type help for what goats do.")
  @obey(edit tx, client, seat, command) catch refusal {
    voice = Voice { herd: @cars.at(seat.car).wagon.herd, listener: seat.goat }
    @say(edit tx, client, story.refusal_text(refusal, voice))
  }
}

fn Train.obey(edit self, edit tx: Tx, client: ClientId, seat: Seat, command: Command) {
  wagon = @cars.at(seat.car).wagon
  me = seat.goat
  match command {
    :help => @clients.tell(edit tx, client, words.help)
    :quit => @clients.dismiss(edit tx, client, "You fall asleep where you are. Good night.")
    :again(_) => @say(edit tx, client, "This night isn't over yet.")
    :depart if @is_waiting(seat.car.run) => @depart(edit tx, seat.car.run)
    :depart => @say(edit tx, client, "The train is already moving.")
    :wake(_) => @say(edit tx, client, "You are wide awake, and the others may sleep if they like.")
    :look(none) => @show(edit tx, client, none)
    :look(some(whom)) => @show(edit tx, client, whom.find(wagon, me))
    :shuffle(none) => @say(edit tx, client, "Which way? Type left, right, forward or back.")
    :shuffle(some(side)) => @act(edit tx, seat, :shuffle(side))
    :lean(whom) => @act(edit tx, seat, :lean(whom.find(wagon, me)))
    :tuck(whom) => @act(edit tx, seat, :tuck(whom.find(wagon, me)))
    :swap(whom) => {
      friend = whom.find_to_swap(wagon, me) else return @say(edit tx, client, "Swap with whom?")
      @act(edit tx, seat, :swap(friend))
    }
    :stand => @act(edit tx, seat, :stand)
    :take_wind(none) => @act(edit tx, seat, :take_wind)
    :take_wind(some(whom)) => @act(edit tx, seat, :take_wind_for(whom.find(wagon, me)))
    :shelter => @act(edit tx, seat, :shelter)
    :bleat => @act(edit tx, seat, :bleat)
  }
}

fn morning_text(morning: Morning) -> Text { "\n{morning.report}\n\n{ask_again}" }

fn Train.hear_arrived(
  edit self,
  edit tx: Tx,
  client: ClientId,
  morning: Morning,
  command: Command?,
) {
  match command {
    some(:again(ride_with)) =>
      @climb_aboard(edit tx, client, morning.name, ride_with, morning.next_run)
    some(:look(_)) => @clients.tell(edit tx, client, morning_text(morning))
    some(:quit) => @clients.dismiss(edit tx, client, "You trot off toward the sea.")
    else => @say(edit tx, client, "The night is over. {ask_again}")
  }
}
