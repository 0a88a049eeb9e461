// Who may board, which car they get, and what they give up again at dawn.
part of train

const max_goats = 1600

// A sleeper keeps its place, so without this one player could fill the train by reconnecting.
const max_goats_per_address = 200

// A tag is short enough to type. It only wakes a goat for a night, and each guess costs a
// connection.
const tag_bytes = 6

type CantBoard =
  | name_taken
  | no_such_player
  | wagon_full(friend: Text)
  | friends_wagon_full
  | train_full
  | too_many_from_address

// A player who asks to ride with nobody goes on their `usual_run`.
fn Train.board(
  edit self,
  edit tx: Tx,
  client: ClientId,
  name: Str,
  ride_with: RideWith?,
  usual_run: RunId,
) -> Seat fails CantBoard {
  // Whoever asks for a friend gets that friend's car, or none.
  claim if succeeds and ride_with is some(:player(friend)) {
    (old self).names.get(friend) is some(theirs) and result.car == theirs.car
  }

  // Nobody leaves their usual run without asking to.
  claim if succeeds and ride_with is none { result.car.run == usual_run }
  claim if succeeds and ride_with is some(:friends) { result.car.run is :friends(_) }

  claim if succeeds { @clients.place(client) is :aboard(own) and own == result }

  // A refusal boards nothing, starts no wagon and tells nobody.
  claim if fails {
    identical(self, Train { ..old self, friends_ids_so_far: @friends_ids_so_far })
  }

  key = names.key(name)
  if @names.has(key) { fail :name_taken }
  id = match ride_with {
    none => @car_with_room(usual_run)
    some(:friends) => CarId { run: @new_friends_id(), number: 0 }
    some(:player(friend)) => @car_of_friend(friend)
  }

  source = @clients.source(client)
  boarded = @goats_by_source.get(source) else 0
  if boarded == max_goats_per_address { fail :too_many_from_address }
  if @passengers.size() == max_goats { fail :train_full }

  if not @cars.has(id) { @add_car(id) }
  edit car = @cars.at_to_edit(id)
  before = copy car.wagon

  // allow(slow-guard): it counts one wagon's goats, of which there are at most 16.
  seat = Seat { car: id, goat: car.wagon.board(name) }
  car.listeners[seat.goat] = client
  @names.put(key, seat)
  @goats_by_source.put(source, boarded + 1)
  tag = @issue_tag(seat)
  @passengers.put(seat, Passenger { tag, source })
  @clients.set_place(client, :aboard(seat))
  @announce(edit tx, id, before, [:boarded(seat.goat)])
  seat
}

fn Train.car_of_friend(self, key: Str) -> CarId fails CantBoard {
  seat = @names.get(key) else fail :no_such_player
  wagon = @cars.at(seat.car).wagon
  if not wagon.has_room() { fail :wagon_full(wagon.herd.goats[seat.goat].name) }
  seat.car
}

// Fills one wagon before it starts the next, so that players meet. The car may not exist yet.
fn Train.car_with_room(self, run: RunId) -> CarId fails CantBoard {
  count = @runs.get(run)?.car_count else return CarId { run, number: 0 }
  last = CarId { run, number: count - 1 }
  if @cars.at(last).wagon.has_room() { return last }
  if run != :public { fail :friends_wagon_full }
  CarId { run, number: count }
}

fn Train.new_friends_id(edit self) -> RunId {
  @friends_ids_so_far += 1
  :friends(@friends_ids_so_far)
}

// A run begins with its first car.
fn Train.add_car(edit self, id: CarId) {
  if not @runs.has(id.run) {
    @runs.put(id.run, Run { journey: Journey(edit @rng, longest_wait(id.run)) })
    @timetable.push_back(id.run)
  }

  edit run = @runs.at_to_edit(id.run)
  run.car_count += 1
  @cars.put(id, Car { wagon: Wagon(run.journey.minute, run.journey.wind) })
}

// Returns a secret with which a player can come back to their goat.
fn Train.issue_tag(edit self, seat: Seat) -> Text {
  loop {
    tag = codec.hex(Random.bytes(tag_bytes))
    if @tags.has(tag) or @mornings.get(tag) is not none { continue }
    @tags.put(tag, seat)
    return tag
  }
}

// Frees a goat's name and its place in both counts, and returns its tag.
fn Train.alight(edit self, seat: Seat, name: Str) -> Text {
  Passenger { tag, source, .. } = copy @passengers.at(seat)
  @passengers.remove(seat)
  @names.remove(names.key(name))
  @tags.remove(tag)
  @goats_by_source.at_to_edit(source) -= 1
  if @goats_by_source.at(source) == 0 { @goats_by_source.remove(source) }
  tag
}
