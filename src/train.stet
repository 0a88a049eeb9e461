// The state that all connections share: the wagons, and who is playing which goat. A change runs on
// a draft, so if it panics, the state stays as it was and the other connections carry on.
part boarding, replies

import codec
import random { Rng }
import shared_state { KeyQueue, SharedState, Table, Tx, Visitor }
import ./dawn
import ./desert
import ./dust { Dust }
import ./herd { GoatId }
import ./journey { Journey }
import ./mornings { Mornings }
import ./names
import ./pace { Pace }
import ./prose { paragraph }
import ./clients { Morning, ClientId, Clients, Seat }
import ./run { CarId, Run, RunId, longest_wait }
import ./story { Voice }
import ./view
import ./wagon { Action, Event, Wagon }
import ./words { Command, RideWith }

pub shared port Shared = SharedState<Train>

// A wagon, and the clients that are connected to its goats. A player with no listener is asleep.
data Car { wagon: Wagon, listeners: Map<GoatId, ClientId> = Map() }

// What a player's goat holds until its dawn. `source` is the address that it boarded from.
data Passenger { tag: Text, source: u64, pace: Pace = Pace() }

pub type Train {
  pub clients: Clients = Clients(),
  runs: Table<RunId, Run> = Table(),
  timetable: KeyQueue<RunId> = KeyQueue(),  // Every run, with moving ones in order of leaving.
  cars: Table<CarId, Car> = Table(),
  passengers: Table<Seat, Passenger> = Table(),
  names: Table<Text, Seat> = Table(),  // By `names.key`.
  goats_by_source: Table<u64, Int> = Table(),
  tags: Table<Text, Seat> = Table(),
  mornings: Mornings = Mornings(),
  friends_ids_so_far: Int = 0,
  rng: Rng,
}

fn Train.visit_tables(edit self, edit visitor: Visitor) {
  @clients.visit(edit visitor)
  @runs.visit(edit visitor)
  @timetable.visit(edit visitor)
  @cars.visit(edit visitor)
  @passengers.visit(edit visitor)
  @names.visit(edit visitor)
  @goats_by_source.visit(edit visitor)
  @tags.visit(edit visitor)
  @mornings.visit(edit visitor)
}

pub fn new(seed: u64) -> SharedState<Train> {
  shared_state.new(Train { rng: random.new(seed) }, Train.visit_tables)
}

// Connects a client to a goat. Its old connection may not have been seen to drop, so that's ended.
fn Train.wake(edit self, edit tx: Tx, client: ClientId, seat: Seat) {
  edit car = @cars.at_to_edit(seat.car)
  if car.listeners.get(seat.goat) is some(earlier) {
    @clients.set_place(earlier, :left)
    @clients.dismiss(edit tx, earlier, "Your goat has been woken from another connection.")
  }

  before = copy car.wagon
  car.wagon.wake(seat.goat)
  car.listeners[seat.goat] = client
  @clients.set_place(client, :aboard(seat))
  @announce(edit tx, seat.car, before, [:woke(seat.goat)])
}

fn Train.act(edit self, edit tx: Tx, seat: Seat, action: Action) fails wagon.Refusal {
  before = copy @cars.at(seat.car).wagon
  @cars.at_to_edit(seat.car).wagon.act(seat.goat, action)
  @announce(edit tx, seat.car, before, [:acted(seat.goat, action)])
}

pub fn Train.pass_minute(edit self, edit tx: Tx) {
  for id in @timetable.keys() { @wait_or_advance(edit tx, id) }
}

fn Train.wait_or_advance(edit self, edit tx: Tx, id: RunId) {
  // Waiting leaves no mark, even in the minute at whose end the wagon leaves.
  claim if (old self).is_waiting(id) { identical(@cars, (old self).cars) }

  // One run's minute brings no other run's dawn, and leaves its clock and its cars alone.
  claim before Train.alight(_, seat, _) { seat.car.run == id }
  claim every other: RunId {
    other == id or identical(@runs.get(other), (old self).runs.get(other))
  }

  claim every car: CarId {
    car.run == id or identical(@cars.get(car), (old self).cars.get(car))
  }

  if not @is_waiting(id) { return @advance(edit tx, id) }
  @runs.at_to_edit(id).journey.wait_minute()
  if not @is_waiting(id) { @depart(edit tx, id) }
}

fn Train.is_waiting(self, id: RunId) -> Bool { @runs.at(id).journey.is_waiting() }

fn Train.depart(edit self, edit tx: Tx, id: RunId) {
  @runs.at_to_edit(id).journey.stop_waiting()

  // Runs that leave in the same minute still arrive in order, which decides how long a tag lasts.
  @timetable.remove(id)
  @timetable.push_back(id)

  car = CarId { run: id, number: 0 }  // Only friends wait, and they have one car.
  @announce(edit tx, car, @cars.at(car).wagon, [:departed])
}

fn Train.advance(edit self, edit tx: Tx, id: RunId) {
  @runs.at_to_edit(id).journey.pass_minute(edit @rng)
  Run { journey, car_count } = @runs.at(id)
  sight = desert.sight_at(journey.minute, edit @rng)
  for number in 0..car_count {
    car = CarId { run: id, number }
    before = copy @cars.at(car).wagon
    events = @cars.at_to_edit(car).wagon.pass_minute(journey.wind, sight)
    if not events.is_empty() { @announce(edit tx, car, before, events) }
  }

  if journey.is_over() { @arrive(edit tx, id) }
}

// Tells each goat of one run about its coat, and takes that run's cars off the train.
fn Train.arrive(edit self, edit tx: Tx, id: RunId) {
  proved require @runs.get(id) is some(arriving) and arriving.journey.is_over()

  // Only these friends are given the new id, so their `again` brings them together and nobody else.
  next_run: RunId = if id == :public { :public } else { @new_friends_id() }
  var arrivals = Map<Text, Morning>()
  for number in 0..@runs.at(id).car_count {
    car = CarId { run: id, number }
    Car { wagon, listeners } = copy @cars.at(car)
    for goat in wagon.herd.ids().filter(each => wagon.herd.goats[each].role != :kid) {
      name = wagon.herd.goats[goat].name
      morning = Morning { name, report: dawn.report(wagon, goat), next_run }
      if listeners.get(goat) is some(client) {
        @clients.set_place(client, :arrived(morning))
        @clients.tell(edit tx, client, morning_text(morning))
      }

      tag = @alight(Seat { car, goat }, name)
      arrivals[tag] = morning
    }

    @cars.remove(car)
  }

  @mornings.record(id, arrivals)
  @runs.remove(id)
  @timetable.remove(id)
}

// Tells everyone in a car what has happened since its wagon was `before`.
fn Train.announce(edit self, edit tx: Tx, id: CarId, before: Wagon, events: [Event]) {
  claim every client: ClientId {
    if (old self).clients.has(client) {
      @clients.has(client) and @clients.place(client) == (old self).clients.place(client)
    }
  }

  car = @cars.at(id)
  gap = if events.any(event => event is :departed | :passed(_) | :wind_shifted) { "\n" } else { "" }
  for goat, client in car.listeners {
    news = story.tell(before, car.wagon, events, goat)
    if not news.is_empty() { @clients.tell(edit tx, client, "{gap}{paragraph(news)}") }
  }
}

pub fn Train.disconnect(edit self, edit tx: Tx, client: ClientId) {
  // This is a cleanup, which runs again if it's interrupted.
  if not @clients.has(client) { return }
  if @clients.place(client) is :aboard(seat) {
    edit car = @cars.at_to_edit(seat.car)
    before = copy car.wagon
    car.wagon.fall_asleep(seat.goat)
    car.listeners.swap_remove(seat.goat)
    @announce(edit tx, seat.car, before, [:fell_asleep(seat.goat)])
  }

  @clients.remove(client)
}
