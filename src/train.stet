// The state that all connections share: the wagons, and who is playing which goat. A change runs on
// a draft, so if it panics, the state stays as it was and the other connections carry on.
part replies

import codec
import random { Rng }
import shared_state { SharedState, Table, Tx, Visitor }
import unicode
import ./dawn
import ./desert
import ./dust { Dust }
import ./herd { GoatId }
import ./journey { Journey }
import ./pace { Pace }
import ./prose { paragraph }
import ./riders { Morning, RiderId, Riders, Seat }
import ./story { Voice }
import ./view
import ./wagon { Action, Event, Wagon }
import ./words { Command }

const max_cars = 200

// A sleeper keeps its place, so without this one client could fill the train by reconnecting.
const max_goats_per_address = 200

// A tag is short enough to type. It's only good for a night, and each guess costs a connection.
const tag_bytes = 6

pub shared port Shared = SharedState<Train>

// A wagon, and the riders who are connected to its goats. A player with no listener is asleep.
data Car { wagon: Wagon, listeners: Map<GoatId, RiderId> = Map() }

pub type Train {
  pub riders: Riders = Riders(),
  cars: Table<Int, Car> = Table(),     // Numbered from 0.
  names: Table<Text, Seat> = Table(),  // By `unicode.name_key`.
  goats_by_source: Table<u64, Int> = Table(),
  tags: Table<Text, Seat> = Table(),
  paces: Table<Seat, Pace> = Table(),
  mornings: Table<Text, Morning> = Table(),  // How last night ended, by tag.
  journey: Journey,
  rng: Rng,
}

fn Train.visit_tables(edit self, edit visitor: Visitor) {
  @riders.visit(edit visitor)
  @cars.visit(edit visitor)
  @names.visit(edit visitor)
  @goats_by_source.visit(edit visitor)
  @tags.visit(edit visitor)
  @paces.visit(edit visitor)
  @mornings.visit(edit visitor)
}

pub fn new(seed: u64) -> SharedState<Train> {
  var rng = random.new(seed)
  journey = Journey(edit rng)
  shared_state.new(Train { journey, rng }, Train.visit_tables)
}

type CantBoard = name_taken | train_full | too_many_from_address

// Fills one wagon before it starts the next, so that players meet.
fn Train.car_with_room(edit self) -> Int fails CantBoard {
  count = @cars.size()
  if count > 0 and @cars.at(count - 1).wagon.has_room() { return count - 1 }
  if count == max_cars { fail :train_full }
  @cars.put(count, Car { wagon: Wagon(@journey.minute, @journey.wind) })
  count
}

fn Train.board(edit self, edit tx: Tx, rider: RiderId, name: Str) -> Seat fails CantBoard {
  key = unicode.name_key(name)
  if @names.has(key) { fail :name_taken }
  source = @riders.source(rider)
  boarded = @goats_by_source.get(source) else 0
  if boarded == max_goats_per_address { fail :too_many_from_address }
  number = @car_with_room()
  @goats_by_source.put(source, boarded + 1)

  edit car = @cars.at_to_edit(number)
  before = copy car.wagon

  // allow(slow-guard): it counts one wagon's goats, of which there are at most 16.
  seat = Seat { car: number, goat: car.wagon.board(name) }
  car.listeners[seat.goat] = rider
  @names.put(key, seat)
  @paces.put(seat, Pace())
  @riders.set_place(rider, :aboard(seat))
  @announce(edit tx, number, before, [:boarded(seat.goat)])
  seat
}

// Returns a secret with which a player can come back to their goat.
fn Train.issue_tag(edit self, seat: Seat) -> Text {
  loop {
    tag = codec.hex(Random.bytes(tag_bytes))
    if @tags.has(tag) or @mornings.has(tag) { continue }
    @tags.put(tag, seat)
    return tag
  }
}

// Connects a rider to a goat. Its old connection may not have been seen to drop, so that's ended.
fn Train.wake(edit self, edit tx: Tx, rider: RiderId, seat: Seat) {
  edit car = @cars.at_to_edit(seat.car)
  if car.listeners.get(seat.goat) is some(earlier) {
    @riders.set_place(earlier, :left)
    @riders.dismiss(edit tx, earlier, "Your goat has been woken from another connection.")
  }

  before = copy car.wagon
  car.wagon.wake(seat.goat)
  car.listeners[seat.goat] = rider
  @riders.set_place(rider, :aboard(seat))
  @announce(edit tx, seat.car, before, [:woke(seat.goat)])
}

fn Train.act(edit self, edit tx: Tx, seat: Seat, action: Action) fails wagon.Refusal {
  before = copy @cars.at(seat.car).wagon
  @cars.at_to_edit(seat.car).wagon.act(seat.goat, action)
  @announce(edit tx, seat.car, before, [:acted(seat.goat, action)])
}

// An empty train waits, so a night begins when its first goat boards.
pub fn Train.pass_minute(edit self, edit tx: Tx) {
  if @cars.is_empty() { return }
  @journey.pass_minute(edit @rng)
  sight = desert.sight_at(@journey.minute, edit @rng)
  for number in 0..@cars.size() {
    before = copy @cars.at(number).wagon
    events = @cars.at_to_edit(number).wagon.pass_minute(@journey.wind, sight)
    if not events.is_empty() { @announce(edit tx, number, before, events) }
  }

  if @journey.is_over() { @arrive(edit tx) }
}

// Tells each goat about its coat, and leaves an empty train for the next night.
fn Train.arrive(edit self, edit tx: Tx) {
  proved require @journey.is_over()

  @mornings.retain((_, _) => false)
  for tag in @tags.keys() {
    seat = @tags.at(tag)
    car = @cars.at(seat.car)
    name = car.wagon.herd.goats[seat.goat].name
    morning = Morning { name, report: dawn.report(car.wagon, seat.goat) }
    if car.listeners.get(seat.goat) is some(rider) {
      @riders.set_place(rider, :arrived(morning))
      @riders.tell(edit tx, rider, morning_text(morning))
    }

    @mornings.put(tag, morning)
  }

  @cars.retain((_, _) => false)
  @names.retain((_, _) => false)
  @goats_by_source.retain((_, _) => false)
  @tags.retain((_, _) => false)
  @paces.retain((_, _) => false)
  @journey = Journey(edit @rng)
}

// Tells everyone in a car what has happened since its wagon was `before`.
fn Train.announce(edit self, edit tx: Tx, number: Int, before: Wagon, events: [Event]) {
  car = @cars.at(number)
  gap = if events.any(event => event is :passed(_) | :wind_shifted) { "\n" } else { "" }
  for goat, rider in car.listeners {
    news = story.tell(before, car.wagon, events, goat)
    if not news.is_empty() { @riders.tell(edit tx, rider, "{gap}{paragraph(news)}") }
  }
}

pub fn Train.disconnect(edit self, edit tx: Tx, rider: RiderId) {
  if not @riders.has(rider) { return }  // This is a cleanup, which runs again if it's interrupted.
  if @riders.place(rider) is :aboard(seat) {
    edit car = @cars.at_to_edit(seat.car)
    before = copy car.wagon
    car.wagon.fall_asleep(seat.goat)
    car.listeners.swap_remove(seat.goat)
    @announce(edit tx, seat.car, before, [:fell_asleep(seat.goat)])
  }

  @riders.remove(rider)
}
