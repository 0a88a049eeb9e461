// Plays whole nights on the train at random, by typed lines, and checks what each player is sent.
import ./diary { Diary }
import ./floor { Side, Spot }
import ./helpers { cast, tag_in, unwrapped }
import ./herd { Goat }

// The train's state with no server around it, which boarding.tests drives too.
type Rig { train: Train, tx: Tx = Tx.for_test() }

fn Rig.new(seed: u64) -> Rig { Rig { train: Train { rng: random.new(seed) } } }

fn Rig.connect(edit self, source: Int) -> ClientId { @train.connect(edit @tx, u64(source)) }

fn Rig.disconnect(edit self, client: ClientId) { @train.disconnect(edit @tx, client) }

fn Rig.pass_minute(edit self) { @train.pass_minute(edit @tx) }

fn Rig.type_line(edit self, client: ClientId, line: Str) { @train.hear(edit @tx, client, line) }

fn Rig.connect_and_type(edit self, source: Int, line: Str) -> ClientId {
  client = @connect(source)
  @type_line(client, line)
  client
}

// Returns all that a client has yet to read.
fn Rig.receive_wrapped(edit self, client: ClientId) -> Text {
  @train.clients.take_output(client).text
}

fn Rig.receive(edit self, client: ClientId) -> Text { unwrapped(@receive_wrapped(client)) }

// Returns the reply to a line, and none of the news before it.
fn Rig.reply_to(edit self, client: ClientId, line: Str) -> Text {
  _ = @receive_wrapped(client)
  @type_line(client, line)
  @receive(client)
}

// They board in the cast's order, so the last three ride in a second wagon.
type Crowd = Int where 1 <= it <= 11
type Pick = Int where 0 <= it < 11
type Pause = Int where 1 <= it <= 200

type Verb =
  | look
  | lean
  | tuck
  | swap
  | stand
  | left
  | back
  | windward
  | shelter
  | bleat
  | help
  | again

type Step =
  | board
  | drop(Pick)
  | wake(Pick)
  | say(Pick, Verb)
  | say_name(Pick, Verb, Pick)
  | impersonate(Pick)
  | wait(Pause)

// `client` is none while the player is disconnected.
data Player { name: Text, car: Int, tag: Text, client: ClientId? }

// There's a diary for each wagon, and `goats` has its goats as they were last seen.
type Ride {
  rig: Rig,
  players: List<Player> = [],
  diaries: List<Diary> = [Diary {}, Diary {}],
  goats: List<List<Goat>> = [[], []],
  minute: Int = 0,
}

// Returns what a player has been sent, which mustn't describe their own coat or have another's tag.
fn Ride.receive_in_the_dark(edit self, client: ClientId, name: Str) -> Text {
  text = @rig.receive(client)
  for giveaway in ["Your coat", "{name}'s coat", "- {name} is", "- you is"] {
    expect not text.contains(giveaway)
  }

  expect @players.all(other => other.name == name or not text.contains(other.tag))
  text
}

fn Ride.board(edit self) {
  name = cast.get(@players.size) else return
  client = @rig.connect_and_type(0, name)
  tag = tag_in(@receive_in_the_dark(client, name))
  @players.push(Player { name, car: @players.size / 8, tag, client })
}

fn Ride.drop(edit self, number: Int) {
  if @players[number].client.take() is some(client) { @rig.disconnect(client) }
}

// As on the server, a connection that this replaces ends only afterward.
fn Ride.wake(edit self, number: Int) {
  client = @rig.connect_and_type(0, "wake {@players[number].tag}")
  @drop(number)
  @players[number].client = client
}

// A stranger tries a player's name, and then a guess at their tag.
fn Ride.impersonate(edit self, number: Int) {
  client = @rig.connect_and_type(0, @players[number].name)
  for line in ["help", "look", "wake {@players[number].tag[..11]}"] { @rig.type_line(client, line) }

  expect @receive_in_the_dark(client, "Stranger").ends_with("no goat with that tag.")
  @rig.disconnect(client)
}

fn Ride.say(edit self, number: Int, line: Str) {
  if @players[number].client is some(client) { @rig.type_line(client, line) }
}

fn Ride.pass_minute(edit self) {
  for number in 0..@rig.train.cars.size() {
    @goats[number] = @rig.train.cars.at(CarId { run: :public, number }).wagon.herd.goats
    @diaries[number].note_minute(@goats[number], @rig.train.runs.at(:public).journey.wind)
  }

  @rig.pass_minute()
  @minute += 1
}

fn Ride.take_step(edit self, step: Step) {
  count = @players.size
  match step {
    :board => @board()
    :drop(who) => @drop(who % count)
    :wake(who) => @wake(who % count)
    :say(who, verb) => @say(who % count, verb.name)
    :say_name(who, verb, whom) => @say(who % count, "{verb.name} {cast[whom % count]}")
    :impersonate(whom) => @impersonate(whom % count)
    :wait(minutes) => for _ in 0..min(minutes, 599 - @minute) { @pass_minute() }
  }

  for player in copy @players {
    goats = @rig.train.cars.at(CarId { run: :public, number: player.car }).wagon.herd.goats
    is_asleep = goats[id_of(player, goats)].role == :asleep
    expect is_asleep == (player.client is none)
    if player.client is some(client) { _ = @receive_in_the_dark(client, player.name) }
  }
}

fn ride_after(seed: u64, crowd: Crowd, steps: [Step]) -> Ride {
  var ride = Ride { rig: Rig(seed) }
  for _ in 0..crowd { ride.take_step(:board) }
  for step in steps { ride.take_step(step) }
  ride
}

fn id_of(player: Player, goats: [Goat]) -> GoatId {
  goats.find_where(goat => goat.name == player.name) else panic("{player.name} isn't aboard")
}

test "each player is told their own night at dawn, and not before, however they come and go" (
  seed: u64,
  crowd: Crowd,
  steps: List<Step>,
) {
  set_time_limit(120s)
  var ride = ride_after(seed, crowd, steps)
  while ride.minute < 599 { ride.take_step(:wait(200)) }
  ride.pass_minute()

  for player in copy ride.players {
    client = player.client else ride.rig.connect_and_type(0, "wake {player.tag}")
    report = ride.rig.receive_wrapped(client)
    expect ride.players.all(other => not report.contains(other.tag))
    goats = ride.goats[player.car]
    ride.diaries[player.car].check_report(report, goats, id_of(player, goats))
  }
}

fn Ride.first_wagon(self) -> Wagon { @rig.train.cars.at(CarId { run: :public, number: 0 }).wagon }

// Returns `from`, and then each spot on the way to the wall.
fn walk(from: Spot, side: Side) -> List<Spot> {
  next = from.next(side) else return [from]
  [from] + walk(next, side)
}

type AnyGoat = Int where 0 <= it < 16

test "whoever takes the wind for a goat stands just ahead of its line, or is told why not" (
  seed: u64,
  crowd: Crowd,
  steps: List<Step>,
  turns: List<(Pick, AnyGoat)>,
) {
  set_time_limit(120s)
  var ride = ride_after(seed, crowd, steps)
  for (who, whom) in turns {
    player = copy ride.players[who % min(ride.players.size, 8)]
    client = player.client else continue
    before = ride.first_wagon()
    goats = before.herd.goats
    (me, friend) = (id_of(player, goats), goats[whom % goats.size])
    reply = ride.rig.reply_to(client, "take the wind for {friend.name}")

    var places = goats.map(goat => goat.spot)
    foremost =
      walk(friend.spot, before.wind).last_where(spot => places.has(spot)) else panic("lost")
    if friend.name == player.name {
      expect reply == "You turn in a small circle. It takes two."
    } else if foremost == goats[me].spot {
      expect reply == "You are already taking the wind."
    } else if foremost.next(before.wind) is some(ahead) {
      expect reply.starts_with("You take a turn on the windward side. ")
      expect (reply.cut_text("You are keeping the wind off").1 else "").contains(" {friend.name}")
      places[me] = ahead
    } else {
      expect reply == "There's no room left on the windward side."
    }

    expect ride.first_wagon().herd.goats.map(goat => goat.spot) == places
  }
}

test "tuck in a shivering kid takes the nearest that look calls shivering, or else is plain tuck" (
  seed: u64,
  crowd: Crowd,
  steps: List<Step>,
) {
  set_time_limit(120s)
  var ride = ride_after(seed, crowd, steps)
  for player in ride.players.filter(each => each.car == 0) {
    client = player.client else continue
    before = ride.first_wagon()
    goats = before.herd.goats
    me = id_of(player, goats)
    seen = ride.rig.reply_to(client, "look")
    shivering =
      before.herd.ids().filter(id => seen.contains("{goats[id].name}, a kid, is shivering"))
    distances = shivering.map(id => goats[id].spot.steps_to(goats[me].spot))
    var choices = shivering.filter(id => goats[id].spot.steps_to(goats[me].spot) == distances.min())
    if choices.is_empty() { choices.push(before.nearest_kid(me)) }

    reply = ride.rig.reply_to(client, "tuck in a shivering kid")
    expect choices.any(kid => {
      var expected = copy before
      expected.act(me, :tuck(kid)) catch _ {}
      reply.contains(goats[kid].name) and ride.first_wagon().herd.goats == expected.herd.goats
    })
  }
}
