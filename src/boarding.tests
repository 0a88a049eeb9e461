// Players board, wait, depart and ride again at random, by typed lines. What each is told is
// compared with a plain list of wagons, which is written from the rules.
import ./helpers { cast, numbered_name, tag_in }
import ./night

const guest_count = 10

type Who = Int where 0 <= it < guest_count
type Wish = plain | friends | join(Who)

table Delay   | minutes: Int {
  moment      | 1
  nearly_half | 299
  half        | 300
}

type Turn = ask(Who, Wish) | all_ask(Wish) | depart(Who) | drop(Who) | come_back(Who) | wait(Delay)

type Turns = List<Turn> where it.size <= 30

// `follows` is the wagon whose players started this one by plain `again`.
data PlainWagon { is_public: Bool, wait_left: Int = 0, minute: Int = 0, follows: Int? = none }

// `wagon` is the last that they boarded. `has_morning` is set if they can type `again`.
data Guest {
  client: ClientId? = none,
  tag: Text = "",
  wagon: Int? = none,
  has_morning: Bool = false,
}

type Game {
  rig: Rig,
  wagons: List<PlainWagon> = [],
  guests: List<Guest> = List.filled(guest_count, Guest {}),
  last_public_train: List<Int> = [],
}

fn Game.unarrived(self) -> List<Int> {
  List.filled_by(@wagons.size, n => n).filter(n => @wagons[n].minute < 600)
}

fn Game.wagon_of(self, who: Int) -> Int? {
  n = try @guests[who].wagon
  if @wagons[n].minute < 600 { n } else { none }
}

fn Game.is_full(self, wagon: Int) -> Bool { @guests.count(guest => guest.wagon == wagon) == 8 }

fn Game.add_wagon(edit self, wagon: PlainWagon) -> Int {
  @wagons.push(wagon)
  @wagons.size - 1
}

data Refused { reason: Text }

fn Game.wagon_for(edit self, who: Int, wish: Wish) -> Int {
  for_friends = PlainWagon { is_public: false, wait_left: 300 }
  if wish is :friends { return @add_wagon(for_friends) }
  if wish is :join(friend) {
    n = @wagon_of(friend) else fail Refused { reason: "No player of that name is aboard." }
    if @is_full(n) { fail Refused { reason: "{cast[friend]}'s wagon is full." } }
    return n
  }

  if @guests[who].has_morning and @guests[who].wagon is some(last) and not @wagons[last].is_public {
    n = @unarrived().first_where(each => @wagons[each].follows == last)
      else return @add_wagon(PlainWagon { ..for_friends, follows: last })
    if @is_full(n) { fail Refused { reason: "Your friends' wagon is full." } }
    return n
  }

  public = @unarrived().filter(n => @wagons[n].is_public)
  if public.first_where(n => not @is_full(n)) is some(n) { return n }
  @add_wagon(PlainWagon {
    is_public: true,
    minute: public.first().map(n => @wagons[n].minute) else 0,
  })
}

// Returns all that a player has been sent since they last typed. A blank line gets no answer.
fn Game.send(edit self, who: Int, line: Str) -> Text {
  client = @guests[who].client else @rig.connect(who % 3)
  @guests[who].client = client
  @rig.type_line(client, line)
  @rig.receive(client)
}

// A refusal leaves a player where they were, and says what to type there.
fn prompt(has_morning: Bool) -> Text {
  if not has_morning { return "What does the herder call you?" }
  "To join a friend, type again with NAME. To start a wagon, again with friends. "
    + "Type again to ride another night, or quit."
}

fn Game.ask(edit self, who: Int, wish: Wish) {
  if @wagon_of(who) is not none { return }
  first_word = if @guests[who].has_morning { "again" } else { cast[who] }
  reply = @send(who, match wish {
    :plain => "{first_word}"
    :friends => "{first_word} with friends"
    :join(friend) => "{first_word} with {cast[friend]}"
  })

  wagon = @wagon_for(who, wish) catch refused {
    expect reply.ends_with("{refused.reason} {prompt(@guests[who].has_morning)}")
    if @guests[who].has_morning { expect @send(who, "look").contains("Your coat is") }
    return
  }

  @guests[who] = Guest { client: @guests[who].client, tag: tag_in(reply), wagon }
}

fn Game.depart(edit self, who: Int) {
  n = @wagon_of(who) else return
  client = @guests[who].client else return
  @rig.type_line(client, "depart")
  @wagons[n].wait_left = 0
}

fn Game.drop(edit self, who: Int) {
  if @guests[who].client.take() is some(client) { @rig.disconnect(client) }
  @guests[who].has_morning = false
}

fn Game.come_back(edit self, who: Int) {
  n = @guests[who].wagon else return
  @drop(who)
  reply = @send(who, "wake {@guests[who].tag}")
  if @wagons[n].minute < 600 {
    expect reply.contains("You wake up") and not reply.contains("Your coat")
  } else if @wagons[n].is_public and not @last_public_train.has(n) {
    expect reply.ends_with("no goat with that tag.")
    @drop(who)
  } else {
    expect reply.contains("Your coat is")
    @guests[who].has_morning = true
  }
}

fn Game.pass_minute(edit self) {
  @rig.pass_minute()
  out = @unarrived()
  for n in out {
    edit wagon = @wagons[n]
    if wagon.wait_left > 0 { wagon.wait_left -= 1 } else { wagon.minute += 1 }
  }

  public_arrivals = out.filter(n => @wagons[n].is_public and @wagons[n].minute == 600)
  if not public_arrivals.is_empty() { @last_public_train = public_arrivals }
}

// Checks a player's news since the wagons were `before`, and then their look.
fn Game.check(edit self, who: Int, before: [PlainWagon]) {
  if @guests[who].client is none { return }
  news = @send(who, "")
  n = @guests[who].wagon else return
  now = @wagons[n]
  was = before.get(n) else now
  has_arrived = was.minute < 600 and now.minute == 600
  expect news.contains("Your coat") == has_arrived
  expect news.contains("The wagon jolts") == (was.wait_left > 0 and now.wait_left == 0)
  if has_arrived { @guests[who].has_morning = true }
  if now.minute == 600 { return }

  seen = @send(who, "look")
  time: Text = if now.wait_left > 0 {
    "The wagon is waiting"
  } else {
    "It's {night.clock_time(now.minute)}"
  }

  expect seen.starts_with(time)
  if now.minute == 0 {
    expect seen.count("Coat: still white all over.") == seen.count("Coat:")
  }

  for other, name in cast[..guest_count] {
    expect seen.contains("- {name} is ") == (other != who and @guests[other].wagon == n)
  }
}

fn Game.play(edit self, turn: Turn) {
  before = copy @wagons
  match turn {
    :ask(who, wish) => @ask(who, wish)
    :all_ask(wish) => for who in 0..guest_count { @ask(who, wish) }
    :depart(who) => @depart(who)
    :drop(who) => @drop(who)
    :come_back(who) => @come_back(who)
    :wait(delay) => for _ in 0..delay.minutes { @pass_minute() }
  }

  for who in 0..guest_count { @check(who, before) }
}

test "everyone rides with whom they asked for, through their own night and no other" (
  seed: u64,
  turns: Turns,
) {
  set_time_limit(120s)
  var game = Game { rig: Rig(seed) }

  // The second time, the same turns are taken by players who have a night behind them.
  for _ in 0..2 {
    for turn in turns { game.play(turn) }
    for _ in 0..3 { game.play(:wait(:half)) }
  }

  // Nothing is held for a goat that has arrived.
  train = game.rig.train
  expect train.runs.is_empty() and train.timetable.is_empty() and train.cars.is_empty()
  expect train.passengers.is_empty() and train.goats_by_source.is_empty()
  expect train.names.is_empty() and train.tags.is_empty()
}

// Boards from a new connection, and returns what it was told.
fn Rig.board_from(edit self, source: Int, line: Str) -> Text {
  @receive(@connect_and_type(source, line))
}

test "the limits count players in any number of wagons, and are checked last" {
  var rig = Rig(1)
  for n in 0..1600 {
    line = "{numbered_name(n)} {if n < 8 { "" } else { "with friends" }}"
    expect rig.board_from(n / 200, line).contains("You scramble up")
  }

  (in_full_wagon, alone) = (numbered_name(0), numbered_name(8))
  for (source, limit) in [(0, "No more goats can board from"), (8, "Every wagon is full")] {
    expect rig.board_from(source, "{alone} with Zed").contains("already a goat of that name")
    expect rig.board_from(source, "Bo with Zed").contains("No player of that name")
    expect rig.board_from(source, "Bo with {in_full_wagon}").contains("'s wagon is full.")
    for line in ["Bo", "Bo with friends", "Bo with {alone}"] {
      expect rig.board_from(source, line).contains(limit)
    }
  }
}

test "a dawn gives an address back the places of just the goats that arrived" {
  var rig = Rig(1)
  _ = rig.board_from(0, "Ada")
  for _ in 0..599 { rig.pass_minute() }
  for n in 0..199 { _ = rig.board_from(0, "{numbered_name(n)} with friends") }
  expect rig.board_from(0, "Bo").contains("No more goats can board from")
  rig.pass_minute()
  expect rig.board_from(0, "Bo").contains("You scramble up")
  expect rig.board_from(0, "Cy").contains("No more goats can board from")
}

test "again can be tried again after it has met either limit" {
  (address_count, limit) = each((1, "No more goats can board from"), (8, "Every wagon is full"))
  var rig = Rig(1)
  ada = rig.connect_and_type(0, "Ada")
  expect rig.receive(ada).contains("You scramble up")
  for _ in 0..600 { rig.pass_minute() }
  dawn = rig.receive(ada)

  first_address = if address_count == 1 { 0 } else { 1 }
  for n in 0..200 * address_count {
    _ = rig.board_from(first_address + n / 200, numbered_name(n))
  }

  for line in ["again", "again with friends", "again"] {
    reply = rig.reply_to(ada, line)
    expect reply.starts_with(limit) and reply.ends_with(prompt(true))
    expect dawn.ends_with(rig.reply_to(ada, "look"))
  }
}
