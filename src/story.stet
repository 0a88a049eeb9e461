// Tells one goat what just happened in its wagon. Nothing here reads a coat.
import ./contact { Part, cover }
import ./floor { Side }
import ./herd { GoatId, Herd }
import ./prose { join_and }
import ./wagon { Action, Event, Refusal, Wagon }
import ./weather { Warmth }

// Names goats as `listener` would hear them.
pub data Voice { herd: read Herd, listener: GoatId }

pub fn Voice.name(self, id: GoatId) -> Text {
  if id == @listener { "you" } else { @herd.goats[id].name }
}

pub fn Voice.names(self, ids: [GoatId]) -> Text { join_and(ids.map(id => @name(id))) }

pub fn Voice.whose(self, id: GoatId) -> Text {
  if id == @listener { "your" } else { "{@herd.goats[id].name}'s" }
}

// Begins a sentence, as in "You shuffle" or "Bo shuffles".
fn Voice.does(self, id: GoatId, verb: Str) -> Text {
  if id == @listener { "You {verb}" } else { "{@herd.goats[id].name} {verb}s" }
}

table heading(side: Side) -> Str {
  :front => "forward"
  :back  => "back"
  :left  => "to the left"
  :right => "to the right"
}

pub table wind_source(wind: Side) -> Str {
  :front => "from ahead"
  :back  => "from behind"
  :left  => "from the left"
  :right => "from the right"
}

table bleat_sound(warmth: Warmth) -> Str {
  :shivering => "thinly, through chattering teeth"
  :chilly    => "hopefully"
  :warm      => "softly"
  :snug      => "once, low and content"
}

// Returns the events, and then what they changed for the listener. It's empty if there's no news.
pub fn tell(before: Wagon, after: Wagon, events: [Event], listener: GoatId) -> Text {
  voice = Voice { herd: after.herd, listener }
  var sentences = events.map(event => event_text(after, event, voice))
  for kid in after.herd.kids().filter(id => id >= before.herd.goats.size) {
    sentences.push("A stray kid called {voice.name(kid)} comes tumbling in from the dark.")
  }

  if listener < before.herd.goats.size { sentences.append(changes(before, after, events, voice)) }
  sentences.join(" ")
}

fn event_text(wagon: Wagon, event: Event, voice: Voice) -> Text {
  match event {
    :boarded(id) => "{voice.does(id, "scramble")} up onto the ore."
    :fell_asleep(id) => "{voice.does(id, "fall")} asleep on the spot, as warm to lean on as ever."
    :woke(id) => "{voice.does(id, "wake")} up, blinking dust."
    :acted(id, action) => action_text(wagon, id, action, voice)
    :departed => "The wagon jolts, and your night begins."
    :passed(sight) => sight.text
    :wriggled_out(kid) => "{voice.name(kid)} wriggles out to look, and will need tucking in again."
    // Nobody else is awake to hear this.
    :cant_get_through(kid, id) => {
      "{voice.name(kid)} can't get through to {voice.name(id)}. "
        + "Type tuck, and you'll find room together."
    }
    :wind_shifted => "The wind swings round, and comes {wind_source(wagon.wind)}."
  }
}

fn action_text(wagon: Wagon, id: GoatId, action: Action, voice: Voice) -> Text {
  match action {
    :shuffle(side) => "{voice.does(id, "shuffle")} {heading(side)}."
    :lean(friend) => lean_text(id, friend, voice)
    :tuck(kid) => "{voice.does(id, "tuck")} {voice.name(kid)} in, until only two ears show."
    :swap(friend) if was_only_offer(wagon.herd, id, friend) => offer_text(id, friend, voice)
    :swap(friend) => swap_text(id, friend, voice)
    :stand => "{voice.does(id, "stand")} up straight."
    :take_wind | :take_wind_for(_) => {
      is_wasted = weather.sheltered_by(wagon.herd, id, wagon.wind).is_empty()
      "{voice.does(id, "take")} a turn on the windward side"
        + if is_wasted { ", with nobody behind yet." } else { "." }
    }
    :shelter => "{voice.does(id, "duck")} out of the wind."
    :bleat => "{voice.does(id, "bleat")} {bleat_sound(weather.warmth(wagon.herd, id, wagon.wind))}."
  }
}

fn lean_text(id: GoatId, friend: GoatId, voice: Voice) -> Text {
  chin = cover(voice.herd, id, :chin) else panic("a goat that leans has its chin on something")
  rest = "{voice.does(id, "rest")} {if id == voice.listener { "your" } else { "a" }} chin on "
    + "{voice.whose(friend)} {chin.against.label}"
  is_returned = voice.herd.goats[friend].leaning_on == id
  two = if voice.listener == id or voice.listener == friend { "you" } else { "them" }
  if is_returned { "{rest}, and the two of {two} press close." } else { "{rest}." }
}

// `swap` either makes an offer or swaps at once. A swap uses up both goats' offers, as `Wagon.act`
// claims, so if one still stands afterward, it has just been made.
fn was_only_offer(after: Herd, id: GoatId, friend: GoatId) -> Bool {
  after.goats[id].offer_to == friend
}

// It's empty for everyone but those two.
fn offer_text(id: GoatId, friend: GoatId, voice: Voice) -> Text {
  if voice.listener == id { return "You offer to swap places with {voice.name(friend)}." }
  if voice.listener != friend { return "" }
  "{voice.name(id)} offers to swap places with you. Type swap {voice.name(id)} to agree."
}

// Onlookers hear first of the goat whose idea it was. Between players that's `friend`, whose offer
// `id` has just agreed to. A kid makes no offers, so with one it's `id`.
fn swap_text(id: GoatId, friend: GoatId, voice: Voice) -> Text {
  (asker, asked) = if voice.herd.goats[friend].role == :kid { (id, friend) } else { (friend, id) }
  if voice.listener == asker { return "You swap places with {voice.name(asked)}." }
  if voice.listener == asked { return "You swap places with {voice.name(asker)}." }
  "{voice.names([asker, asked])} swap places."
}

fn friends_touching(herd: Herd, id: GoatId) -> List<GoatId> {
  herd.ids().filter(other => Part.all.any(part => cover(herd, id, part)?.friend == other))
}

fn shivering(wagon: Wagon) -> List<GoatId> {
  wagon.herd.ids().filter(id => weather.warmth(wagon.herd, id, wagon.wind) == :shivering)
}

fn without(ids: [GoatId], left_out: [GoatId]) -> List<GoatId> {
  ids.filter(id => not left_out.has(id))
}

fn changes(before: Wagon, after: Wagon, events: [Event], voice: Voice) -> List<Text> {
  me = voice.listener
  var sentences = List<Text>()

  parted = without(friends_touching(before.herd, me), friends_touching(after.herd, me))
    .filter(id => not events.has(:wriggled_out(id)))
  if not parted.is_empty() { sentences.push("You come apart from {voice.names(parted)}.") }

  shelter = shelter_text(after.herd, after.wind, voice)
  if shelter != shelter_text(before.herd, before.wind, voice) { sentences.push(shelter) }

  warmth = weather.warmth(after.herd, me, after.wind)
  if warmth != weather.warmth(before.herd, me, before.wind) {
    sentences.push("You are {warmth.name}.")
  }

  chilled = without(shivering(after), shivering(before) + [me])
  if not chilled.is_empty() {
    sentences.push(
      "{voice.names(chilled)} {if chilled.size == 1 { "is" } else { "are" }} shivering."
    )
  }

  sentences
}

pub fn shelter_text(herd: Herd, wind: Side, voice: Voice) -> Text {
  if weather.windbreak(herd, voice.listener, wind) is some(friend) {
    return "{voice.name(friend)} is keeping the wind off you."
  }

  behind = weather.sheltered_by(herd, voice.listener, wind)
  if behind.is_empty() { return "You are out in the wind." }
  "You are keeping the wind off {voice.names(behind)}."
}

pub fn refusal_text(refusal: Refusal, voice: Voice) -> Text {
  match refusal {
    :no_such_goat => "There's no such goat in this wagon."
    :herder_asleep => "The herder is a long shape under a blanket, snoring. You let him sleep."
    :wall => "Your nose meets the cold steel side of the wagon."
    :in_the_way(id) => "{voice.name(id)} is there. You could lean instead."
    :yourself => "You turn in a small circle. It takes two."
    :already_leaning(id) => "You are already leaning on {voice.name(id)}."
    :no_room_beside(id) => "There's no room beside {voice.name(id)}."
    :not_next_to(id) => "You aren't next to {voice.name(id)}."
    :asleep(id) => "{voice.name(id)} is asleep, and can't swap places now."
    :not_a_kid(id) => "{voice.name(id)} is much too big to tuck in. You could lean instead."
    :already_tucked(kid, keeper) => {
      "{voice.name(kid)} is already tucked in with {voice.name(keeper)}."
    }
    :already_standing => "You aren't leaning on anyone."
    :no_room_to_windward => "There's no room left on the windward side."
    :already_to_windward => "You are already taking the wind."
    :no_shelter => "There's no room behind anyone."
    :already_sheltered => "You are already out of the wind."
  }
}
