// What a player's words for a goat mean, and which goat of their wagon that is.
import ./herd { GoatId }
import ./names
import ./wagon { Refusal, Wagon }

pub type Whom = me | neighbour | kid | shivering_kid | herder | called(key: Text)

pub fn of_word(word: Str) -> Whom {
  key = names.key(word)
  match key {
    "me" | "myself" => :me
    "kid" => :kid
    "herder" => :herder
    else => :called(key)
  }
}

// Reads what follows `lean` or `swap`, which can leave it open which neighbour is meant.
pub fn of_neighbour(phrase: [Str]) -> Whom? {
  match phrase {
    [] | ["neighbour" | "neighbor"] | ["my", "neighbour" | "neighbor"] => :neighbour
    [word] => of_word(word)
    else => none
  }
}

// Reads what follows `tuck`.
pub fn of_kid(phrase: [Str]) -> Whom? {
  match phrase {
    [] => :kid
    ["shivering", "kid"] => :shivering_kid
    [word] => of_word(word)
    else => none
  }
}

// Reads a word such as "Bo's".
pub fn of_owner(word: Str) -> Whom? {
  of_word(try (word.strip_suffix("'s") else word.strip_suffix("’s")))
}

// Whether the word stands for someone without being their name, so that no goat can be called it.
pub fn is_stand_in(word: Str) -> Bool { of_neighbour([word]) is not some(:called(_)) }

// Returns the goat that `me` means.
pub fn Whom.find(self, wagon: Wagon, me: GoatId) -> GoatId fails Refusal {
  match self {
    :me => me
    :neighbour => wagon.nearest_friend(me)
    :kid => wagon.nearest_kid(me)
    :shivering_kid => wagon.nearest_shivering_kid(me) else wagon.nearest_kid(me)
    :herder => fail :herder_asleep
    :called(key) => wagon.goat_called(key) else fail :no_such_goat
  }
}

// A swap never picks a neighbour, so this is none unless the player has said which. "Swap places"
// only says so if a goat here is called Places.
pub fn Whom.find_to_swap(self, wagon: Wagon, me: GoatId) -> GoatId? fails Refusal {
  match self {
    :neighbour => none
    :called("places") => wagon.goat_called("places")
    else => @find(wagon, me)
  }
}
