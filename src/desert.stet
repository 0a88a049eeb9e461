// What the train passes between Zouerat and the sea.
import random { Rng }
import ./night { Minute }

// Kids wriggle out to look at a sight that's exciting.
pub data Sight { text: Text, is_exciting: Bool }

// Each night shows one of a landmark's views.
data Landmark { minute: Minute, views: List<Text>, is_exciting: Bool = false }

const landmarks: List<Landmark> = [
  Landmark {
    minute: 8,
    views: [
      "A bang runs down the train from coupling to coupling, and reaches you. The lights of "
        + "Zouerat begin to slide away.",
      "The black ridge of Kediet ej Jill draws back into the dusk. You are standing on some of it.",
    ],
  },
  Landmark {
    minute: 45,
    views: [
      "F'derik goes by: an old fort, one bulb, and a boy on a wall who is counting wagons.",
      "The last green goes out of the west, and the ore starts giving back the day's heat. It "
        + "hasn't much.",
    ],
  },
  Landmark {
    minute: 90,
    views: [
      "The stars are all out now, right down to the ground on every side.",
      "Ten wagons ahead, someone has lit a brazier. The smell of mint tea comes back to you, three "
        + "glasses, each sweeter than the last.",
    ],
  },
  Landmark {
    minute: 135,
    is_exciting: true,
    views: [
      "Camels! A whole string of them stands beside the line, chewing, and looking down on the "
        + "train even from there.",
      "Two enormous ears rise from behind a rail, with a very small fennec under them.",
    ],
  },
  Landmark {
    minute: 180,
    views: [
      "The herder says something in his sleep. It sounds like a list of your names.",
      "Far out on the plain there's a tent with a lamp in it. It takes a long time to pass.",
    ],
  },
  Landmark {
    minute: 225,
    views: [
      "Choum. The train all but stops. Torches bob alongside, a sack of dates goes up into the next "
        + "wagon, and the line bends west toward the sea.",
      "At Choum a woman runs beside the train with a tray of bread on her head, and sells all of "
        + "it without slowing down.",
    ],
  },
  Landmark {
    minute: 270,
    views: [
      "The moon comes up the colour of ore, and slowly washes itself white.",
      "A meteor draws one green line across half the sky. The herder misses it.",
    ],
  },
  Landmark {
    minute: 310,
    is_exciting: true,
    views: [
      "The stars go out on the right, in the shape of a hill. It's Ben Amera, one single stone, "
        + "and it would be wonderful to climb.",
      "Ben Amera rises out of the sand, bare and smooth as a knee. They say that the smaller rock "
        + "beyond is his wife, and that they aren't speaking.",
    ],
  },
  Landmark {
    minute: 355,
    views: [
      "Dunes now, on both sides. Sand has crept over the rails, and the wheels go quiet as they "
        + "cross it.",
      "A wagon lies on its side in the dunes, where it fell years ago. An acacia has moved in.",
    ],
  },
  Landmark {
    minute: 400,
    views: [
      "This is the coldest hour. Everyone's breath goes up together, and is left behind.",
      "There's nothing at all to see. It goes on for miles, and it's rather fine.",
    ],
  },
  Landmark {
    minute: 445,
    is_exciting: true,
    views: [
      "A light, a horn, and there's the empty train, waiting in a siding. Its two hundred "
        + "wagons boom like drums as you go by.",
      "At Inal a dog races the train, beats one wagon after another, and goes home satisfied.",
    ],
  },
  Landmark {
    minute: 490,
    views: [
      "A track gang sleeps in a row beside its shovels, each man's back against the next.",
      "On a long curve you can see the whole train at once, and its headlamp, very small, feeling "
        + "the way.",
    ],
  },
  Landmark {
    minute: 535,
    views: [
      "The water tower of Boulenouar passes. There's something new in the air, and it's salt.",
      "Fog comes in from a sea that you can't hear yet, and beads on every whisker.",
    ],
  },
  Landmark {
    minute: 575,
    views: [
      "The sky behind the train turns grey, and then apricot. The night is nearly over.",
      "A gull drops out of the paling sky and rides along on the herder's foot. Not long now.",
    ],
  },
]

pub fn sight_at(minute: Minute, edit rng: Rng) -> Sight? {
  landmark = try landmarks.first_where(each => each.minute == minute)
  Sight { text: landmark.views[rng.below(landmark.views.size)], is_exciting: landmark.is_exciting }
}

test "a night passes every landmark" (seed: Int) {
  var rng = random.new(seed), seen = 0
  for minute in 1..night.length {
    if sight_at(minute, edit rng) is not none { seen += 1 }
  }

  expect seen == landmarks.size
}
