# Where You Leaned

This is a quiet game for one player or a few friends, played by typing short lines to a server.
Nobody wins, and nobody is harmed. The point is to keep each other warm, and to see in the morning
who did.

You are a goat, riding an open wagon of iron ore across Mauritania by night. Lean on a neighbour,
tuck in a shivering kid, take a turn in the wind. Dust settles on every part of you that nobody is
covering, and you can see every coat but your own. At dawn, in Nouadhibou, you're shown yours, with
a clean patch wherever a friend rested.

## Running it

You need the Stet compiler. Build the server and start it:

    stet build
    tmp/main --listen 127.0.0.1:7000 --night 3m

Players connect with any line-by-line client, such as `nc 127.0.0.1 7000`. Without `--night`, a
night lasts ten minutes. The server runs until you stop it, and saves nothing to disk.

## A night

Start the server as above, and connect from two terminals, one for Ada and one for Bo. This is what
Ada sees. Each player types what follows their name and `>`, and `…` stands for lines left out.

    What does the herder call you?
    Ada> Ada with friends
    You scramble up onto the ore. A stray kid called Fig comes tumbling in from
    the dark.

    The wagon is waiting at Zouerat, and the wind comes from behind.
    …
    Your ear tag reads 3f9a61c07be2. If you leave, you sleep where you are.
    To come back, connect and type: wake 3f9a61c07be2
    Bo> Bo with Ada
    Bo scrambles up onto the ore. Bo is shivering.
    Bo> lean on Ada
    Bo rests a chin on your left shoulder. You are chilly.
    Ada> depart
    The wagon jolts, and your night begins.
    …
    Dawn. The couplings slam shut one after another, and the train stands still at
    Nouadhibou. There are gulls, and beyond the ore quay the whole grey Atlantic.
    …
    Your coat is grey-red all over, except for a white patch on the left shoulder,
    where Bo's chin rested all night.

Type the four lines within 90 seconds, or the wagon will leave by itself. Dawn comes three minutes
after it leaves. Your tag will differ, and so may the sights and the wind. The wind decides who is
sheltered, who is shivering or chilly, and whom Fig goes to lean on.

## What to type

When the herder asks your name, a name alone puts you on the public train, whose night begins when
its first goat boards. These are the commands:

| Type | To |
|-|-|
| `look`, `look Bo` | see the wagon, or someone's coat |
| `left`, `right`, `forward`, `back` | shuffle a step |
| `lean Bo` | go and rest your chin on Bo. If Bo leans back, you press together |
| `tuck`, `tuck Fig` | tuck in a kid |
| `tuck in a shivering kid` | tuck in the nearest kid that's shivering, or else do as `tuck` does |
| `swap Bo`, `swap with Bo`, `swap places with Bo` | offer to swap places with Bo, who is next to you, or agree to his offer. A kid swaps at once |
| `stand` | let go of everyone |
| `windward` | take a turn in the wind, to shelter others |
| `take the wind for Bo` | go and keep the wind off Bo |
| `shelter` | get behind someone, out of the wind |
| `bleat` | say how you feel |
| `depart` | set off, if your wagon is waiting |
| `quit` | fall asleep where you are, as you do if your line drops |
| `wake TAG` | in place of a name, come back to the goat with this ear tag, even after dawn |
| `again` | after dawn, ride another night |
| `again with Bo`, `again with friends` | after dawn, join Bo, or start a friends' wagon |

Plain English works too, as in `lean on Bo`, `look at Bo's coat`, `tuck in the kid`, `let go`,
`get out of the wind` or `take a turn on the windward side`.

To take turns in the wind, swap places. An offer keeps until either of you moves or you make
another, and if you're leaning on each other, that goes on from your new places. A sleeper is never
moved, so their offer can't be agreed to until they wake.

## Riding with friends

When the herder asks your name:

| Answer | To |
|-|-|
| `Ada with friends` | start a friends' wagon, for up to 8 players. No plain name is ever put in it |
| `Bo with Ada` | board Ada's wagon, whether it's public or not, waiting or moving, even if she's asleep |

A friends' wagon waits at Zouerat. You can move about and lean, but no dust settles and nothing
counts. It leaves when anyone aboard types `depart`, or by itself after half a night's length, and
then has a whole night of its own. After its dawn, plain `again` brings the same friends together in
a new wagon.

A tag from a friends' wagon fetches its coat until 1,600 players have arrived in later friends'
wagons. A public tag lasts until the next public train arrives.

## Limits

- Anyone who knows a player's name can join them, even in a friends' wagon. Whoever joins a friends'
  wagon can send it off, or fill it with sleepers.
- Plain `again` may not reunite friends once one of them has sat out a night.
- If your line drops just after `again`, before you've read the new tag, you can't get that goat
  back.
- "The kid" is the nearest loose kid, even if you have another tucked in.
- A swap can take a kid from under a sleeper's chin.
- A line of over 512 bytes ends your connection.
- At most 1,600 players are aboard at once, and 200 from one address.
- You can still guess at your coat from a friend's. Contact marks both goats, so a pale patch on
  Bo's right flank that's "thanks to you" hints at one on your left.
- The floor has 20 spots, so sleepers who stand just so can leave a lone player no room to tuck in a
  kid.
- Lookalike names are allowed, so Ada may meet an Ada with a Cyrillic А.
- Case is compared by Unicode's default rules, and not Turkish ones, so Işık and IŞIK count as two
  names.
- You can board a second goat, and look at your first.

## What's proved

The compiler proves that these rules hold in every wagon, whatever its goats do. The proofs begin
once a line has become a command with its goat found, and end before the result is put into words,
except where they say otherwise. Minutes here are the train's, 600 to a night.

- **Patches come from real contact.** A part is covered only by a neighbour, where one of the two
  leans on the other or tucks it in. As each minute of the night ends, a bare part gains dust, and a
  covered one gains a minute for the friend who covers it. Nothing else in a wagon changes a coat.
- **Brightness comes from time,** and longer is never dimmer. A patch records each friend who
  touched it once, with all their minutes, longest first.
- **Your coat is hidden until morning.** Before dawn, coats show only in your view of the wagon or
  of a goat, which reads the same whatever is on yours. A friend's patch shows its place and
  brightness, but its words don't otherwise depend on your part or your time. Dawn's picture and
  description are made from your own coat.
- **A move that isn't refused has happened,** whether it's a lean, tuck, stand or shuffle, taking
  the wind for a friend, or getting into the wind or out of it.
- **No goat is harmed.** No two share a spot, and none is put off the wagon. Only your own command
  or offer moves you. Another player can't end your lean or tuck unless you or your friend moves.
- **A swap moves just two goats,** each to the other's spot. Between players it takes an offer,
  which is good for one swap at most.
- **Sleepers stay, and go on sheltering.** Falling asleep ends no lean or tuck. Nothing moves a
  sleeper, or takes the kid that it has tucked in.
- **A lone player has a kid, if there's room.** On every 20th minute before dawn that has no sight,
  a kid comes to a player who has none and is the only one awake, if a spot beside them is free. If
  none comes, they're told once to `tuck`, provided that the other goats leave two spots side by
  side, and then it works.
- **You board what you asked for, or nothing.** That's the wagon recorded for your friend's name,
  or the public train for a plain name.
- **Nights keep apart.** A minute of waiting changes no wagon, and a minute of one night changes no
  other night's clock or wagons.

## What's only tested

- **Reading lines.** Tests check that a line becomes the right command for the right goat, and
  which names are allowed.
- **Wording.** Tests check what replies, news, looks and dawn say, and that they reach the right
  player. Whole nights are played at random, and what's told of each coat is compared with a plain
  diary.
- **The details of a wagon.** These are which part a contact lands on, the minutes that each
  brightness takes, which spot or kid is picked, most refusals, the wind's shifts, warmth, and when
  a kid wriggles out or is held up by a sight.
- **Who rides with whom, and when.** This covers the record of names, `with friends`, `again`, tags,
  when a wait ends, and that each wagon gets every minute. Random players are compared with a plain
  list of wagons.
- **The server.** Tests check that a dropped line puts its goat to sleep, that nobody is sent
  another's tag, and the limits. test/full_train.py takes 1,600 real connections through a night.
- **This page.** Tests play the night above, and type each phrase in the tables.

## What's checked as it runs

The server checks that a sleeper never acts, that nobody boards a full wagon, that a night's minutes
come only between its departure and its dawn, and that its reports wait for dawn. If a check failed
during a command, that would be undone and its connection ended. In the train's clock, it would end
the server. Given those checks, a wagon's rules for boarding, sleeping, waking and the passing
minute are proved not to crash. The rest of the server isn't.

## The code

Everything is in src/. `stet prove` proves the claims, and `stet test --scripts` runs the tests.

- `herd`, `contact`, `coat` and `dust` hold the rules about touch and dust.
- `wagon`, its parts in wagon/, and `strays` say what goats do.
- `words` reads a line, `whom` says which goat it means, and `names` says what a goat may be called.
- `story`, `view`, `portrait`, `reflection`, `dawn` and `desert` write what players read.
- A `run` is the wagons that share a night, and its `journey` is their clock and wind.
- `train` is the shared state. `boarding` picks a wagon, `mornings` keeps coats for their tags, and
  `replies` answers a line.
- `clients` are the open connections. `talk` runs one, and `pace` says when its lines are heard.
- The tests in scenes/ play the whole server on a simulated network, with a file for each subject.
