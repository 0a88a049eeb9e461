# Where You Leaned

You are a goat, riding an open wagon of iron ore across Mauritania by night. Lean on a neighbour,
tuck in a shivering kid, take a turn in the wind. Dust settles on every part of you that nobody is
covering, and you can see every coat but your own. At dawn, in Nouadhibou, you find out:

    Your coat is grey-red all over, except for a white patch on the left shoulder,
    where Bo's chin rested for most of the night.

## Running it

    stet build
    tmp/main --listen 127.0.0.1:7000

Players connect with any line-by-line client, such as `nc 127.0.0.1 7000`, and type a name to
board the public train. Its night begins when its first goat boards. A night lasts ten minutes, or
as long as you say with `--night 3m`. Nothing is saved to disk.

| Type | To |
|-|-|
| `look`, `look Bo` | see the wagon, or someone's coat |
| `left`, `right`, `forward`, `back` | shuffle a step |
| `lean Bo` | go and rest your chin on Bo. If Bo leans back, you press together |
| `tuck`, `tuck Fig` | tuck in a kid |
| `tuck in a shivering kid` | tuck in the nearest kid that's shivering, or else do as `tuck` does |
| `swap Bo`, `swap with Bo`, `swap places with Bo` | offer to swap places with Bo, who is next to you, or agree to his offer. A kid swaps at once |
| `stand` | let go of everyone |
| `windward` | take a turn in the wind, to shelter others |
| `take the wind for Bo` | go and keep the wind off Bo |
| `shelter` | get behind someone, out of the wind |
| `bleat` | say how you feel |
| `depart` | set off, if your wagon is waiting |
| `quit` | fall asleep where you are, as you do if your line drops |
| `wake TAG` | in place of a name, come back to the goat with this ear tag, even after dawn |
| `again` | after dawn, ride another night |
| `again with Bo`, `again with friends` | after dawn, join Bo, or start a friends' wagon |

Plain English works too, as in `lean on Bo`, `look at Bo's coat`, `tuck in the kid`, `let go`,
`get out of the wind` or `take a turn on the windward side`.

To take turns in the wind, swap places. An offer keeps until either of you moves or you make
another, and if you're leaning on each other, that goes on from your new places. A sleeper is never
moved, so their offer can't be agreed to until they wake.

## Riding with friends

When the herder asks your name:

| Answer | To |
|-|-|
| `Ada with friends` | start a friends' wagon, for up to 8 players. No plain name is ever put in it |
| `Bo with Ada` | board Ada's wagon, whether it's public or not, waiting or moving, even if she's asleep |

A friends' wagon waits at Zouerat. You can move about and lean, but no dust settles and nothing
counts. It leaves when anyone aboard types `depart`, or by itself after half a night's length, and
then has a whole night of its own. After its dawn, plain `again` brings the same friends together in
a new wagon.

A tag from a friends' wagon fetches its coat until 1,600 players have arrived in later friends'
wagons. A public tag lasts until the next public train arrives.

## Limits

- Anyone who knows a player's name can join them, even in a friends' wagon.
- A line of over 512 bytes ends your connection.
- At most 1,600 players are aboard at once, and 200 from one address.
- You can still guess at your coat from a friend's. Contact marks both goats, so a pale patch on
  Bo's right flank that's "thanks to you" hints at one on your left.
- The floor has 20 spots, so sleepers who stand just so can leave a lone player no room to tuck in a
  kid.
- Lookalike names are allowed, so Ada may meet an Ada with a Cyrillic А.
- Case is compared by Unicode's default rules, and not Turkish ones, so Işık and IŞIK count as two
  names.
- You can board a second goat, and look at your first.

## What's proved

The proofs are about the game's rules. That your line becomes the right command for the right goat,
the wording of replies and news, and that they reach you, are only tested. Minutes here are the
train's, 600 to a night.

- **Patches come from real contact.** A part is covered only by a neighbour, where one of the two is
  leaning on the other or tucking it in. As each minute ends, every lean and tuck counts, for both
  goats. A bare part gains dust, and a covered one gains a minute for just the friend who covers it.
  Nothing else in a wagon changes a coat. Which part a contact lands on is only tested.
- **A command does what it says.** A lean, tuck, stand or shuffle that isn't refused has happened,
  `windward` leaves you in the wind, and `shelter` out of it. If `take the wind for Bo` isn't
  refused, you're the one keeping the wind off Bo. You can always begin to lean on another goat,
  asleep or awake, that's next to you or has a free spot beside it. When the other six are refused
  is only tested, but for a lone player's tuck. So is whom plain `windward` shelters, and which kid
  `tuck in a shivering kid` picks.
- **A lean lasts.** No other goat's command, boarding, sleeping or waking ends your lean or tuck,
  unless it moves your friend, or moves you by a swap that you offered. Nor does time end your lean,
  unless it's on a kid that walks off. When a kid wriggles out of a tuck is only tested.
- **A swap moves just two goats, each to the other's spot.** It happens just when you ask a
  neighbour who is awake and has offered to swap with you, or a kid next to you that nobody else has
  tucked in. Leans and tucks between the two go on. Asking a player next to you who hasn't offered
  makes an offer. Neither that nor a refusal changes any place, lean or tuck. Which refusal you get,
  and who hears what, are only tested.
- **An offer is good for one swap at most.** Only your own `swap` makes one. It lasts until either
  of you moves or you make another, and no longer. Time, sleep and boarding don't end it.
- **Brightness comes from time.** A part has a patch just when it was covered, its brightness
  depends only on the minutes, and longer is never dimmer. The minutes that each brightness takes
  are only tested.
- **Each friend gets their due.** A patch lists every friend who touched it, just once, with all
  their minutes on it and each part of them that lay there. None comes after a friend who touched it
  for less. Putting that list into words is only tested, with the order of one friend's parts and
  who is just "a little of" the patch.
- **Your coat is hidden until morning.** Before dawn, coats appear only in your own view of the
  wagon or of a goat, and never in other replies or news. That view is the same whatever is on your
  own coat. That it does show the others' coats is only tested.
- **A friend's patch doesn't name your part or your time.** It shows its place and brightness, from
  which you can guess both. The rest of its wording is the same whichever part of you lay there, and
  for however long. That `look Bo` uses that wording, and shows every patch, is only tested.
- **Dawn's picture and description are made from your own coat.** What they say of it is only
  tested.
- **Sleepers stay, and go on sheltering.** Falling asleep moves nobody, ends no lean or tuck, and
  costs nobody their shelter. Nothing moves a sleeper or takes the kid that it has tucked in. Its
  lean ends only if the goat that it leans on moves. The first goat that the wind reaches, asleep or
  awake, takes it for those behind. It alone is credited with the minute, and they get no extra dust.
- **No goat is harmed.** No two share a spot, and none is put off the wagon. Only your own command
  has you lean or tuck. Nothing else moves you, but for a swap that you offered.
- **A lone player has a kid, if there's room.** While anyone in a wagon is awake, it has a kid that
  no sleeper has tucked in. Kids look for company on every 20th minute before dawn, unless a sight
  is passing. If you're the only one awake, and no kid is leaning on you or tucked in with you:
  - One comes to lean on you at such a minute, provided that a spot beside you is free.
  - `tuck` works even if you're boxed in, provided that the other goats leave two spots side by
    side. They always do in a wagon of up to 11 goats, counting kids. In a fuller one they may not.
  - If no kid comes at such a minute, and there are two such spots, you're told to tuck, and which
    kid you'd get. You're never told that at any other time, nor told again while you stay alone,
    awake and without a kid.
- **You board what you asked for, or nothing.** Boarding with a friend seats you in the wagon that's
  recorded for their name, and a plain name seats you on the public train. A boarding that's refused
  changes no wagon, name or count, and sends no news. Keeping the record of names, and when you're
  refused, are only tested. So is that `with friends` gets a new wagon, and which one `again` picks.
- **Waiting leaves no mark, and nights keep apart.** A minute of waiting changes no wagon. A minute
  of one night, even its last, leaves every other night's clock and wagons as they were, and lets
  none of their goats off. A night's clock stays at 0 while it waits, and then goes up by one at a
  time. Dawn comes only when it reads 600. That its wagons get each of those minutes, and when a
  wait ends, is only tested.

A wagon's rules for boarding, falling asleep, waking and the passing of a minute are proved not to
crash, provided that the checks below pass. That isn't proved of commands, or of the rest of the
server.

## What's checked as it runs

That a sleeper never acts, that nobody boards a full wagon, that a night's minutes don't begin while
it waits, and that a wagon's minutes stop at dawn and its reports wait for it. If a check like these
failed during a command, that would be undone and its connection ended. In the train's clock, which
also words the news and the dawn reports, it would end the server.

## What's only tested

- All that dawn tells: each patch's place, brightness, friends and lengths of time, the reflection,
  who kept the wind off whom, and the others' coats. Whole nights are played at random, in one wagon
  and by typed lines on the train, and compared with a plain diary. So is each player's look at each
  other goat, in one wagon.
- Who rides with whom over several nights. Players board, depart, sleep and ride again at random,
  and what they're told is compared with a plain list of wagons.
- Where `take the wind for Bo` puts you, and which kid `tuck in a shivering kid` takes, by typed
  lines in random wagons. That a name is found as typed and as shown, for each first letter that has
  a case.
- The rest of the wording, the wind's shifts, warmth, the choice of spots, and that the sights hold
  up a lone player's kid for no more than 40 minutes.
- The rest of the server: that a typed line becomes the right action, that a dropped line puts the
  goat to sleep, that nobody is sent another's tag, how long tags last, and names and limits. These
  run on a simulated network or on the train's state. test/full_train.py takes 1,600 real
  connections with the longest names through a public night, and through 1,600 friends' wagons.

## The code

In src/, `herd`, `contact`, `coat` and `dust` hold the rules about touch and dust, and `wagon` and
`strays` say what goats do. `story`, `view`, `portrait`, `reflection`, `dawn` and `desert` are the
words. A `run` is the wagons that share a night, and its `journey` is their clock and wind. `train`
is the shared state, `boarding` picks a wagon, `mornings` keeps coats for their tags, `replies`
answers a line, `pace` says when, and `talk` runs a connection.
