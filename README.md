# Where You Leaned

You are a goat, riding an open wagon of iron ore across Mauritania by night. Lean on a neighbour,
tuck in a shivering kid, take a turn in the wind. Dust settles on every part of you that nobody is
covering, and you can see every coat but your own. At dawn, in Nouadhibou, you find out:

    Your coat is grey-red all over, except for a white patch on the left shoulder,
    where Bo's chin rested for most of the night.

## Running it

    stet build
    tmp/main --listen 127.0.0.1:7000

Players connect with any line-by-line client, such as `nc 127.0.0.1 7000`, and type a name. A night
begins when the first goat boards, and lasts ten minutes, or as long as you say with `--night 3m`.
Nothing is saved to disk.

| Type | To |
|-|-|
| `look`, `look Bo` | see the wagon, or someone's coat |
| `left`, `right`, `forward`, `back` | shuffle a step |
| `lean Bo` | go and rest your chin on Bo. If Bo leans back, you press together |
| `tuck`, `tuck Fig` | tuck in a kid |
| `stand` | let go of everyone |
| `windward` | take a turn in the wind, to shelter others |
| `shelter` | get behind someone, out of the wind |
| `bleat` | say how you feel |
| `quit` | fall asleep where you are, as you do if your line drops |
| `wake TAG` | in place of a name, come back to the goat with this ear tag, even after dawn |
| `again` | after dawn, ride another night |

Plain English works too, as in `lean on Bo`, `tuck in the kid` or `take a turn on the windward side`.

## What's proved

- **Patches come from real contact.** A part is covered only by a neighbour, where one of the two is
  leaning on the other or tucking it in. Every lean and tuck counts, for both goats. Each minute, a
  bare part gains dust, and a covered one gains a minute for just the friend who covers it. Nothing
  else that a wagon does changes a coat.
- **Brightness comes from time.** A part has a patch only if it was covered, its brightness depends
  only on the minutes, and longer is never dimmer.
- **Your coat is hidden until morning.** The one function that gives out a coat refuses it to its
  own goat before dawn, and never refuses otherwise.
- **Sleepers stay.** Falling asleep moves nobody and ends no lean or tuck. No change to the herd
  moves a sleeper or takes its kid, and its lean ends only if its friend moves.
- **No goat is harmed.** No two share a spot, none is taken out of the herd, and no command moves
  another player.
- **There's always a kid.** While anyone in a wagon is awake, it has a kid that no sleeper has
  tucked in.

The proofs are about calls that return. That a sleeper never acts is checked on every call.

## What's only tested

- Which part a contact lands on, how many minutes each brightness takes, and the words and the
  picture that describe a coat. Random nights are compared with a plain diary of who touched whom.
- The wind, shelter and warmth, the choice of spots, and that a kid comes over to a lone player.
- All of the server: that each player is shown things as their own goat and is told their coat at
  dawn, that a dropped line puts the goat to sleep, and names, tags and limits. These run on a
  simulated network, and test/full_train.py takes 1,600 real connections through a night.

## The code

In src/, `herd`, `contact`, `coat` and `dust` hold the rules about touch and dust, and `wagon` and
`strays` say what goats do. `story`, `view`, `portrait`, `reflection`, `dawn` and `desert` are the
words. `train` is the shared state, `replies` answers a line, and `talk` runs a connection.
