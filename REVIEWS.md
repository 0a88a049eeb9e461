# Reviews

## 2027-01-06, of d5f9e7f (after "Let neighbours swap places")

One bug, in what dawn says. None was found in swapping itself.

### What was tried
All of it was on the built server, over real sockets.
- The ticket's seven cases. Swaps with sleepers, with kids and after dawn, and two players asking
  each other at the same moment. Two connections waking one goat at once.
- 1,600 players in 200 full friends' wagons, with 220,000 random commands in a 40-second night,
  dropping and waking as they went. Each got one dawn, at most about two seconds late, and no coat
  of their own before it. Every pair's reports agreed on whether they touched, and each "took the
  wind for you" matched the friend's report.
- 36 odd or longest names, bad UTF-8, lines at and over the limits, a drop with lines waiting, five
  silent minutes, half a line, a restart, late boarding, `again`, and odd values of `--night`.

### Bug: the friend you leaned on longest can be "a little" of the patch
**Input.** `Ada with friends`, `Bo with Ada`, `Cy with Ada`, `Di with Ada`. Ada types `lean Fig` and
`depart`, then `lean Cy` at 10:05 pm, `lean Di` at 12:10 am and `lean Bo` at 2:15 am. At 4:08 am she
types `swap Bo`, and he types `swap Ada`. She leans on him until dawn.

**Right answer.** Her chin was on Bo for 225 unbroken minutes, and on each of the others for 125.
The dust "records who kept whom warm" (SPEC.md), and a lean goes on through a swap. So dawn should
tell of her nearly four hours on Bo, and not make him the least of the four.

**What it did.** Ada is told this, while Bo's own report has her chin on each of his shoulders "for
about two hours":

    Your coat is grey-red all over, except for a white patch on the chin, where it
    rested on Fig's hips for about two hours, on Cy's left shoulder for about two
    hours and on Di's neck for about two hours. There's a little of Bo in it too.

**Hours can also go missing with no word at all.** With just Ada, Bo and Cy, Ada leans on Cy from
8 pm, and swaps with her at 10:35. At 1:10 am they swap back and Ada leans on Bo, and at 3:45 she
swaps with him. Dawn gives her chin about three hours on each of Cy's shoulders and on Bo's right,
and stops there. Her 135 minutes on Bo's left shoulder are in his report, and not in hers.

### For the owner to decide
Each was seen. README.md or NOTES.md allows it, or doesn't say, but it could hurt a player.
1. **A stranger can spoil a friends' wagon.** Knowing only Ada's name, `Zed with Ada` boards and can
   type `depart`. After six more of his goats have boarded and quit, `Bo with Ada` gets "Ada's wagon
   is full." Sleepers keep their places all night.
2. **`again` can part friends without saying so.** Ada and Bo ride together, and Bo sits out her next
   night. Then both type `again`, and each gets a wagon of their own.
3. **A refused `again` can't be retyped.** If Ada types `again with Bo` before he has boarded, she's
   asked her name, and plain `again` then gets "That word already means something on this train."
   The refusal doesn't say that `wake TAG` would let her try again. She's also refused if a newcomer
   has taken her name since dawn.
4. **"The kid" may not be the one you have tucked in.** With four players, Ada has Fig tucked in and
   Pebble is two steps away. `swap with the kid` gets "You aren't next to Pebble.", and `lean on the
   kid` walks her off to Pebble and leaves Fig shivering.
5. **A swap takes a kid from under a sleeper's chin.** Ada leans on Fig and quits. Bo's `forward` and
   `swap Fig` end her lean, and she can't begin another while she sleeps.
6. **A sleeper never hears of an offer.** Cy offers while Ada sleeps. Neither waking nor the wagon's
   picture tells her, and her `swap Cy`, meant as an offer, moves her at once.
7. **`look at NAME’s coat` can end the connection.** With a curly apostrophe and a name of the full
   240 bytes, it's one byte too long. A straight apostrophe works.

The owner has already accepted these limits, which still hold. A lone player boxed in by seven
sleepers and their kids went all night with no kid, and `tuck` was refused. A friend's "white patch
on the right flank, thanks to you" gives away your own. A Cyrillic Аda can board while Ada is aboard.

## 2027-01-06, of ba4f851 (a second look at the same code)

Two small bugs, both in how a typed line is read. The code hasn't changed since the review above, so
its bug and its seven items are still open.

### What was tried
All of it was on the built server, over real sockets, and where the review above didn't look.
- Plain English that names a friend, whom `lean`, `tuck` and `windward` pick, and commands after
  dawn. Turkish, Greek, German, Georgian and Arabic names, as a friend would type them.
- 160 players riding `again` for five minutes of one-second nights, about 36,000 rides in all. Each
  ride had one dawn, friends stayed together, and the server's memory stayed near 17 MB.
- 8,000 connections fetching one coat by its tag, and then all typing `again`. Just one boarded.
- A server paused through its dawn, a shutdown while a player's lines waited their turn, half-closed
  connections, and telnet's opening bytes.
- Floods of news, and a player who never reads. That goat fell asleep, and its tag woke it.

### Bug: `take the wind for Bo` can walk away and leave Bo in the wind
**Input.** `Ada with friends`, `Bo with Ada`, `Cy with Ada`, in a wagon whose wind comes from ahead.
Cy types `forward`, `forward`, `left`, `left` and `back`, so he's just in front of Bo and keeping the
wind off him. Then he types `take the wind for Bo`.

**Right answer.** Cy goes on sheltering Bo. Or the line isn't understood and nobody moves, as with
`windward Bo`. A command that's accepted shouldn't do the opposite of what it says.

**What it did.** Cy left Bo, who was told "You are out in the wind." Cy was told:

    You take a turn on the windward side. You are keeping the wind off Ada and
    Fig. Bo is shivering.

From the spot where he boards, the same line also sends Cy to Ada and Fig. After that, `take the
wind off Bo` and `take a turn in the wind for Bo` get "You are already taking the wind.", while Bo
shivers with both spots in front of him free.

### Bug: a friend isn't found by the very name that she boarded with
**Input.** `ışıl with friends`, with the Turkish dotless ı, and then `Bo with ışıl`.

**Right answer.** Bo boards her wagon. He typed her name letter for letter as she did, and README.md
says that `Bo with Ada` boards Ada's wagon.

**What it did.** "No player of that name is aboard." She's shown as Işıl, and `Bo with Işıl` works.
Once he's aboard, `lean ışıl`, `look ışıl` and `swap ışıl` each get "There's no such goat in this
wagon."

### For the owner to decide
Each was seen. README.md or NOTES.md allows it, or doesn't say, but it could hurt a player.
1. **`tuck in a shivering kid` can pass over the one that's shivering.** With Ada, Bo, Cy and Di and
   the wind from ahead, Fig is chilly and Pebble is shivering. Ada's line tucks in Fig, and Pebble
   goes on shivering, though `tuck Pebble` works.
2. **`lean on my neighbour` can take your chin off the friend you're pressed against.** With Ada, Bo
   and Cy, Ada and Cy lean on each other. Her line moves her chin to Bo, who is no nearer, even if
   he's asleep. And `lean back`, which README.md's "If Bo leans back" suggests, gets "There's no such
   goat in this wagon."
3. **Others can flood a player off the line, though she reads all that she's sent.** She sends 22
   lines at once, so that her last two wait their turn. Just then, seven goats with 240-byte names
   each send 20 leans. She got "Your line has fallen too far behind." and was cut off, three times
   out of three. It didn't happen with 12-byte names, or when she had no line waiting.
4. **Turkish capitals make a different name.** Işık and IŞIK can both be aboard, and İpek isn't found
   as `ipek`. That's Unicode's default rule, but NOTES.md calls a name unique "whatever its case".
5. **A line that drops just after `again` loses the goat for that night.** Ada never reads her new
   tag. Her old one fetches last night's coat, and `again` then says "If it's you, type wake and your
   tag.", which only fetches that coat once more.
6. **After dawn, `look Bo` gives your own report again.** It has a line on where Bo's patches are,
   but not on who made them. `help` no longer lists the commands then, either.
