# Reviews

## 2027-01-06, of d5f9e7f (after "Let neighbours swap places")

One bug, in what dawn says. None was found in swapping itself.

### What was tried
All of it was on the built server, over real sockets.
- The ticket's seven cases. Swaps with sleepers, with kids and after dawn, and two players asking
  each other at the same moment. Two connections waking one goat at once.
- 1,600 players in 200 full friends' wagons, with 220,000 random commands in a 40-second night,
  dropping and waking as they went. Each got one dawn, at most about two seconds late, and no coat
  of their own before it. Every pair's reports agreed on whether they touched, and each "took the
  wind for you" matched the friend's report.
- 36 odd or longest names, bad UTF-8, lines at and over the limits, a drop with lines waiting, five
  silent minutes, half a line, a restart, late boarding, `again`, and odd values of `--night`.

### Bug: the friend you leaned on longest can be "a little" of the patch
**Input.** `Ada with friends`, `Bo with Ada`, `Cy with Ada`, `Di with Ada`. Ada types `lean Fig` and
`depart`, then `lean Cy` at 10:05 pm, `lean Di` at 12:10 am and `lean Bo` at 2:15 am. At 4:08 am she
types `swap Bo`, and he types `swap Ada`. She leans on him until dawn.

**Right answer.** Her chin was on Bo for 225 unbroken minutes, and on each of the others for 125.
The dust "records who kept whom warm" (SPEC.md), and a lean goes on through a swap. So dawn should
tell of her nearly four hours on Bo, and not make him the least of the four.

**What it did.** Ada is told this, while Bo's own report has her chin on each of his shoulders "for
about two hours":

    Your coat is grey-red all over, except for a white patch on the chin, where it
    rested on Fig's hips for about two hours, on Cy's left shoulder for about two
    hours and on Di's neck for about two hours. There's a little of Bo in it too.

**Hours can also go missing with no word at all.** With just Ada, Bo and Cy, Ada leans on Cy from
8 pm, and swaps with her at 10:35. At 1:10 am they swap back and Ada leans on Bo, and at 3:45 she
swaps with him. Dawn gives her chin about three hours on each of Cy's shoulders and on Bo's right,
and stops there. Her 135 minutes on Bo's left shoulder are in his report, and not in hers.

### For the owner to decide
Each was seen. README.md or NOTES.md allows it, or doesn't say, but it could hurt a player.
1. **A stranger can spoil a friends' wagon.** Knowing only Ada's name, `Zed with Ada` boards and can
   type `depart`. After six more of his goats have boarded and quit, `Bo with Ada` gets "Ada's wagon
   is full." Sleepers keep their places all night.
2. **`again` can part friends without saying so.** Ada and Bo ride together, and Bo sits out her next
   night. Then both type `again`, and each gets a wagon of their own.
3. **A refused `again` can't be retyped.** If Ada types `again with Bo` before he has boarded, she's
   asked her name, and plain `again` then gets "That word already means something on this train."
   The refusal doesn't say that `wake TAG` would let her try again. She's also refused if a newcomer
   has taken her name since dawn.
4. **"The kid" may not be the one you have tucked in.** With four players, Ada has Fig tucked in and
   Pebble is two steps away. `swap with the kid` gets "You aren't next to Pebble.", and `lean on the
   kid` walks her off to Pebble and leaves Fig shivering.
5. **A swap takes a kid from under a sleeper's chin.** Ada leans on Fig and quits. Bo's `forward` and
   `swap Fig` end her lean, and she can't begin another while she sleeps.
6. **A sleeper never hears of an offer.** Cy offers while Ada sleeps. Neither waking nor the wagon's
   picture tells her, and her `swap Cy`, meant as an offer, moves her at once.
7. **`look at NAME’s coat` can end the connection.** With a curly apostrophe and a name of the full
   240 bytes, it's one byte too long. A straight apostrophe works.

The owner has already accepted these limits, which still hold. A lone player boxed in by seven
sleepers and their kids went all night with no kid, and `tuck` was refused. A friend's "white patch
on the right flank, thanks to you" gives away your own. A Cyrillic Аda can board while Ada is aboard.
