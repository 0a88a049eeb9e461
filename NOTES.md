# Notes

## Open questions
None.

## Rules that must always hold
1. Every clean patch on my coat is where the goat that it names really touched me, and dust settles
   on every part of me that nobody is covering.
2. A patch's brightness comes only from how long the contact lasted. Longer is never dimmer.
3. I can see every patch on every other coat, at its true brightness, but never my own coat until
   morning, when I'm told it. Until then, no coat that I'm shown names a part of me, or how long I
   touched anyone.
4. If I disconnect, my goat sleeps where it is and goes on sheltering the others.
5. No goat is ever harmed: nobody is shoved, stood on or put off the wagon. Only my own command
   moves me, which for an offer to swap is when it's agreed to. Nobody moves a sleeper.
6. If I'm the only one awake, there's a stray kid for company.
7. If I ask to ride with a friend, I board their wagon, or I'm told why not and board nothing.
8. Nobody is put in a friends' wagon without asking for it, by `with` or by `again`.
9. If I'm aboard when a friends' wagon leaves, I get all 600 minutes. Waiting leaves no mark, and no
   other dawn ends my ride or shows me my coat.
10. A swap moves just those two goats, each to the other's spot.
11. One offer is good for one swap at most.
12. An offer or a refusal changes no place, lean or tuck.
13. Dawn accounts for every minute that a friend touched me, and never puts a friend in a patch
    after one who touched it for less.
14. If `take the wind for Bo` isn't refused, I'm the one keeping the wind off Bo.

## Other rules
These are the rules that neither SPEC.md nor README.md gives.

### Time and touch
- A night runs from 8 pm to 6 am. Minutes end at the same moments in every wagon, so the first of a
  night or of a wait may be short. A touch that's over before its minute ends leaves no mark.
- Standing side by side isn't contact, though it can keep the wind off. A goat leans on one friend
  and tucks in one kid at most, and moving out of reach ends either.
- A chin lands on the shoulder from the side, the neck from in front, and the hips from behind.
  Goats that lean on each other also touch flank to flank, or chest to rump. A tuck covers the
  goat's belly and the kid's back.
- The wind shifts every 40 to 80 minutes. The first goat that it reaches in a row or column takes it
  for all behind, and gets three times the dust on that side. Warmth is only a feeling, from
  shivering to snug, and a kid needs tucking in to be warm.

### Patches
- A patch is faint under 45 minutes, pale under 150, cream under 300, and white from then on,
  however late its goat boarded. Friends who cover the same part add up.
- A patch tells each friend's total time and all their parts, longest first, and ties may go either
  way. A friend after the third who had under 45 minutes is only named, as "a little of" it. A time
  is told to the minute under 50, and then to the nearest hour. Over five hours is "most of the
  night", from nine and a half it's "nearly all night", and ten is "all night".
- In `look NAME`, for a kid too, a patch that I alone made is "thanks to you". One that I share is
  told from the others' contacts alone, and ends "Some of it is thanks to you." The news of a lean
  does say where a chin lands. There's no chat, so nobody can tell me about my coat.

### Commands
- Small words such as "in" and "up" are skipped, an apostrophe may be straight or curly, and "a
  neighbour" may be "my neighbour", in either spelling. Plain `lean`, or `lean on a neighbour`,
  picks the nearest player, or else a kid. Plain `tuck` picks "the kid". `shuffle` and
  `shuffle about` ask which way.
- `for NAME` or `off NAME` may follow any `take` phrase for `windward`, and any other ending isn't
  understood. It moves you to the free spot nearest that goat from which you take the wind for it,
  and is refused if there's none, or if you're taking the wind for that goat already.
- A swap is with a goat one step away, and not diagonally. Leans and tucks between the two go on.
  `swap` and `take the wind for` refuse an unknown name, yourself and the herder as `lean` does.
  `swap` then refuses a goat that isn't next to you, and then a kid that another has tucked in. With
  no name, or with "a neighbour", it asks "Swap with whom?" So does `swap places`, unless a goat in
  the wagon is called Places.
- An offer to swap is heard only by its two players, and again if it's repeated. It lapses silently,
  even on a move to another spot in reach, but outlasts a refused command and a sleep. A sleeper can
  be offered a swap, and can agree after waking, but isn't told of it.

### Kids
- A wagon has a kid for every three players, and another turns up if sleepers have them all. A kid
  on its own goes to lean on someone about every 20 minutes, and prefers a player who's awake. Three
  sights a night make kids wriggle out, unless they're with a sleeper.
- If a lone player tucks in a kid that has no room beside it and can't come to them, both move to
  the nearest two spots that are side by side. With others awake, that tuck is refused.
- The advice to `tuck` names the kid that it would take. It's given again only after a kid has
  leaned on the player or been tucked in, another player in the wagon has been awake, or they've
  slept and woken, however briefly. Taking over a goat that's awake with `wake TAG` isn't a sleep.

### Boarding
- Every wagon takes 8 players, asleep or awake, and can't see any other. Public wagons fill one
  after another, and share the clock, the wind and the sights, while a friends' wagon has its own.
  As it waits, its wind doesn't shift and its kids don't wander. It leaves even if all are asleep.
- Boarding checks the newcomer's own name, then the friend and their wagon, then the address's limit
  and then the train's. Nobody else hears of a refusal. A goat gives up its name and its place in
  both limits at its own dawn.
- After a friends' night, the first of its players to type plain `again` starts a new wagon, apart
  from any that `again with friends` starts. The others' plain `again` boards that, waiting or
  moving, even if they came back by their tags, unless it's full. Once it has arrived, the next of
  them starts another. After a public night, plain `again` is public.
- After dawn, any `look` repeats the player's own report. A refused `again` gives the reason and
  what to type, and can be tried again. Only if their own name is taken are they asked for another.

### Names, tags and connections
- A name is one word of up to 12 visible letters, and is unique among all who are aboard anywhere,
  whatever its case. It's shown with a capital, and found both as typed and as shown, so Işıl is
  found as `ışıl`. Commands, the kids' names, and words such as With, Friends, Herder and Neighbour
  can't be used.
- Each letter can also carry up to four combining marks, counted in composed form. A name can't
  begin with a mark, or have one that encloses or that Unicode calls default ignorable.
- Only its tag wakes a goat, and each night has a new one. A wrong tag ends the connection, and a
  right one ends any other connection to that goat in mid-ride. For how long a tag lasts, of two
  wagons that arrive in the same minute, the one that left later is the later.
- After a burst of 20 lines, a goat's are read at four a second, over all its connections, and
  `wake TAG` counts as a line. A connection is ended for falling 64 KB behind, or for five silent
  minutes before it first boards.
