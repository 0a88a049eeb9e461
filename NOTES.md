# Notes

## Open questions
None.

## Rules that must always hold
1. Every clean patch on my coat is where the goat that it names really touched me, and dust settles
   on every part of me that nobody is covering.
2. A patch's brightness comes only from how long the contact lasted. Longer is never dimmer.
3. I can see every patch on every other coat, at its true brightness, but never my own coat until
   morning, when I'm told it. Until then, no coat that I'm shown names a part of me, or how long I
   touched anyone.
4. If I disconnect, my goat sleeps where it is and goes on sheltering the others.
5. No goat is ever harmed: nobody is shoved, stood on or put off the wagon. Only my own command
   moves me, which for an offer to swap is when it's agreed to. Nobody moves a sleeper.
6. If I'm the only one awake, there's a stray kid for company.
7. If I ask to ride with a friend, I board their wagon, or I'm told why not and board nothing.
8. Nobody is put in a friends' wagon without asking for it, by `with` or by `again`.
9. If I'm aboard when a friends' wagon leaves, I get all 600 minutes. Waiting leaves no mark, and no
   other dawn ends my ride or shows me my coat.
10. A swap moves just those two goats, each to the other's spot.
11. One offer is good for one swap at most.
12. An offer or a refusal changes no place, lean or tuck.
13. Dawn accounts for every minute that a friend touched me, and never puts a friend in a patch
    after one who touched it for less.
14. If `take the wind for Bo` isn't refused, I'm the one keeping the wind off Bo.

## Other rules
- A night is 600 of the train's minutes, from 8 pm to 6 am. Contact is counted as each one ends, so
  a touch that's over sooner may leave no mark.
- Minutes end at the same moments in every wagon, so the first one of a night may be short. So may
  the first of the 300 that a friends' wagon waits for.
- Standing side by side isn't contact. It can keep the wind off, but only leaning and tucking touch.
- Brightness is measured against the whole night, so the same contact is equally bright on anyone,
  and a goat that boards late can't get a white patch.
- A patch is faint under 45 minutes, pale under 150, cream under 300, and white from then on.
  Friends who cover the same part add up.
- A patch tells each friend once, with their total time on it, longest first. A chin that lay on
  several parts of one friend gives them all, longest first. Ties may go either way. A friend after
  the third who had under 45 minutes is only named, as "a little of" the patch.
- In `look NAME`, for a kid too, a patch that I alone made is "thanks to you". One that I share is
  told from the others' contacts alone, and ends "Some of it is thanks to you." My share still
  counts toward its brightness. The news of a lean does say where a chin lands.
- Dawn and `look` tell a time to the minute under 50, and then to the nearest hour. Over five hours
  is "most of the night", from nine and a half it's "nearly all night", and ten is "all night".
- A chin lands on the shoulder from the side, the neck from in front, and the hips from behind.
  Goats that lean on each other also touch flank to flank, or chest to rump. A tuck covers the
  goat's belly and the kid's back.
- `lean on a neighbour`, or `my neighbour`, in either spelling, is plain `lean`, which picks the
  nearest player, or else a kid. `let go` is `stand`, and `get out of the wind` is `shelter`.
  `look at Bo's coat` is `look Bo`, with a straight or a curly apostrophe.
- `shuffle` and `shuffle about` move nobody, and ask which way.
- A goat leans on one friend and tucks in one kid at most. Moving out of reach ends either.
- A swap is with a goat one step away, and not diagonally. Leans and tucks between the two go on.
- A kid swaps at once, even from under someone's chin, unless another goat has it tucked in.
- An offer to swap is heard only by its two players, and again if it's repeated. It has no time
  limit. It lapses silently if either moves, even to another spot in reach, or if its maker offers
  to someone else. A refused command leaves it standing.
- A sleeper can be offered a swap, and can agree after waking, but isn't told of it. Sleep doesn't
  end an offer, but until its maker wakes, agreeing gets "Ada is asleep, and can't swap places now."
- `swap` refuses an unknown name, yourself and the herder as `lean` does, then a goat that isn't next
  to you, and then another's kid. With no name it asks "Swap with whom?", as do `swap with`,
  `swap places with` and, unless a goat in the wagon is called Places, `swap places`. So it does for
  `a neighbour` or `my neighbour`, in either spelling.
- The wind shifts every 40 to 80 minutes. The first goat that it reaches in a row or column takes it
  for all behind, and gets three times the dust on that side.
- `for NAME` or `off NAME` may follow any `take` phrase for `windward`, and moves you to the free
  spot nearest that goat from which you take the wind for it. An unknown name, yourself and the
  herder are refused as for `lean`. It's also refused if you're taking the wind for that goat
  already, or there's no such spot. With any other ending, except the "side" of "windward side", the
  line isn't understood. Small words such as "in" and "up" are skipped, as in every command.
- Warmth is only a feeling, from shivering to snug. A kid needs tucking in to be warm.
- `tuck in a shivering kid` is `tuck NAME` for the nearest kid that's shivering. If none is, it's
  plain `tuck`, which picks the nearest that isn't tucked in.
- A wagon has a kid for every three players, and another turns up if sleepers have them all.
- A kid on its own goes to lean on someone about every 20 minutes, and prefers a player who's awake.
  Three sights a night make kids wriggle out, unless they're with a sleeper.
- If a lone player tucks in a kid that has no room beside it and can't come to them, both move to
  the nearest two spots that are side by side. With others awake, that tuck is refused.
- If kids look for company and none can get to a lone player, that player is told to type `tuck`,
  with the name of the kid that it would take, unless it would be refused. It's said again only
  after a kid has leaned on them or been tucked in, another player in the wagon has been awake, or
  they've slept and woken, however briefly. Taking over a goat that's awake with `wake TAG` isn't a
  sleep.
- The floor has 20 spots, so ten or more other goats who stand just so can leave a lone player no
  room to tuck. The sleepers still aren't moved.
- A wagon takes 8 players, asleep or awake, and can't see any other. Public wagons fill one after
  another, and share the clock, the wind and the sights. A friends' wagon has its own.
- A waiting wagon has a wind, which doesn't shift. Its kids turn up as usual, but don't wander.
  Anyone aboard can type `depart`, and it leaves by itself even if everyone is asleep.
- Boarding checks the newcomer's own name, then the friend and their wagon, then the address's limit
  and then the train's. Nobody else hears of a refusal.
- A refused `again` gives the reason and dawn's two lines on what to type, and the player can still
  `look`, or try any `again`. Only if their own name is taken are they asked for another.
- At most 1,600 players are aboard at once, and 200 from one address, in any number of wagons. A
  goat gives up its name and its place in both counts at its own dawn.
- After a night in a friends' wagon, the first of its players to board by plain `again` starts a new
  one. The others' plain `again` boards that, waiting or moving, even if they came back by their
  tags, and is refused if it's full. Once it has arrived, the next of them starts another. A wagon
  that's started by `again with friends` is separate. After a public night, plain `again` is public.
- A name is up to 12 visible letters, and is unique among all who are aboard anywhere, whatever its
  case by Unicode's default rules. Commands such as Depart and Swap, the kids' names, and words such
  as With, Friends, Herder, Neighbour and Neighbor can't be used.
- A name is shown with a capital. Wherever a goat is named, it's found both as its player typed it
  and as it's shown, so Işıl is found as `ışıl`.
- Each letter of a name can carry up to four combining marks, counted in composed form, and they
  don't count toward the 12. A name can't begin with a mark, or have one that encloses or is
  invisible, which we take to mean one that Unicode calls default ignorable.
- Lookalike names are allowed, such as Ada with a Cyrillic А. So is boarding a second goat to look
  at your first.
- A player comes back by their tag. A name isn't enough, since everyone can see it.
- Each night has a new tag, which fetches that night's coat. A public tag lasts until the next public
  train arrives. One from a friends' wagon lasts until 1,600 players have arrived in later friends'
  wagons. Of wagons that arrive in the same minute, the one that left later is the later.
- A wrong tag ends the connection. A right one ends any other connection to that goat in mid-ride.
- There's no chat, so nobody can tell you about your coat.
- After a burst of 20 lines, a player's are read at four a second. That's counted for the goat, over
  all its connections, and `wake TAG` counts as a line.
- A connection is ended for a line over 512 bytes, for falling 64 KB behind, or for five silent
  minutes before it first boards.
