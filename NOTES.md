# Notes

## Open questions
- **Is standing next to a goat contact?** We say no. It can keep the wind off, but only leaning and
  tucking touch, so every patch was somebody's choice.
- **Is brightness measured against the whole night, or a goat's own time aboard?** The whole night,
  so the same contact is equally bright on anyone. A goat that boards late can't get a white patch.
- **May a player who disconnected come back?** We say yes, with the ear tag that they were given. A
  name isn't enough, since everyone can see it.

## Rules that must always hold
1. Every clean patch on my coat is where the goat that it names really touched me, and dust settles
   on every part of me that nobody is covering.
2. A patch's brightness comes only from how long the contact lasted. Longer is never dimmer.
3. I can see everyone else's coat, but never my own until morning, when I'm told it.
4. If I disconnect, my goat sleeps where it is and goes on sheltering the others.
5. No goat is ever harmed: nobody is shoved, stood on or put off the wagon.
6. If I'm the only one awake, there's a stray kid for company.
