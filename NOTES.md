# Notes

## Open questions about the spec
None.

## Rules that must always hold
1. Every bone is in exactly one place. None is lost or doubled, and no mouth or hole holds two.
2. A dog's beliefs change only through what it sees or digs up.
3. No dog, mine included, counts a witness whom it couldn't see itself at the time.
4. Nobody can tell a fake burial from a real one by watching it.
5. The computer dogs don't cheat. They act on their own beliefs, under the same rules as I do.
6. The reveal tells the truth: it lists every cache, and calls a belief mistaken just when it is.
7. Until the reveal, what I'm shown depends only on what my dog has seen.
8. A cache of mine is marked `x` only if every dog that I counted there, as a passer-by or as watching
   a burial or a fake, or that I watched seem to bury there, has since, to my knowledge, seen that hole
   dug out.
9. The reveal gives every misjudged witness once, and no others, and no two of its rows contradict
   each other.
10. Loose earth tells a dog only that someone dug there that day: never who, nor whether there's a bone.
11. No dog notices loose earth that isn't there, or from more than one square away.
12. No dog counts a passer-by whom it couldn't see, or at a square that it didn't know to be loose.
13. No bone counts twice in my score. Moving a bone between my mouth and my cache leaves it alone, as
    long as that hole holds what I think it does.
14. The score at nightfall is the one on the next morning's first map.
15. Showing the score costs no turn, interrupts no order and changes no dog's moves.
16. A `dig` order never picks up a find.
17. Whenever a bone stops counting in my score, that turn's lines name it, and tell nothing that my dog
    hasn't seen.

## Other rules
These add to SPEC.md, README.md and the game's `help`.

### The yard
- You move first in each turn, then Mabel, then Otto. Dogs may share a square. At night they go back to
  their kennels, keep what they're carrying, and forget where they last saw each other.
- A line of sight that only grazes a corner is clear, and a dog may step diagonally past a corner.
- Nobody can dig in long grass, or at a landmark.
- Burying in a full hole swaps the bones, and looks like any burial. A fake shows the faker nothing of
  what's below. An onlooker does see which bone is picked up or dug up, and when a hole is empty.
- Finds that nobody fetches pile up, with the best on top. A dog believes in the find that it last saw at
  a landmark, unless it sees that bone come out of a hole. The landmark is then `not checked` until it's
  next in sight.

### Orders
- A line that can't be obeyed costs no turn. `go` to your own square, and `follow` from where you lost
  that dog, are obeyed as a wait.
- An order takes a shortest walk, and only `dig` goes round the finds.
- An interrupted order is kept through any line that costs no turn. A new order or nightfall ends it.

### Witnesses
- At a digging, a dog counts any bystander whom it can see, and who has a clear line to the square,
  however far off. It doesn't count a dog as a passer-by if it saw that dog digging there, or already
  counted it there in any way, that day.
- A dog that you watched seem to bury, or counted at anyone's burial or fake or as a passer-by, is a
  witness to any cache that you later make on that square, even by a swap or on another day. That ends
  only when you see it `dig` there, or count it at anyone's `dig` there, whether or not a bone comes up.
- Earlier witnesses and passers-by show only in the mark and the note of your own cache. The note on a `?`
  names only onlookers. The line that tells of a digging, and the reveal's "seen by" and misjudged
  witnesses, speak only of watching that one digging, and never count its digger.
- The notes name a new cache's witnesses as Mabel and then Otto. One that's added later goes last.

### Loose earth
- A dog doesn't notice earth that it already knows is loose, because it did or watched a digging there,
  or noticed it, that day.
- A suspicion replaces even a `?` or an older suspicion. It lasts until the dog buries or digs there, or
  watches another's digging there. Its note gives the latest noticing and names nobody, even after your
  own fake there.
- If a disturbed cache's bone turns up elsewhere, the cache is forgotten and leaves no suspicion.

### The news and the notes
- A turn is told in this order: what you did, the loose earth that you noticed, who came into sight,
  what the others did, who is nosing around your caches, and the finds.
- The notes go by column and then by row, each on one line, however long. Lines of noticing, of nosing
  and of the bones lost at one digging go in that order too, and then Mabel before Otto.
- Nosing is told when a passer-by is a new witness to a cache that you have at that moment, even if it's
  dug up later in the same turn. Nosing and noticing interrupt any order but `rest`.
- If a digging that you do or watch shows that an `x` or `X` had lost its bone (the hole is empty, or
  holds another, or the bone comes up elsewhere), the next line is `Your antler (3) is gone from H4.`
  A bone that you see come out of its own hole gets no such line.
- If you watch another dog seem to bury over an `x` or `X`, the next line is `Your antler (3) may be gone
  from H4.` The hole becomes a `?`, so no later digging gets such a line. Its note has `Your antler (3)
  was here.` before any witnesses, as a `?` or an `o`, until you bury there, do or watch a `dig` there,
  or see that bone come up elsewhere.
- The day's score comes after all that's told of its last turn, just before "Night falls". Its change is
  since the nightfall before, or from 0 on Monday. The day on which the week ends has no such line.

### The computer dogs
- One that has dug up nothing twice in a day, where it saw one dog burying, ignores that dog's burials
  until the next morning. Finding nothing under a suspicion counts against no dog.
- It fakes at most once with each bone before burying it, and only where it might bury, or the square
  would give the fake away.
- It buries in another's sight only on the day's last turn, or once it has been watched with that bone
  for more than five turns (Mabel) or two (Otto). It counts as watched while it has a dog in sight, even
  if it's hidden itself.
- With an empty mouth and two digs, it sets out to move a cache that's disturbed or has a witness, but
  only with nobody in sight, and Otto may raid first. So such a cache can stay put for days.
- With an empty mouth, two digs and no other errand, it makes for the suspicion that's the shortest walk
  away, and digs there, whoever is in sight. Any other errand that comes up goes first.
- With no suspicion either, Mabel lies in the grass. Otto makes for the nearest diggable square that he
  hasn't been on or beside that day, picking among equals by chance. If there's none, he lies in the grass.

### The reveal
- Its map marks only the caches. Finds that are still lying about are listed below it.
- Each dog's mistakes start with its beliefs about holes and finds that are wrong at the end. A suspicion
  is wrong just if its hole is empty. "My ham bone is here" is wrong once a thief has dug it up, even if
  the thief put it back.
- For a wrong `?`, it blames the fake that the dog watched, unless a bone has been dug up there since.
  For a wrong suspicion, it blames the last dig that brought a bone up there since the noticing, or else
  the last digging before the noticing.
- The misjudged witnesses follow, in the order of the diggings, and for one digging in the order you,
  Mabel, Otto. Each row gives the square, the day and the turn, from 1 to 30. It says "dig" of a burial
  or a fake too, and calls the digger "me" if that's the dog whose thought it is.
