# Notes

## Open questions about the spec
None.

## Rules that must always hold
1. Every bone is in exactly one place. None is lost or doubled, and no mouth or hole holds two.
2. A dog's beliefs change only through what it sees or digs up.
3. No dog, mine included, counts a witness whom it couldn't see itself at the time.
4. Nobody can tell a fake burial from a real one by watching it.
5. The computer dogs don't cheat. They act on their own beliefs, under the same rules as I do.
6. The reveal tells the truth: it lists every cache, and calls a belief mistaken just when it is.
7. Until the reveal, what I'm shown depends only on what my dog has seen.
8. A cache of mine is marked `x` only if every dog that I counted there, as a passer-by or as watching
   a burial or a fake, or that I watched seem to bury there, has since, to my knowledge, seen that hole
   dug out.
9. The reveal gives every misjudged witness once, and no others, and no two of its rows contradict
   each other.
10. Loose earth tells a dog only that someone dug there that day: never who, nor whether there's a bone.
11. No dog notices loose earth that isn't there, or from more than one square away.
12. No dog counts a passer-by whom it couldn't see, or at a square that it didn't know to be loose.
13. No bone counts twice in my score. Moving a bone between my mouth and my cache leaves it alone, as
    long as that hole holds what I think it does.
14. The score at nightfall is the one on the next morning's first map.
15. Showing the score costs no turn, interrupts no order and changes no dog's moves.
16. A `dig` order never picks up a find.
17. Whenever a bone stops counting in my score, that turn's lines name it, and tell nothing that my dog
    hasn't seen.

## Other rules
The game's `help` gives the main ones. These add to it:
- You move first in each turn, then Mabel, then Otto. Dogs may share a square.
- A turn is told in this order: what you did, the loose earth that you noticed, who came into sight,
  what the others did, who is nosing around your caches, and the finds. Lines of noticing or of nosing
  go in the notes' order of squares, and then Mabel before Otto. Both interrupt any order but `rest`.
- The yard has long grass, which hides a dog without blocking its view, so sight isn't always mutual.
- A line of sight that only grazes a corner is clear, and a dog may step diagonally past a corner.
- Nobody can dig in long grass, or at a landmark.
- Burying in a hole that's already full swaps the bones. To an onlooker it's just a burial.
- A fake only scratches the surface, so it neither disturbs nor discovers a bone below. The
  faker learns nothing of what's in that hole.
- An onlooker does see which bone is picked up or dug up, and sees when a hole is empty.
- Finds that nobody fetches pile up, and the best is on top.
- A dog that digs up, turns up or watches another dig up a bone stops believing that it's at a landmark.
  That landmark is `not checked` until it's next in sight, and the find is no mistake in the reveal.
- At night the dogs go back to their kennels, and keep what they're carrying.
- A dog counts as a witness anyone whom it can see, and who has a clear line to the digging, however
  far off. So it may count one who made nothing out, and may miss one in the long grass.
- A dog that you watched seem to bury, or counted at anyone's burial or fake, is a witness to any cache
  that you later make on that square, even by a swap or on another day. That ends only when you see it
  `dig` there, or count it at anyone's `dig` there, whether or not a bone comes up.
- Those earlier witnesses show only in the mark and the notes of your own caches. The line that tells
  of a digging, and the reveal's "seen by", speak of that digging alone, and never count its digger.
- The notes name a new cache's witnesses as Mabel and then Otto. One that's added later goes last.
- Every digging leaves loose earth until nightfall. A dog on or beside the square notices it, unless it
  already knows that it's loose: it did or watched a digging there, or noticed it, that day.
- Noticing puts a suspicion (`o`) in place of whatever the dog thought, even a `?` or an older suspicion.
  That lasts until it buries or digs there, or watches another's digging there. Its note gives the latest
  noticing and names nobody, even after your own fake there.
- Noticing over its own cache leaves a dog believing in its bone, but the cache counts as seen (`X`) for
  as long as it lasts. If that bone turns up elsewhere, the cache is forgotten and leaves no suspicion.
- A dog counts as a passer-by any dog that it sees on or beside a square that it knows is loose, unless
  it saw that dog digging there, or already counted it there in any way, that day. A passer-by is a
  witness to its cache there, present or later, as if it had watched a fake. The note on a `?` doesn't
  name passers-by.
- Nosing is told when a passer-by is a new witness to a cache that you have at that moment, even if the
  cache is dug up later in the same turn.
- A computer dog that has dug up nothing twice in a day, where it saw one dog burying, ignores that
  dog's burials until the next morning. Finding nothing under a suspicion counts against no dog.
- A computer dog never buries where it has noticed loose earth, on any day. It fakes only where it might
  bury, or the square would give the fake away.
- With an empty mouth, two digs and no other errand, a computer dog makes for the suspicion that's the
  shortest walk away, and digs there, whoever is in sight. Any other errand that comes up goes first.
- With no suspicion either, Mabel lies in the grass. Otto makes for the nearest diggable square that he
  hasn't been on or beside that day, picking among equals by chance. If there's none, he lies in the grass.
- A computer dog buries in another's sight only on the day's last turn, or once it has been watched
  with that bone for more than five turns (Mabel) or two (Otto). It counts as watched while it has a
  dog in sight, even if it's hidden itself.
- A computer dog fakes at most once with a bone before burying it.
- Otto may raid before he moves a cache that was seen, and neither dog sets out to move one with
  anyone in sight. So such a cache can stay put for days.
- The walk of a `dig` order goes round every landmark where you believe there's a find, by a shortest
  walk that does so. Other orders take a shortest walk, even over a find.
- A line that can't be obeyed costs no turn.
- An interrupted order is kept through any line that costs no turn. A new order or nightfall ends it.
- A note stays on one line, however long.
- `go` to your own square, and `follow` from where you lost that dog, are obeyed as a wait.
- Your score during the week goes by what your dog knows: your mouth, and your `x` and `X`.
- Every map during the week has your score on row 9 of its panel. The other dogs' wait for the reveal.
- If a digging that you do or watch shows that an `x` or `X` had lost its bone (the hole is empty, or
  holds another, or the bone comes up elsewhere), the next line is `Your antler (3) is gone from H4.`
  Two go in the notes' order. A bone that you see come out of its own hole gets no such line.
- If you watch another dog seem to bury over an `x` or `X`, the next line is `Your antler (3) may be gone
  from H4.` The hole becomes a `?`, so its bone stops counting, and no later digging gets such a line.
- That hole's note then has `Your antler (3) was here.`, before any witnesses. It keeps that, as a `?` or
  an `o`, until you bury there, do or watch a `dig` there, or see that bone come up elsewhere.
- Just before "Night falls", after all that's told of the last turn, a line gives your score and its
  change since the nightfall before, or from 0 on Monday. The day on which the week ends has no such line.
- The end of the input ends the week, as `quit` does, and shows the reveal.
- Each bone has a worth, and the richest dog wins. Equal scores tie.
- The reveal gives the beliefs about holes and finds that are wrong at the end. Each dog's section
  then ends with a row for each digging in the week and each witness to it that the dog misjudged, in
  the order of the diggings, and for one digging in the order you, Mabel, Otto.
- Such a row gives the square, the day and the turn, from 1 to 30. It says "dig" of a burial or a fake
  too, and calls the digger "me" if that's the dog whose thought it is.
- "My ham bone is here" is wrong once a thief has dug it up, even if the thief put it back.
- Where a dog wrongly thinks that there's a bone, the reveal blames the fake that it watched, unless
  a bone has been dug up there since.
- A suspicion is a mistake just if its hole is empty at the end. The reveal blames the last dig that
  brought a bone up there since the noticing, or else the last digging before the noticing.
- "Seen by" and the rows about misjudged witnesses speak only of watching a digging, not of passers-by.
- The reveal's map marks only the caches. Finds that are still lying about are listed below it.
