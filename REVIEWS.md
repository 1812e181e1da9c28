# Reviews

## 2027-01-08, at f3fd30c (the running score)
No bug found. There are three cases for the owner to decide, below.

**Tried**
- 6,000 random weeks through the built program, with a player that fetches, buries, fakes, raids,
  follows, reuses holes and sometimes quits. After every line, the notes, the map's marks, the score
  and the nightfall's line were compared with a record kept from the printed news alone. Each reveal
  was checked for 21 bones, sums that add up, and mistakes that agree with its list of caches. Nothing
  disagreed, and nothing crashed.
- A fake over your cache, a theft that you miss, and burying twice in one hole.
- The smallest and largest seeds, and one out of range. Capitals, tabs, CR LF, a byte-order mark, a
  NUL, squares off the map, and a last line with no newline. Closed input, a folder as input, and the
  program piped into itself. A 1 GB line took 4.5 s, and 100,000 looks on Sunday took 0.8 s.

**For the owner to decide**

Each case starts a new game, and commas part the lines to type. The first two are the gap that
NOTES.md opens with. They're deliberate, but they go against the ticket's words, and rule 13 in
NOTES.md still says "never".

1. **A fake takes points off your score, and digging up your own bone puts them back.**
   Week 264: `n`, `n`, `n`, `bury i6`, `rest`, `rest`, `dig i6`. On Tuesday Otto fakes over your
   venison shin, and you read `You end Tuesday with 0 points, down 4.` You've lost nothing: `quit` there,
   and the reveal gives you 4. `notes` no longer says that you ever had a bone at I6. The `dig` then
   takes the score from 0 to 4. By the ticket it's 4 throughout, since "moving a bone between my mouth
   and my own cache never changes it". But a score that's always true would tell a fake from a swap
   (rule 4). In 72 of the 6,000 weeks, the last score left out such a bone. Should a cache go on
   counting, and stay in the notes, until you know that it's gone?
2. **A theft that you miss stays in your score, and burying a bone can then lower it.**
   Week 0: `n`, `n`, `n`, `bury h4`, two empty lines, `a9`, two empty lines, `rest`, `n`, `n`, `n`,
   `bury h4`. The antler is stolen out of your sight, and still counts. The last line prints only
   `You bury the fish bone at H4. You see nobody.`, and the score falls from 4 to 1, with no word
   that the antler was gone. By the ticket it falls at the theft, but that would announce the theft
   (rule 7). In 2,699 of the 6,000 weeks, the player ended up believing in a cache that had been
   robbed. Is that the score that you want, and should the burial say that the hole was empty?
3. **One screen can show a bone in two places.**
   Week 4359: `gate`, `watch`, four empty lines, `dig k5`. You dig up the biscuit bone, and are "with
   the biscuit bone (1)", while the panel still says `door  H1  biscuit bone (1)` and the map has `!`
   there. The reveal then lists "The biscuit bone is by the door." as your mistake, though you're
   carrying it. This follows README.md (a dog keeps what it last saw at a landmark), but it can send
   you on a wasted walk, and a cache is forgotten when its bone turns up elsewhere. Should a find be
   forgotten too? It's rare: your own bone was also shown at a landmark in about 1 week in 1,000.
