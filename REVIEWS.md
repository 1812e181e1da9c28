# Reviews

## 2027-01-08, at f3fd30c (the running score)
No bug found. There are three cases for the owner to decide, below.

**Tried**
- 6,000 random weeks through the built program, with a player that fetches, buries, fakes, raids,
  follows, reuses holes and sometimes quits. After every line, the notes, the map's marks, the score
  and the nightfall's line were compared with a record kept from the printed news alone. Each reveal
  was checked for 21 bones, sums that add up, and mistakes that agree with its list of caches. Nothing
  disagreed, and nothing crashed.
- A fake over your cache, a theft that you miss, and burying twice in one hole.
- The smallest and largest seeds, and one out of range. Capitals, tabs, CR LF, a byte-order mark, a
  NUL, squares off the map, and a last line with no newline. Closed input, a folder as input, and the
  program piped into itself. A 1 GB line took 4.5 s, and 100,000 looks on Sunday took 0.8 s.

**For the owner to decide**

Each case starts a new game, and commas part the lines to type. The first two are the gap that
NOTES.md opens with. They're deliberate, but they go against the ticket's words, and rule 13 in
NOTES.md still says "never".

1. **A fake takes points off your score, and digging up your own bone puts them back.**
   Week 264: `n`, `n`, `n`, `bury i6`, `rest`, `rest`, `dig i6`. On Tuesday Otto fakes over your
   venison shin, and you read `You end Tuesday with 0 points, down 4.` You've lost nothing: `quit` there,
   and the reveal gives you 4. `notes` no longer says that you ever had a bone at I6. The `dig` then
   takes the score from 0 to 4. By the ticket it's 4 throughout, since "moving a bone between my mouth
   and my own cache never changes it". But a score that's always true would tell a fake from a swap
   (rule 4). In 72 of the 6,000 weeks, the last score left out such a bone. Should a cache go on
   counting, and stay in the notes, until you know that it's gone?
2. **A theft that you miss stays in your score, and burying a bone can then lower it.**
   Week 0: `n`, `n`, `n`, `bury h4`, two empty lines, `a9`, two empty lines, `rest`, `n`, `n`, `n`,
   `bury h4`. The antler is stolen out of your sight, and still counts. The last line prints only
   `You bury the fish bone at H4. You see nobody.`, and the score falls from 4 to 1, with no word
   that the antler was gone. By the ticket it falls at the theft, but that would announce the theft
   (rule 7). In 2,699 of the 6,000 weeks, the player ended up believing in a cache that had been
   robbed. Is that the score that you want, and should the burial say that the hole was empty?
3. **One screen can show a bone in two places.**
   Week 4359: `gate`, `watch`, four empty lines, `dig k5`. You dig up the biscuit bone, and are "with
   the biscuit bone (1)", while the panel still says `door  H1  biscuit bone (1)` and the map has `!`
   there. The reveal then lists "The biscuit bone is by the door." as your mistake, though you're
   carrying it. This follows README.md (a dog keeps what it last saw at a landmark), but it can send
   you on a wasted walk, and a cache is forgotten when its bone turns up elsewhere. Should a find be
   forgotten too? It's rare: your own bone was also shown at a landmark in about 1 week in 1,000.

## 2027-01-08, at d668530 (the computer dogs, the reveal and long orders)
No bug found. There are four more cases for the owner to decide. The three above are still open.

**Tried**

The review above went by what the player is told, so this one looked at what goes on out of sight.
- 10,000 weeks, with players who spy from the grass, follow, fake over the others' caches, swap their
  bones, dig under their noses and quit in mid-day. An uncommitted copy logged every dog's moves, and
  the committed program printed the same text for each week.
- A separate model rebuilt all three dogs' beliefs from those moves. It agreed word for word with
  every dog's bones and mistakes in every reveal, and with each step that Mabel and Otto took to fetch,
  raid, rescue, follow a suspicion or prowl. Neither ever paced between two squares for ten turns.
- Their patience, which is the one place where the model differed. They count a turn as "watched" when
  they can see a dog, even from long grass, so under 1 burial in 100 came a little early (week 2090,
  `rest`: Otto at H3, on turn 19). The tests read NOTES.md that way too, so I don't call it a bug.
- Long orders, interrupted and carried on, with `look`, `notes`, `help` or a refused line in between.
  Each took a shortest walk and dug just once, but for cases 1 and 4 below.
- A real terminal: Ctrl-D at the start and in the middle of a line, Ctrl-C, stopping and continuing,
  arrow keys, bad UTF-8 and pasted lines. Non-blocking input, a full output device, and bad options.

**For the owner to decide**

Each case starts a new game, and commas part the lines to type.

1. **A raid can be called off by its own route, with no word of it.**
   Week 4: `rest`, `dig h4`. The walk crosses the bench, prints `You pick up the drumstick (1) at H6.`
   and stops. Nothing says that the order is dropped, and an empty line then spends a turn waiting.
   You can't `dig` until you've spent a dig on the drumstick. After the `rest`, typing `n`, `n`, `nw`,
   `ne`, `n`, `dig` is just as short, and gets Otto's bone. A test shows that the dropping is deliberate,
   but `help` says only "walk there", and NOTES.md has no line on it. It happened in 1,366 of the
   10,000 weeks. Should the walk go round a find, or the game say that it has given up?
2. **A cache is marked `x` though you know that another dog knows the hole, or see it beside the hole.**
   Week 1626: `n` three times, `watch` three times, `bury d2`, `rest`, `rest`, `quit`. You swap your
   bone for one that you watched Mabel bury. D2 is `x`, and she comes back and takes yours. In 71 such
   swaps that were marked `x`, the hole's first owner took the bone by the next day's end in 64.
   Week 81: `n` three times, `watch` twice, `bury d3`, `wait`, `e`. You saw Mabel digging at D3 that day,
   and now she stands beside your fresh cache there, in plain sight. It stays `x`, and no nosing is told.
   Both follow NOTES.md and the earlier tickets, where no dog is a witness to its own digging. But `help`
   promises `X` if you "see a dog nosing around it on a day when you know that the earth there is loose",
   with no exception. Should the earlier digger count, or `help` say that it doesn't?
3. **A computer dog's fake can often be told from its burial, by their order.**
   Week 4: `rest`. Otto seems to bury at I6 and then at J6, and the bone is at J6. A dog never fakes twice
   with one bone: all 33,558 watched burials that followed a fake were real. When it had you in sight,
   its first digging with a bone was a fake 78 times in 100. Each digging looks the same, so rule 4
   holds, but a player who learns to raid the second hole is seldom fooled. Should they vary it?
4. **Two orders that have nowhere to go still cost a turn.**
   Week 353: `go h9`, where you already stand, leaves 29 turns. Week 8532: `go n8`, `follow otto`, an
   empty line, `follow otto`. You've already been told `You've lost sight of Otto.`, and the last line
   spends a turn standing still to say so again. NOTES.md has "A line that can't be obeyed costs no
   turn", though these may fairly count as obeyed. Should they be free?
