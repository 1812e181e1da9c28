# Reviews

## 2027-01-08, at f3fd30c (the running score)
No bug found. The owner has settled its three cases, and NOTES.md has the rules.

**Tried**
- 6,000 random weeks through the built program, with a player that fetches, buries, fakes, raids,
  follows, reuses holes and sometimes quits. After every line, the notes, the map's marks, the score
  and the nightfall's line were compared with a record kept from the printed news alone. Each reveal
  was checked for 21 bones, sums that add up, and mistakes that agree with its list of caches. Nothing
  disagreed, and nothing crashed.
- A fake over your cache, a theft that you miss, and burying twice in one hole.
- The smallest and largest seeds, and one out of range. Capitals, tabs, CR LF, a byte-order mark, a
  NUL, squares off the map, and a last line with no newline. Closed input, a folder as input, and the
  program piped into itself. A 1 GB line took 4.5 s, and 100,000 looks on Sunday took 0.8 s.

## 2027-01-08, at d668530 (the computer dogs, the reveal and long orders)
No bug found. The owner has settled its four cases, and NOTES.md has the rules.

**Tried**

The review above went by what the player is told, so this one looked at what goes on out of sight.
- 10,000 weeks, with players who spy from the grass, follow, fake over the others' caches, swap their
  bones, dig under their noses and quit in mid-day. An uncommitted copy logged every dog's moves, and
  the committed program printed the same text for each week.
- A separate model rebuilt all three dogs' beliefs from those moves. It agreed word for word with
  every dog's bones and mistakes in every reveal, and with each step that Mabel and Otto took to fetch,
  raid, rescue, follow a suspicion or prowl. Neither ever paced between two squares for ten turns.
- Their patience, which is the one place where the model differed. They count a turn as "watched" when
  they can see a dog, even from long grass, so under 1 burial in 100 came a little early (week 2090,
  `rest`: Otto at H3, on turn 19). The tests read NOTES.md that way too, so I don't call it a bug.
- Long orders, interrupted and carried on, with `look`, `notes`, `help` or a refused line in between.
  Each took a shortest walk and dug just once, but for two of those cases.
- A real terminal: Ctrl-D at the start and in the middle of a line, Ctrl-C, stopping and continuing,
  arrow keys, bad UTF-8 and pasted lines. Non-blocking input, a full output device, and bad options.
