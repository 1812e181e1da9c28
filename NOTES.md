# Notes

## Open questions about the spec
- "Never counts a witness whom it couldn't see itself" only bites if one dog can see another
  without being seen. The spec names nothing that allows it, so the yard also has long grass, which
  hides a dog without blocking its view.
- The spec doesn't say who wins. Here each bone has a worth, and the richest dog wins.

## Rules that must always hold
1. Every bone is in exactly one place. None is lost or doubled, and no mouth or hole holds two.
2. A dog's beliefs change only through what it sees or digs up.
3. A computer dog never counts a witness whom it couldn't see itself.
4. Nobody can tell a fake burial from a real one by watching it.
5. The computer dogs don't cheat. They act on their own beliefs, under the same rules as I do.
6. The reveal tells the truth: it lists every cache, and calls a belief mistaken just when it is.
