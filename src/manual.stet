// The game's own account of its rules.

pub const welcome = """
  WHO SAW ME BURY IT

  You share the yard with Mabel, who worries, and Otto, who has no shame. Each
  dawn, bones turn up at three of the four landmarks (+). Fetch them, hide them,
  and steal what you see hidden. The richest dog on Sunday night wins.

  Try "go bench" or "go door", then "bury e9", "fake" or "watch". Or "help".
  """

pub const help = """
  Commands
    go c4, go bin    walk to a square or a landmark (you can leave out "go")
    n, ne, e ...     take one step
    bury, bury c4    bury your bone here, or walk there and bury it
    fake, fake c4    pretend to; nobody can see whether you have a bone
    dig, dig c4      dig up whatever is there
    follow otto      stay on a dog's heels
    wait             stay put for a turn
    watch            stay put until a dog turns up or does something
    rest             stay put until nightfall
    (an empty line)  carry on after an interruption, or else wait
    look, notes      show the yard, or the holes that you know of (no turn)
    quit             end the week now, and see the reveal
  The map
    (@) you    (M) Mabel    (O) Otto    +  a landmark    !  one with a find
    ### hedge  [=] shed     ''' long grass               .  earth in sight
    x  your cache    X  one that may have been seen    ?  someone else's?
    o  loose earth that you noticed, which may hide a bone
  The rules
    A day has 30 turns and 6 digs. To bury, fake or dig takes one of each.
    You carry one bone at a time, and pick a find up by stepping on it.
    Hedges and sheds block the view. In long grass you can see out, but only a
    dog right next to you can see you. Digging can be made out from 5 squares.
    Any digging, even a fake, leaves loose earth until nightfall. It all looks
    alike, and a dog notices it only from that square or the eight around it.
    Your cache is marked X if you notice loose earth over it, or see a dog
    nosing around it on a day when you know that the earth there is loose.
    It's X too if you watched a dog seem to bury something on that square
    before, unless you know that it has seen the hole dug out since.
    A bone counts for the dog who carries it, or who buried it last.
    Your score is beside the map, on row 9, and is told at nightfall. It counts
    the bone in your mouth and your caches (x and X), as far as your dog knows.
    A theft that you missed shows only when you find out, or in the reveal.
  """
