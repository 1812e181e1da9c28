// Who counts as a witness to your cache, and how you're told.
import ../helpers { at, square_on }
import ../session { Session, mind_of }
import ./player { alone_at_h4, at_h5, reply_to, wait_for }

test "a dog who watched your fake is a witness to the cache that you later make there alone" {
  var session = at_h5(week: 1)
  _ = session.respond("fake")
  wait_for(edit session, turns: 5)
  expect reply_to(edit session, ["bury"]) == ["You bury the biscuit bone at H5. You see nobody."]
  expect session.respond("notes")
    .has("  H5  Monday afternoon: your biscuit bone (1). Mabel may have seen.")
  expect square_on(session.respond("s"), at("H5")) == " X "
  expect session.finish().has("  H5  biscuit bone (1)   buried Monday afternoon, seen by nobody")
}

test "a dog who missed your digging the bone up is still a witness when you put it back" {
  var session = at_h5(week: 1)
  _ = session.respond("bury")
  wait_for(edit session, turns: 5)
  expect reply_to(edit session, ["dig", "bury", "notes"])
    .has("  H5  Monday afternoon: your biscuit bone (1). Mabel may have seen.")
}

test "a dog who watched you dig the bone up is no witness when you put it back" {
  var session = at_h5(week: 1)
  _ = reply_to(edit session, ["bury", "dig"])
  wait_for(edit session, turns: 4)
  expect reply_to(edit session, ["bury", "notes"])
    .has("  H5  Monday afternoon: your biscuit bone (1).")
}

test "a dog whom you saw find the hole empty is no witness to your later cache" {
  var session = at_h5(week: 2)
  _ = session.respond("fake")
  wait_for(edit session, turns: 17)
  expect reply_to(edit session, ["bury", "notes"])
    .has("  H5  Monday evening: your mutton shank (3).")
}

test "the dog whose bone you swap for yours is a witness to that cache" {
  var session = Session(1626)
  expect reply_to(edit session, ["n", "n", "n", "watch", "watch", "watch", "bury d2"])
    .has("You bury the duck wing at D2, and turn up the marrowbone (5). You see nobody.")
  expect session.respond("notes") == [
    "You believe:",
    "  D2  Monday afternoon: your duck wing (1). Mabel may have seen.",
    "  G1  Monday morning: Mabel seemed to bury something.",
  ]

  _ = session.respond("rest")
  expect square_on(session.look(), at("D2")) == " X "
}

test "a dog who seemed to bury yesterday is a witness there, unless you saw him dig it out" {
  (line, note) = each(
    ("bury i6", "  I6  Tuesday morning: your drumstick (1). Otto may have seen."),
    ("bury j6", "  J6  Tuesday morning: your drumstick (1)."),
  )
  var session = Session(4)
  expect reply_to(edit session, ["rest", "n", "n", "n", line, "notes"]).has(note)
}

test "the help says that a hole's earlier digger makes a cache X" {
  var session = Session(3)
  expect session.respond("help").join("\n").contains("X too if you watched a dog seem to bury")
}

test "a dog whom you see beside your new cache is nosing around it, and you're told so once" {
  var session = alone_at_h4()
  expect reply_to(edit session, ["bury"])[0] == "You bury the T-bone at H4. You see nobody."
  wait_for(edit session, turns: 6)
  expect reply_to(edit session, ["wait"])
    == ["Otto comes into sight at J6.", "Mabel is nosing around your cache at H4."]
  expect mind_of(session).view.spot_of(:mabel) == at("G3")
  expect session.respond("notes").has("  H4  Monday morning: your T-bone (3). Mabel may have seen.")
  expect not reply_to(edit session, ["wait"]).has("Mabel is nosing around your cache at H4.")
  expect reply_to(edit session, ["wait"])
    .has("Mabel digs up the T-bone (3) at H4. Otto may have seen.")
}

test "a dog who is hidden beside your cache isn't counted until you see her" {
  var session = alone_at_h4()
  _ = reply_to(edit session, ["bury", "s"])
  for _ in 0..6 {
    expect not session.respond("wait").any(line => line.contains("nosing"))
  }

  expect square_on(session.look(), at("H4")) == " x "
  expect session.respond("notes").has("  H4  Monday morning: your T-bone (3).")
  expect reply_to(edit session, ["wait"])
    == ["Mabel comes into sight at H4.", "Mabel is nosing around your cache at H4."]
}

test "a note names the dogs who nosed around your cache in the order that they came" {
  var session = at_h5(week: 4)
  _ = session.respond("bury")
  turns = List.filled_by(10, _ => session.respond("wait"))
  ottos = turns.find_where(told => told.has("Otto is nosing around your cache at H5."))
  expect ottos is some(turn) and turns[turn + 1].has("Mabel is nosing around your cache at H5.")
  expect session.respond("notes")
    .has("  H5  Monday morning: your rubber bone (1). Otto and Mabel may have seen.")
}

test "a theft under your nose has the third dog as its witness, and the map shows all three" {
  var session = at_h5(week: 21)
  _ = session.respond("bury")
  wait_for(edit session, turns: 9)
  reply = session.respond("wait")
  expect reply.has("Otto digs up the T-bone (3) at H5. Mabel may have seen.")
  expect square_on(reply, at("H5")) == "@MO"
}
