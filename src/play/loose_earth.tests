// What you and the other dogs make of a digging that was missed.
import ../helpers { at, rows_under, square_on }
import ../session { Session, mind_of }
import ./player { alone_at_h4, near_ottos_diggings, pricked_ears, reply_to }

test "you notice loose earth when you step beside it, and not a step sooner" {
  var session = near_ottos_diggings()
  expect not reply_to(edit session, ["n"]).any(line => line.contains("notice"))
  expect reply_to(edit session, ["n"])
    == ["You notice loose earth at H2.", "You notice loose earth at I2."]
}

test "loose earth is marked and noted alike, and only the reveal tells the fake from the burial" {
  var session = near_ottos_diggings()
  _ = session.respond("n")
  map = session.respond("n")
  expect square_on(map, at("H2")) == " o " and square_on(map, at("I2")) == " o "
  expect session.respond("notes") == [
    "You believe:",
    "  H2  Monday afternoon: you noticed loose earth.",
    "  I2  Monday afternoon: you noticed loose earth.",
  ]

  _ = session.respond("quit")
  printed = session.finish()
  expect rows_under(printed, "What you got wrong")
    == [`  H2  "That loose earth hides a bone." Otto faked it on Monday morning.`]
}

test "noticing loose earth interrupts a walk" {
  var session = near_ottos_diggings()
  expect reply_to(edit session, ["n", "go h2"])
    == ["You notice loose earth at H2.", "You notice loose earth at I2.", pricked_ears]
  expect reply_to(edit session, [""]) == [] and mind_of(session).view.body.spot == at("H2")
}

test "a fake that nobody watched still draws a dog to dig, and no cache means no nosing" {
  var session = alone_at_h4()
  _ = session.respond("fake")
  for _ in 0..8 {
    expect not session.respond("wait").any(line => line.contains("nosing"))
  }

  expect reply_to(edit session, ["wait"])
    == ["Mabel digs at H4, and finds nothing. Otto may have seen."]
}

test "the help explains loose earth and its mark" {
  var session = Session(3)
  help = session.respond("help").join("\n")
  expect help.contains("leaves loose earth until nightfall") and help.contains("  o  loose earth")
}
