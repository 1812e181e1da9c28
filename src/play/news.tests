// What you're told of a turn, and in what order.
import ../session { Session, mind_of }
import ./player { at_h5, nightfall, reply_to, wait_for }

test "your burial is told before a dog who then comes into sight" {
  var session = at_h5(week: 1)
  _ = session.respond("bury")
  wait_for(edit session, turns: 5)
  expect reply_to(edit session, ["dig", "bury"])
    == ["You bury the biscuit bone at H5. You see nobody.", "Mabel comes into sight at H4."]
}

test "your fetch is told before a dog who then comes into sight" {
  var session = Session(1)
  expect reply_to(edit session, ["n", "n", "n"])
    == ["You pick up the biscuit bone (1) at H6.", "Mabel comes into sight at D2."]
}

test "a bare landmark isn't news unless you're on your way there, and hoped for a find" {
  var session = Session(3)
  expect reply_to(edit session, ["go bin", ""]).has("There's nothing by the bin.")
  expect not reply_to(edit session, ["go bin"]).has("There's nothing by the bin.")

  session = Session(3)
  for line in ["go a4", "", "", ""] {
    expect not session.respond(line).has("There's nothing by the bin.")
  }

  expect mind_of(session).has_checked_today(:bin)
}

test "you're told of the night, and wake in your kennel" {
  var session = Session(3)
  _ = session.respond("e")
  reply = session.respond("rest")
  expect reply.has(nightfall)
  expect reply.last() == "Tuesday: 30 turns, 6 digs left. You're at H9, empty-mouthed."
}
