// What you're told when a bone isn't where you thought, or may not be.
import ../helpers { at, rows_under, square_on }
import ../session { Session, mind_of }
import ./player { alone_at_h4, reply_to, scores_in, wait_for }

// On Monday you bury the antler at H4, and it's stolen while you're at A9.
fn robbed_unawares() -> Session {
  var session = Session(0)
  expect_no_loss(edit session, ["n", "n", "n", "bury h4", "", "", "a9", "", "", "rest"])
  session
}

fn expect_no_loss(edit session: Session, lines: [Str]) {
  for line in lines {
    expect not session.respond(line).any(told => told.contains(" gone from "))
  }
}

test "burying in your robbed cache tells you that its bone is gone" {
  var session = robbed_unawares()
  expect_no_loss(edit session, ["n", "n", "n"])
  reply = session.respond("bury h4")
  expect reply.join("\n").contains("""
    You bury the fish bone at H4. You see nobody.
    Your antler (3) is gone from H4.
    """)
  expect scores_in(reply) == ["Your score: 1 point"]
}

test "digging in your robbed cache tells you that its bone is gone, once" {
  var session = robbed_unawares()
  expect_no_loss(edit session, ["n", "n", "nw", "ne", "n"])
  expect session.respond("dig")[..2]
    == ["You dig at H4, and find nothing. You see nobody.", "Your antler (3) is gone from H4."]
  expect not session.respond("dig").any(line => line.contains("antler"))
}

test "a bone that you see come out of its own hole needs no second line" {
  var session = alone_at_h4()
  _ = session.respond("bury")
  wait_for(edit session, turns: 8)
  expect reply_to(edit session, ["wait"])
    == ["Mabel digs up the T-bone (3) at H4. Otto may have seen."]
}

test "a fake over your cache says that its bone may be gone, and the notes remember it" {
  var session = Session(264)
  tuesday = reply_to(edit session, ["n", "n", "n", "bury i6", "rest", "rest"])
  expect tuesday.join("\n").contains("""
    Otto seems to bury something at I6.
    Your venison shin (4) may be gone from I6.
    Otto seems to bury something at J6.
    """)
  expect tuesday.has("You end Tuesday with 0 points, down 4.")
    and square_on(session.look(), at("I6")) == " ? "

  j6 = "  J6  Tuesday evening: Otto seemed to bury something."
  expect session.respond("notes") == [
    "You believe:",
    "  I6  Tuesday evening: Otto seemed to bury something. Your venison shin (4) was here.",
    j6,
  ]

  printed = session.respond("dig i6")
  expect printed.any(line => line.starts_with("You dig up the venison shin (4) at I6."))
  expect scores_in(printed) == ["Your score: 4 points"]
  expect session.respond("notes") == ["You believe:", j6]
}

test "a bone that you dig up is no longer shown at its landmark, or held against you" {
  var session = Session(4359)
  _ = reply_to(edit session, ["gate", "watch", "", "", "", ""])
  expect session.look()[2].ends_with("| door  H1  biscuit bone (1)")

  _ = session.respond("dig k5")
  expect mind_of(session).view.body.carrying == :biscuit
  expect session.look()[2].ends_with("| door  H1  not checked")
    and square_on(session.look(), at("H1")) == " + "

  _ = session.respond("quit")
  printed = session.finish()
  mistakes = rows_under(printed, "What you got wrong")
  expect mistakes.map(row => at(row[2..4])) == [at("H7"), at("K4")]
  expect mistakes.all(row => row.contains("faked it"))
}
