// Helpers for the tests that play the game as you do, by typing lines and reading the replies.
import ../session { Session }

pub const pricked_ears = "You prick up your ears. (An empty line carries on.)"

pub const nightfall = "Night falls, and everyone goes to bed. By dawn there are three new finds."

// Types each line in turn, and returns what the last one printed before the map.
pub fn reply_to(edit session: Session, lines: [Str]) -> List<Text> {
  var reply = List<Text>()
  for line in lines { reply = session.respond(line) }
  copy reply[..reply.find("") else reply.size]
}

// Gives an order, and carries on after each interruption. Returns all that was printed.
pub fn see_through(edit session: Session, line: Str) -> List<Text> {
  var printed = List<Text>(), reply = session.respond(line)
  while reply.has(pricked_ears) {
    printed.append(reply)
    reply = session.respond("")
  }

  printed + reply
}

pub fn wait_for(edit session: Session, turns: Int) {
  for _ in 0..turns { _ = session.respond("wait") }
}

// What the panel has on row 9 of each map in a reply.
pub fn scores_in(reply: [Text]) -> List<Text> {
  reply.filter(line => line.starts_with("9 |")).map(line => "{line[49..].trim()}")
}

// You fetch the find from the bench, and stand at H5 with Mabel in sight.
pub fn at_h5(week: Int) -> Session {
  var session = Session(week)
  _ = reply_to(edit session, ["n", "n", "n", "n"])
  session
}

// You fetch the T-bone, and stand at H4 with nobody in sight.
pub fn alone_at_h4() -> Session {
  var session = at_h5(week: 5)
  _ = session.respond("n")
  session
}

// Out of your range, Otto has faked at H2 and buried at I2. You walk up to H5.
pub fn near_ottos_diggings() -> Session {
  var session = Session(12)
  wait_for(edit session, turns: 8)
  _ = reply_to(edit session, ["n", "n", "n", "n"])
  session
}
