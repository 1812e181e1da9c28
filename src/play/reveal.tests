// The reveal, and the secrets that are kept until then.
import ../helpers { rows_under }
import ../mind { Mind }
import ../session { Session, mind_of }

fn reveal_after(week: Int, rests: Int) -> List<Text> {
  var session = Session(week)
  for _ in 0..rests { _ = session.respond("rest") }
  session.finish()
}

// What you knew after each line of one day, what you were told, and what was really going on.
data Diary { minds: List<Mind>, replies: List<List<Text>>, truth: List<Text> }

// You slink off behind the hedge to K9, and ask all that you can while the others bury bones.
fn monday_in_a_corner(seed: Int) -> Diary {
  var session = Session(seed)
  var minds: List<Mind> = [mind_of(session)], replies: List<List<Text>> = [session.look()]
  var script = List.filled(3, "e") + List.filled(25, "wait")
  script.extend(["look", "notes", "help", "bury c4", "dig bin", "fake b2"])
  for line in script {
    replies.push(session.respond(line))
    minds.push(mind_of(session))
  }

  Diary { minds, replies, truth: session.finish() }
}

test "the reveal dates each misjudged witness, so two diggings on one square can be told apart" {
  expect reveal_after(week: 112, rests: 2).join("\n").contains("""
    What you got wrong
      H4  Tuesday, turn 16: "Mabel didn't see Otto dig." Oh, but Mabel did.

    What Mabel got wrong
      G1  "There's a bone here." Otto faked it on Tuesday morning.
      G1  Tuesday, turn 10: "You saw Otto dig." It was too far to make out.
      H4  Tuesday, turn 16: "You didn't see Otto dig." Oh, but you did.

    What Otto got wrong
      J3  Monday, turn 10: "Mabel saw me dig." It was too far to make out.
      J3  Monday, turn 27: "Mabel didn't see me dig." Oh, but Mabel did.
      G1  Tuesday, turn 10: "You saw me dig." It was too far to make out.


    """)
}

test "sleeping through week 3 gives the reveal that the README shows" {
  printed = reveal_after(week: 3, rests: 7)
  ottos = rows_under(printed, "What Otto got wrong")
  expect ottos.has(`  A8  "My antler is here." Mabel dug it up on Sunday morning.`)
  expect ottos.has(`  I2  Monday, turn 17: "Mabel didn't see me dig." Oh, but Mabel did.`)
  expect rows_under(printed, "What Mabel got wrong")
    .has(`  G1  Thursday, turn 27: "Otto didn't see me dig." Oh, but Otto did.`)
  expect printed.last() == "Otto wins, with 26 points."
}

test "weeks that look alike to your dog read alike, whatever goes on out of its sight" {
  diaries = List.filled_by(100, monday_in_a_corner)
  var secrets_kept = 0
  for index, one in diaries {
    for other in diaries[..index] {
      if one.minds != other.minds { continue }
      expect one.replies == other.replies
      has_burials = one.truth.any(line => line.contains("buried Monday"))
      if has_burials and one.truth != other.truth { secrets_kept += 1 }
    }
  }

  expect secrets_kept >= 10
}
