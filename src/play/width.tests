// How wide the printed lines can be, whatever you type.
import ../cast { Dog }
import ../screen { widest_note }
import ../session { Session }
import ../yard { Direction, Landmark, Spot }

type Line = bare(Verb) | at(Verb, Spot) | to(Verb, Landmark) | step(Direction) | follow(Dog) | empty
type Verb = go | bury | fake | dig | wait | watch | look | notes

fn Line.text(self) -> Text {
  match self {
    :bare(verb) => verb.name
    :at(verb, spot) => "{verb} {spot}"
    :to(verb, landmark) => "{verb} {landmark}"
    :step(direction) => direction.name
    :follow(dog) => "follow {dog}"
    :empty => ""
  }
}

// Types a line, checks the width of each line of the reply, and returns that reply.
fn checked_reply(edit session: Session, line: Str) -> List<Text> {
  reply = session.respond(line)
  for index, printed in reply {
    is_note = index > 0 and reply[0] == "You believe:"
    expect printed.size <= if is_note { widest_note } else { 100 }
  }

  reply
}

test "no commands crash the game, or print a line that's too wide" (seed: Int, lines: List<Line>) {
  var session = Session(seed)
  for line in lines {
    if session.is_over() { break }
    _ = checked_reply(edit session, line.text())
  }

  expect session.finish().all(printed => printed.size < 80)
}

test "a note stays on one line, however long" {
  var session = Session(1421)
  for line in ["n", "n", "n", "bury i6", "rest", "rest", "rest"] {
    _ = checked_reply(edit session, line)
  }

  expect checked_reply(edit session, "notes") == [
    "You believe:",
    "  I6  Wednesday afternoon: Otto seemed to bury something. Your marrowbone (5) was here."
      + " Mabel may have seen.",
  ]
}
