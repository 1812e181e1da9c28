// How wide the printed lines can be, whatever you type.
import ../cast { Dog }
import ../session { Session }
import ../yard { Direction, Landmark, Spot }
import ./player { reply_to }

type Line = bare(Verb) | at(Verb, Spot) | to(Verb, Landmark) | step(Direction) | follow(Dog) | empty
type Verb = go | bury | fake | dig | wait | watch | look | notes

fn Line.text(self) -> Text {
  match self {
    :bare(verb) => verb.name
    :at(verb, spot) => "{verb} {spot}"
    :to(verb, landmark) => "{verb} {landmark}"
    :step(direction) => direction.name
    :follow(dog) => "follow {dog}"
    :empty => ""
  }
}

test "no commands crash the game, or print a line that's too wide" (seed: Int, lines: List<Line>) {
  var session = Session(seed)
  for line in lines {
    if session.is_over() { break }
    expect session.respond(line.text()).all(printed => printed.size <= 100)
  }

  expect session.finish().all(printed => printed.size < 80)
}

test "a note stays on one line, however long" {
  var session = Session(1421)
  expect reply_to(edit session, ["n", "n", "n", "bury i6", "rest", "rest", "rest", "notes"]) == [
    "You believe:",
    "  I6  Wednesday afternoon: Otto seemed to bury something. Your marrowbone (5) was here."
      + " Mabel may have seen.",
  ]
}
