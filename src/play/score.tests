// Your score beside the map, and each day's result.
import random
import ../clock
import ../mind { Mind }
import ../session { Session, mind_of }
import ../yard { Landmark }
import ./player { alone_at_h4, near_ottos_diggings, nightfall, reply_to, scores_in }

// Types each line in turn, and checks the score on the map that follows it.
fn expect_score(edit session: Session, lines: [Str], score: Str) {
  for line in lines {
    expect scores_in(session.respond(line)) == ["Your score: {score}"]
  }
}

fn day_results(printed: [Text]) -> List<Text> {
  printed.filter(line => line.starts_with("You end"))
}

// Fetches bones, buries them in the open and digs at random, so that your score goes both ways.
fn careless_line(mind: Mind, edit rng: random.Rng) -> Text {
  if rng.below(8) == 0 { return ["look", "notes", "watch", "wait", ""][rng.below(5)] }
  hole = ["g4", "k4", "f6"][rng.below(3)]
  if mind.view.body.digs_left == 0 { return "rest" }
  if mind.view.body.carrying is not none { return "bury {hole}" }
  if rng.below(4) == 0 { "dig {hole}" } else { "go {Landmark.all[rng.below(4)]}" }
}

test "your score rises when you fetch a bone, and stays as you bury it and dig it up" {
  var session = Session(5)
  expect session.look()[9].ends_with("|")
  expect session.look()[10]
    == "9 |         '''   [=][=](@) .  .  .  . ''' .  . | Your score: 0 points"
  expect_score(edit session, ["n", "n"], "0 points")
  expect_score(edit session, ["n", "n", "n", "bury", "dig"], "3 points")
}

test "your score falls on the map that follows a theft" {
  var session = alone_at_h4()
  expect_score(edit session, ["bury"], "3 points")
  for _ in 0..8 { expect_score(edit session, ["wait"], "3 points") }
  reply = session.respond("wait")
  expect reply.has("Mabel digs up the T-bone (3) at H4. Otto may have seen.")
  expect scores_in(reply) == ["Your score: 0 points"]
  expect session.respond("rest").has("You end Monday with 0 points, no change.")
}

test "a swap adds the bone that you turn up to the one that you leave" {
  var session = near_ottos_diggings()
  _ = reply_to(edit session, ["n", "n"])
  expect_score(edit session, ["ne"], "2 points")
  reply = session.respond("bury")
  expect reply.has(
    "You bury the spare rib at I2, and turn up the lamb chop (2). Mabel and Otto may have seen."
  )
  expect scores_in(reply) == ["Your score: 4 points"]
  expect_score(edit session, ["look"], "4 points")
}

test "one point is singular, and a day's change is since the nightfall before" {
  var session = Session(1)
  expect_score(edit session, ["n", "n"], "0 points")
  expect_score(edit session, ["n", "n", "fake"], "1 point")
  for result in ["You end Monday with 1 point, up 1.", "You end Tuesday with 1 point, no change."] {
    reply = session.respond("rest")
    expect day_results(reply) == [result] and scores_in(reply) == ["Your score: 1 point"]
  }
}

test "the day's result comes after its last news, and just before night falls" {
  var session = Session(21)
  _ = reply_to(edit session, ["n", "n", "n", "s", "s", "bury"])
  monday = session.respond("rest")
  expect monday[..4] == [
    "Otto is nosing around your cache at H8.",
    "You end Monday with 3 points, up 3.",
    nightfall,
    "",
  ]
  expect scores_in(monday) == ["Your score: 3 points"]

  tuesday = session.respond("rest")
  expect tuesday.has("Otto digs up the T-bone (3) at H8.")
  expect tuesday.join("\n").contains("You end Tuesday with 0 points, down 3.\n{nightfall}")
  expect scores_in(tuesday) == ["Your score: 0 points"]
}

test "each day but Sunday has a result, and the reveal has no running score" {
  var session = Session(3), printed = List<Text>()
  for _ in 0..7 { printed.append(session.respond("rest")) }
  ending = session.finish()
  expect day_results(printed + ending)
    == clock.Day.all[..6].map(day => "You end {day.title} with 0 points, no change.")
  expect not ending.any(line => line.contains("Your score"))
  expect ending.last() == "Otto wins, with 26 points."
}

test "each nightfall gives the next morning's score, and its change since the morning before" {
  var ups = 0, downs = 0
  for week in 0..20 {
    var session = Session(week), rng = random.new(week), at_dawn = 0, nights = 0
    while not session.is_over() {
      reply = session.respond(careless_line(mind_of(session), edit rng))
      night = reply.find(nightfall) else {
        expect day_results(reply).is_empty()
        continue
      }

      shown = scores_in(reply)[0].trim_prefix("Your score: ")
      score = shown.cut(' ').0.to_int() else panic("a score is a number")
      var change = "no change"
      if score > at_dawn { (change, ups) = ("up {score - at_dawn}", ups + 1) }
      if score < at_dawn { (change, downs) = ("down {at_dawn - score}", downs + 1) }
      expect reply[night - 1] == "You end {clock.Day.all[nights].title} with {shown}, {change}."
      expect day_results(reply).size == 1
      (at_dawn, nights) = (score, nights + 1)
    }

    expect nights == 6
  }

  // Each has to come up often, or this would show little.
  expect ups >= 10 and downs >= 10
}

test "the help says where to find your score" {
  var session = Session(3)
  expect session.respond("help").join("\n").contains("Your score is beside the map, on row 9")
}
