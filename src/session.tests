// How orders are refused, carried out and interrupted. The tests in play/ cover the rest of play.
import random
import ./cast { Bone }
import ./clock
import ./helpers { at, open_spots }
import ./play/player { nightfall, pricked_ears, reply_to, see_through, wait_for }
import ./senses { Glance, view_of }
import ./world { Deed, World }
import ./yard { Landmark, Spot, all_spots }

// This lets the tests in play/ see what your dog knows.
pub fn mind_of(session: Session) -> read Mind { session.mind() }

fn has_fetch(printed: [Text]) -> Bool { printed.any(line => line.starts_with("You pick up")) }

fn any_earth(edit rng: random.Rng) -> Spot {
  rng.choice(all_spots().filter(spot => spot.is_diggable())) else panic("the yard has earth")
}

// A slow model of how far each square is from the goal, for a dog who keeps off some squares.
fn steps_to(goal: Spot, barred: [Spot]) -> Map<Spot, Int> {
  open = open_spots().filter(spot => not barred.has(spot))
  var steps = Map<Spot, Int>(), ring: List<Spot> = [goal], radius = 0
  while not ring.is_empty() {
    for spot in ring { steps[spot] = radius }
    ring = open.filter(spot => not steps.has(spot) and ring.any(near => near.distance(spot) == 1))
    radius += 1
  }

  expect steps.size == open.size
  steps
}

// You're on that square, and believe that just those landmarks have a find.
fn believing_in_finds(here: Spot, stocked: [Landmark]) -> Mind {
  var view = view_of(World.new(), :you, clock.start, none)
  view.body.spot = here
  view.glances = stocked.map(landmark => Glance { landmark, find: Bone.all[Int(landmark)] })
  Mind(view)
}

test "a line that can't be obeyed says why, and costs no turn" {
  (line, reason) = each(
    ("woof", "You tilt your head. Type help for the commands."),
    ("s", "You can't go that way."),
    ("go b2", "There's a shed at B2."),
    ("bury c4", "You have nothing to bury. You could fake it."),
    ("dig bin", "You can't dig in long grass, or in the paving at a landmark."),
    ("follow otto", "You haven't seen Otto today."),
    ("notes", "You know of no buried bones."),
  )
  var session = Session(3)
  expect session.respond(line) == [reason]
  expect session.mind().view.time == clock.start
}

test "news interrupts a walk, and an empty line carries on" {
  var session = Session(3)
  expect reply_to(edit session, ["go door"])
    == ["You spot the soup bone (2) by the gate.", pricked_ears]
  expect reply_to(edit session, ["", ""]).has("You pick up the pig's trotter (2) at H1.")
  expect session.respond("dig") == ["Your mouth is full. Bury that first."]
}

test "an interrupted walk is kept through lines that cost no turn" {
  var session = Session(3)
  expect session.respond("go door").has(pricked_ears)
  expect session.mind().view.body.spot == at("H8")

  _ = reply_to(edit session, ["look", "notes", "help", "woof", "go b2"])
  reply = session.respond("")
  expect reply.has("Otto seems to bury something at M4.")
  expect reply.last() == "Monday: 24 turns, 6 digs left. You're at H3, empty-mouthed."
}

test "nightfall ends an interrupted order, so the next empty line is a wait" {
  var session = Session(3)
  wait_for(edit session, turns: 28)
  expect session.respond("fake a1").has(pricked_ears)
  expect session.mind().view.body.spot == at("H8")
  expect session.respond("").has(nightfall)
  expect session.respond("").last()
    == "Tuesday: 29 turns, 6 digs left. You're at H9, empty-mouthed."
}

test "a walk to a landmark stops when you see that it's bare" {
  var session = Session(3)
  expect reply_to(edit session, ["go bin", ""]).has("There's nothing by the bin.")
  expect session.mind().view.body.spot != at("A5")
}

test "a dog who comes into sight ends a watch, but goes unremarked during a rest" {
  var session = Session(3)
  expect reply_to(edit session, ["watch"]).has("Otto comes into sight at O2.")
  expect not reply_to(edit session, ["rest"]).any(line => line.contains("comes into sight"))
}

test "you're told when a dog whom you follow gives you the slip" {
  var slips = 0
  for week in 0..6 {
    var session = Session(week)
    while not session.is_over() {
      line = if session.mind().view.spot_of(:otto) is none { "watch" } else { "follow otto" }
      if reply_to(edit session, [line]).has("You've lost sight of Otto.") {
        expect session.mind().view.spot_of(:otto) is none
        expect session.mind().last_spot_of(:otto) == session.mind().view.body.spot
        slips += 1
      }
    }
  }

  expect slips > 0
}

test "going to your own square, or following from where you lost that dog, is a wait" {
  var session = Session(353), waiter = Session(353)
  _ = session.respond("go h9")
  _ = waiter.respond("wait")
  expect session.mind() == waiter.mind()

  (session, waiter) = (Session(8532), Session(8532))
  expect reply_to(edit session, ["go n8", "follow otto", ""]) == ["You've lost sight of Otto."]
  expect reply_to(edit session, ["follow otto"]) == ["You've lost sight of Otto."]
  _ = reply_to(edit waiter, ["go n8", "follow otto", "", "wait"])
  expect session.mind() == waiter.mind()
}

test "seven rests end the week" {
  var session = Session(each(0..3))
  for _ in 0..7 {
    expect not session.is_over()
    _ = session.respond("rest")
  }

  expect session.is_over()
}

test "after six digs, an order to dig is refused before it takes a step" {
  var session = Session(3)
  for _ in 0..6 { _ = session.respond("fake") }
  for line in ["dig c4", "fake"] {
    expect session.respond(line) == ["Your paws are too sore to dig again today."]
  }

  expect session.respond("look").last()
    == "Monday: 24 turns, 0 digs left. You're at H9, empty-mouthed."
}

test "an order to dig somewhere walks there, and digs once" {
  (verb, deed) = each(("fake", Deed.faked), ("dig", Deed.found_nothing))
  var session = Session(3)
  _ = session.respond("{verb} k9")
  expect session.mind().journal.map(memory => (memory.spot(), memory.event()?.deed))
    == [(at("K9"), some(deed))]
  expect session.mind().view.time.turn == 4
}

test "an order to dig goes round a find that lies against the fence" {
  var session = Session(3)
  _ = reply_to(edit session, ["go h2", "", "", "go g1"])
  printed = see_through(edit session, "dig i1")
  expect not has_fetch(printed) and printed.any(line => line.starts_with("You dig at I1"))
  expect session.unfinished is none
}

test "a raid goes round the find that's in its way" {
  var session = Session(4)
  _ = session.respond("rest")
  printed = see_through(edit session, "dig h4")
  expect not has_fetch(printed)
  expect printed.has("You dig up the rubber bone (1) at H4. Otto may have seen.")
  expect printed.last() == "Tuesday: 24 turns, 5 digs left. You're at H4, with the rubber bone (1)."
}

test "a raid goes round a find even if that takes longer, and other orders don't" {
  (line, told, turns_left) = each(
    ("dig i5", "You dig at I5, and find nothing. You see nobody.", 24),
    ("go i5", "You pick up the rubber bone (1) at H6.", 27),
    ("fake i5", "You pick up the rubber bone (1) at H6.", 27),
  )
  var session = Session(4)
  _ = reply_to(edit session, ["n", "nw"])
  printed = if line == "dig i5" { see_through(edit session, line) } else { session.respond(line) }
  expect printed.has(told)
  expect printed[printed.size - 1].starts_with("Monday: {turns_left} turns")
}

test "an order to fake picks up a find on its way, and carries on" {
  var session = Session(4)
  _ = session.respond("rest")
  on_the_way = session.respond("fake h4") + session.respond("")
  expect on_the_way.has("You pick up the drumstick (1) at H6.")

  reply = session.respond("")
  expect reply.has("You make a great show of burying something at H4. Otto may have seen.")
  expect reply.last() == "Tuesday: 24 turns, 5 digs left. You're at H4, with the drumstick (1)."
}

test "an order to dig picks nothing up, and only the night keeps it from digging" {
  var digs = 0
  for week in 0..20 {
    var session = Session(week), rng = random.new(week)
    while not session.is_over() {
      (body, goal) = (session.mind().view.body, any_earth(edit rng))
      if body.digs_left == 0 {
        _ = session.respond("rest")
      } else if body.carrying is not none {
        _ = see_through(edit session, "bury {goal}")
      } else {
        printed = see_through(edit session, "dig {goal}")
        has_dug = printed.any(line => line.starts_with("You dig") and line.contains(" at {goal}"))
        expect not has_fetch(printed)
        expect has_dug or printed.has(nightfall) or session.is_over()
        if has_dug { digs += 1 }
      }
    }
  }

  expect digs >= 200
}

test "an order to dig takes a shortest walk round the finds, and other orders walk straight" {
  stocked = Landmark.all.filter(_ => each(false, true))
  barred = stocked.map(landmark => landmark.spot)
  var rng = random.new(stocked.sum(landmark => 1 << Int(landmark)))
  for _ in 0..4 {
    goal = any_earth(edit rng)
    steps = steps_to(goal, barred)
    for here, steps_left in steps {
      mind = believing_in_finds(here, stocked)
      action = next_action(:go(goal, :dig), mind)
      straight = here.direction_to(goal) else {
        expect action is :dig
        continue
      }

      expect action is :step(direction)
        and here.step(direction) is some(next)
        and steps.get(next) == steps_left - 1
      for order in [Order.go(goal, none), :go(goal, :bury), :go(goal, :fake)] {
        expect next_action(order, mind) == :step(straight)
      }
    }
  }
}
