import crc
import ./clock
import ./helpers { at, bring, each_chosen_move, sees, self_play }
import ./scene { Scene }
import ./senses { Event }
import ./world { Deed, World }

// Each scene has Mabel on her own, except for you. The clock stands still on Monday evening.
const evening = clock.Time { day: :monday, turn: 20 }

fn Scene.send_you_to(edit self, name: Str) {
  _ = helpers.walk(edit @world, :you, name)
  _ = @act(:you, :wait)
}

fn Scene.send_her_to(edit self, name: Str) {
  _ = helpers.walk(edit @world, :mabel, name)
  _ = @act(:mabel, :wait)
}

fn Scene.wait_for_tuesday(edit self) {
  @world.pass_night()
  @time = clock.Time { ..evening, day: :tuesday }
  _ = @act(:you, :wait)
}

// Lets her have some turns, and returns what she did. You may stay on her heels.
fn Brain.play(
  edit self,
  edit scene: Scene,
  is_followed: Bool = false,
  turns: Int = 30,
) -> List<Event> {
  var events = List<Event>()
  for _ in 0..turns {
    action = @choose(scene.mind)
    done = scene.act(:mabel, action)
    spot = scene.world.spot_of(:mabel)
    if done is some(deed) {
      events.push(Event { time: scene.time, dog: :mabel, spot, deed })
    }

    if is_followed { _ = scene.act(:you, walk(scene.world.spot_of(:you), spot)) }
  }

  events
}

// She has the ham bone at G5. Otto is in his kennel, and you're where the test puts you.
fn with_ham(your_spot: Str) -> Scene {
  var world = World.new()
  bring(edit world, :mabel, :ham, "G5")
  _ = helpers.walk(edit world, :you, your_spot)
  Scene(:mabel, world, evening)
}

fn deeds(events: [Event]) -> List<Deed> { events.map(event => event.deed) }

test "a dog who was seen burying digs the bone up, and reburies it unobserved" {
  var scene = with_ham(your_spot: "F5"), mabel = Brain(:mabel, each(Temper.all), each(0..5))
  _ = scene.act(:mabel, :bury)
  scene.send_you_to("O9")
  expect deeds(mabel.play(edit scene)) == [:unearthed(:ham), :buried(:ham)]
  expect scene.world.buried_at(at("G5")) is none
  expect scene.mind.beliefs().all((_, belief) => belief.witnesses.is_empty())
}

test "a dog who notices loose earth over her cache moves the bone" {
  var scene = with_ham(your_spot: "O9"), mabel = Brain(:mabel, each(Temper.all), each(0..5))
  _ = scene.act(:mabel, :bury)
  scene.wait_for_tuesday()
  scene.send_you_to("G5")
  _ = scene.act(:you, :fake)
  scene.send_you_to("M9")
  expect not scene.mind.beliefs()[at("G5")].may_have_been_seen()

  scene.send_her_to("G4")
  expect deeds(mabel.play(edit scene)) == [:unearthed(:ham), :buried(:ham)]
  expect scene.world.buried_at(at("G5")) is none
}

test "a dog moves a bone only if she saw you beside it while the earth was loose" {
  var scene = with_ham(your_spot: "O9"), mabel = Brain(:mabel, each(Temper.all), each(0..5))
  scene.send_her_to("C8")
  _ = scene.act(:mabel, :bury)
  (is_next_day, your_spot) = each((false, "C7"), (true, "C7"), (false, "B7"))
  if is_next_day { scene.wait_for_tuesday() }
  scene.send_her_to("C4")
  scene.send_you_to(your_spot)
  is_seen = scene.mind.view.spot_of(:you) is not none
  expect is_seen == (your_spot == "C7")

  scene.send_you_to("O9")
  expected: List<Deed> = if is_seen and not is_next_day {
    [:unearthed(:ham), :buried(:ham)]
  } else {
    []
  }

  expect deeds(mabel.play(edit scene)) == expected
}

test "a spy in the long grass doesn't make her move her bone" {
  var scene = with_ham(your_spot: "G3"), mabel = Brain(:mabel, each(Temper.all), each(0..5))
  _ = scene.act(:mabel, :bury)
  scene.send_you_to("O9")
  expect mabel.play(edit scene) == []
}

test "a dog who is followed fakes first, and in the end buries anyway" {
  var scene = with_ham(your_spot: "F5"), mabel = Brain(:mabel, each(Temper.all), each(0..5))
  expect deeds(mabel.play(edit scene, is_followed: true)) == [:faked, :buried(:ham)]
}

test "a dog who turns up a bone in a hurried burial starts afresh with that one" {
  var rehearsal = with_ham(your_spot: "F5"), understudy = Brain(:mabel, :worrier, 0)
  hole = understudy.play(edit rehearsal, is_followed: true)[1].spot

  var scene = with_ham(your_spot: "F5"), mabel = Brain(:mabel, :worrier, 0)
  bring(edit scene.world, :otto, :marrow, "{hole}")
  _ = scene.world.act(:otto, :bury)

  // A night settles the earth, or she would notice it.
  scene.world.pass_night()
  _ = helpers.walk(edit scene.world, :mabel, "G5")
  _ = helpers.walk(edit scene.world, :you, "F5")
  expect deeds(mabel.play(edit scene, is_followed: true, turns: 6))
    == [:faked, :swapped(:ham, :marrow)]
  expect mabel.play(edit scene, is_followed: true, turns: 5) == []
}

test "even at nightfall, a dog doesn't bury in a hole that she knows has been robbed" {
  var scene = with_ham(your_spot: "O9"), mabel = Brain(:mabel, each(Temper.all), 1)
  _ = scene.act(:mabel, :bury)
  bring(edit scene.world, :mabel, :rib, "K9")
  scene.send_you_to("G5")
  _ = scene.act(:you, :dig)
  scene.send_you_to("F5")
  _ = scene.act(:you, :bury)

  // She comes back in time to see her ham bone come out of the wrong hole.
  _ = helpers.walk(edit scene.world, :mabel, "G5")
  expect scene.act(:you, :dig) == :unearthed(:ham)
  scene.time = clock.Time { ..evening, turn: turns_per_day - 1 }
  scene.send_you_to("O9")
  expect mabel.choose(scene.mind) is :step(_)
}

test "even at nightfall, a dog doesn't bury where she has noticed loose earth, on any day" {
  has_dug = each(true, false)
  var world = World.new()
  _ = helpers.walk(edit world, :you, "G5")
  if has_dug { _ = world.act(:you, :fake) }
  _ = helpers.walk(edit world, :you, "O9")
  bring(edit world, :mabel, :ham, "G5")
  var scene = Scene(:mabel, world, evening), mabel = Brain(:mabel, each(Temper.all), 1)
  if each(true, false) { scene.wait_for_tuesday() }
  scene.time.turn = turns_per_day - 1
  scene.send_you_to("O9")
  scene.send_her_to("G5")
  expect (mabel.choose(scene.mind) is :bury) == not has_dug
}

// She watches from G3 while you do these things at G5, F5 and F6, and then you leave.
fn watching_you(actions: [Action]) -> Scene {
  var world = World.new()
  _ = helpers.walk(edit world, :mabel, "G3")
  bring(edit world, :you, :ham, "G5")
  var scene = Scene(:mabel, world, evening)
  for index, action in actions {
    scene.send_you_to(["G5", "F5", "F6"][index])
    _ = scene.act(:you, action)
  }

  scene.send_you_to("O9")
  scene
}

test "a dog raids a burial that it watched" {
  var scene = watching_you([:fake, :bury]), mabel = Brain(:mabel, each(Temper.all), 1)
  expect deeds(mabel.play(edit scene)) == [:found_nothing, :unearthed(:ham), :buried(:ham)]
}

test "a dog who has been fooled twice gives up on that trickster for the day" {
  var scene = watching_you([:fake, :fake, :bury]), mabel = Brain(:mabel, each(Temper.all), 1)
  expect deeds(mabel.play(edit scene)) == [:found_nothing, :found_nothing]
}

test "a dog who was fooled twice yesterday raids that trickster again" {
  var scene = watching_you([:fake, :fake, :bury]), mabel = Brain(:mabel, each(Temper.all), 1)
  _ = mabel.play(edit scene)
  scene.wait_for_tuesday()
  scene.send_you_to("M9")
  expect deeds(mabel.play(edit scene)) == [:unearthed(:ham), :buried(:ham)]
}

test "a dog isn't put off by holes that she only watched another dog find empty" {
  var scene = watching_you([:fake, :fake, :bury]), mabel = Brain(:mabel, each(Temper.all), 1)
  for name in ["G5", "F5"] {
    scene.send_you_to(name)
    expect scene.act(:you, :dig) == :found_nothing
  }

  scene.send_you_to("O9")
  expect deeds(mabel.play(edit scene)) == [:unearthed(:ham), :buried(:ham)]
}

// Behind her back you do these things at G5, F5 and F6. She then comes to G6, beside all three.
fn finding_your_diggings(actions: [Action]) -> Scene {
  var world = World.new()
  bring(edit world, :you, :ham, "G5")
  for index, action in actions {
    _ = helpers.walk(edit world, :you, ["G5", "F5", "F6"][index])
    _ = world.act(:you, action)
  }

  _ = helpers.walk(edit world, :you, "O9")
  _ = helpers.walk(edit world, :mabel, "G6")
  Scene(:mabel, world, evening)
}

test "an idle dog digs at her nearest suspicion, whoever is in sight" {
  var scene = finding_your_diggings([:fake, :fake, :bury])
  var mabel = Brain(:mabel, each(Temper.all), 1)
  (start, nearest_one) = each(("H4", "G5"), ("E7", "F6"))
  scene.send_her_to(start)
  scene.send_you_to(each("O9", "G6"))
  expect mabel.play(edit scene, turns: 2).map(event => event.spot) == [at(nearest_one)]
}

test "a dog fetches a find before she digs at a suspicion" {
  var scene = finding_your_diggings([:bury]), mabel = Brain(:mabel, each(Temper.all), 1)
  scene.world.put_out(:rib, :bench)
  scene.send_her_to("G5")
  expect deeds(mabel.play(edit scene))
    == [:picked_up(:rib), :buried(:rib), :unearthed(:ham), :buried(:ham)]
}

test "a dog with one dig left keeps her suspicion for the next day" {
  var scene = finding_your_diggings([:bury]), mabel = Brain(:mabel, each(Temper.all), 1)
  for _ in 0..5 { _ = scene.act(:mabel, :fake) }
  expect mabel.play(edit scene) == []
  expect mabel.plan is :spy(_)

  scene.wait_for_tuesday()
  scene.send_you_to("O9")
  expect deeds(mabel.play(edit scene)) == [:unearthed(:ham), :buried(:ham)]
}

test "finding nothing under loose earth counts against no dog, even one she once saw bury there" {
  var scene = watching_you([:fake, :fake]), mabel = Brain(:mabel, each(Temper.all), 1)
  scene.wait_for_tuesday()
  for name in ["G5", "F5"] {
    scene.send_you_to(name)
    _ = scene.act(:you, :fake)
  }

  scene.send_you_to("O9")
  expect deeds(mabel.play(edit scene)) == [:found_nothing, :found_nothing]

  scene.send_her_to("G3")
  scene.send_you_to("F6")
  _ = scene.act(:you, :bury)
  scene.send_you_to("O9")
  expect deeds(mabel.play(edit scene)) == [:unearthed(:ham), :buried(:ham)]
}

test "a rogue with nothing to do prowls until he finds a far cache, and a worrier lies in the grass" {
  var world = World.new()
  bring(edit world, :you, :ham, each("A9", "N1"))
  _ = world.act(:you, :bury)
  _ = helpers.walk(edit world, :you, "M9")
  temper = each(Temper.all)
  var scene = Scene(:mabel, world, evening), mabel = Brain(:mabel, temper, each(0..3))
  expect deeds(mabel.play(edit scene, turns: 150)).has(:unearthed(:ham)) == (temper is :rogue)

  // Even he lies down, once he has been everywhere.
  expect mabel.plan is :spy(_)
}

test "an idle Otto steps towards the nearest earth that he hasn't been on or beside that day" {
  var prowls = 0
  for seed in 0..20 {
    var searched = Set<(clock.Day, Spot)>()
    _ = each_chosen_move(seed, (game, dog, action) => {
      if dog is not :otto { return }
      (mind, body, day) = (game.mind_of(dog), game.world.body(dog), game.time.day)
      for spot in all_spots() {
        if spot.distance(body.spot) <= 1 { searched.add((day, spot)) }
      }

      has_no_hole_in_mind = mind.beliefs().all(
        (_, belief) => belief.contents is :nothing
          or (belief.contents is :known(_) and not belief.may_have_been_seen())
      )
      is_free =
        body.carrying is none and body.digs_left >= 2 and landmarks_to_visit(mind).is_empty()
      if not (is_free and has_no_hole_in_mind) { return }
      goals = all_spots().filter(spot => spot.is_diggable() and not searched.has((day, spot)))
      :step(direction) = action else panic("he stood still")
      next = body.spot.step(direction) else panic("he was blocked")
      expect steps_to_nearest(goals, next) < steps_to_nearest(goals, body.spot)
      prowls += 1
    })
  }

  expect prowls >= 100
}

fn steps_to_nearest(goals: [Spot], from: Spot) -> Int {
  distances = walking_distances(from)
  goals.map(goal => distances[goal]).min() else panic("a day is too short to search the whole yard")
}

// `Game.play` panics at an action that's refused, so this also tests that they choose none.
test "over a few weeks, each computer dog fakes, raids, is fooled and moves its own bones" {
  var seen = Set<(Dog, Text)>()
  for seed in 0..12 {
    var owners = Map<Spot, Dog>()
    for record in self_play(seed).history {
      Event { dog, spot, deed, .. } = record.event
      match deed {
        :buried(_) | :swapped(_, _) => owners[spot] = dog
        :unearthed(_) => seen.add((dog, if owners[spot] == dog { "moves" } else { "raids" }))
        :faked => seen.add((dog, "fakes"))
        :found_nothing => seen.add((dog, "is fooled"))
        :picked_up(_) | :seemed_to_bury => {}
      }
    }
  }

  expect seen.size == 3 * 4
}

test "a dog buries in another's sight only at nightfall, or once it's out of patience with that bone" {
  var hurried_swaps = 0
  for seed in 0..40 {
    var turns_watched = [0, 0, 0]
    _ = each_chosen_move(seed, (game, dog, action) => {
      body = game.world.body(dog)
      is_watched = Dog.all.any(other => other != dog and sees(game, dog, other))
      if is_watched and body.carrying is not none { turns_watched[Int(dog)] += 1 }
      if action is :bury {
        if is_watched and game.time.turn != 29 {
          expect turns_watched[Int(dog)] > if dog is :mabel { 5 } else { 2 }
          if game.world.buried_at(body.spot) is not none { hurried_swaps += 1 }
        }

        turns_watched[Int(dog)] = 0
      }
    })
  }

  expect hurried_swaps >= 10
}

test "a dog fakes at most once with a bone before burying it" {
  var fakes = 0
  for seed in 0..20 {
    var has_faked = [false, false, false]
    _ = each_chosen_move(seed, (game, dog, action) => {
      if action is :bury { has_faked[Int(dog)] = false }
      if action is not :fake { return }
      expect game.world.body(dog).carrying is not none and not has_faked[Int(dog)]
      has_faked[Int(dog)] = true
      fakes += 1
    })
  }

  expect fakes >= 100
}

// A player can go back to a week by its number, so this changes only when the dogs are meant to.
test "in the first sixty weeks, the computer dogs make the moves that are on record" {
  (first_week, on_record) = each((0, 3_291_041_748), (20, 1_709_758_584), (40, 3_815_672_484))
  var checksum: u32 = 0
  for seed in first_week..first_week + 20 {
    _ = each_chosen_move(seed, (_, _, action) => { checksum = crc.crc32(checksum, "{action}\n") })
  }

  expect checksum == on_record
}
