import ./cast { Bone }
import ./clock
import ./game { Game }
import ./helpers {
  at, bring, each_chosen_move, each_squabbling_turn, open_spots, sees, square_on, walk, watches,
}
import ./news
import ./scene { Scene }
import ./senses { Event, view_of }
import ./world { World }

// You bury one bone alone and another in front of Otto, who then fakes. Mabel hides in the grass.
fn after_a_busy_morning() -> Mind {
  var scene = Scene(:you)
  _ = walk(edit scene.world, :mabel, "G3")
  bring(edit scene.world, :you, :rib, "B9")
  _ = scene.act(:you, :bury)
  bring(edit scene.world, :you, :ham, "G5")
  _ = walk(edit scene.world, :otto, "H4")
  _ = scene.act(:you, :bury)
  _ = scene.act(:otto, :fake)
  scene.world.put_out(:marrow, :door)
  _ = scene.act(:otto, :step(:n))
  _ = scene.act(:you, :step(:e))
  scene.mind
}

test "the map shows what you see and believe, and not the dog in the grass" {
  expect look(after_a_busy_morning()).join("\n") == """
        A  B  C  D  E  F  G  H  I  J  K  L  M  N  O
      +---------------------------------------------+
    1 |            ### .  .  !  .       '''         | door  H1  marrowbone (5)
    2 |   [=][=]   ### .  .  .  .    #########      | bin   A5  nothing
    3 |   [=][=] .  .  . '''(O)            ###      | gate  O4  not checked
    4 |       .  .  .  .  .  ? ######             + | bench H6  nothing
    5 | +       ###### .  X (@) . ###   '''         |
    6 |         ### .  .  .  +  .  .  .       [=][=]| Mabel not seen today
    7 |   '''   ### .  .  .  . ''' .  .  .  . [=][=]| Otto  H3  IN SIGHT
    8 |          .  . [=][=] .  . #########    .    |
    9 |    x  . '''   [=][=] .  .          '''      | Your score: 6 points
      +---------------------------------------------+
    Monday: 30 turns, 4 digs left. You're at H5, empty-mouthed.
    """
}

test "dogs who share a square are all drawn" {
  var world = World.new()
  for dog in [Dog.you, Dog.otto] { _ = walk(edit world, dog, "A4") }
  map = look(Mind(view_of(world, :you, clock.start, none)))
  expect square_on(map, at("A4")) == "@O " and square_on(map, at("B4")) == " . "
}

test "a dog who has gone out of sight leaves the map, and the panel says where he was" {
  var world = World.new()
  _ = walk(edit world, :otto, "H4")
  var scene = Scene(:you, world)
  expect look(scene.mind).any(line => line.contains("(O)"))

  _ = walk(edit scene.world, :otto, "O1")
  _ = scene.act(:you, :wait)
  expect not look(scene.mind).any(line => line.contains("(O)"))
  expect panel(scene.mind).has("Otto  H4  when last seen")
}

test "you aren't told that you're hidden while a dog is right next to you" {
  var world = World.new()
  _ = walk(edit world, :you, "G3")
  _ = walk(edit world, :otto, "H3")
  expect look(Mind(view_of(world, :you, clock.start, none))).last()
    == "Monday: 30 turns, 6 digs left. You're at G3, empty-mouthed."
}

test "you're told that you're hidden just when you're in long grass, and no dog is shown you" {
  other = each(Dog.mabel, Dog.otto)
  var world = World.new()
  for yours in open_spots().filter(spot => spot.ground() is :long_grass) + [at("A9"), at("H1")] {
    _ = walk(edit world, :you, "{yours}")
    for theirs in open_spots() {
      _ = walk(edit world, other, "{theirs}")
      is_seen = Dog.all.any(dog => view_of(world, dog, clock.start, none).spot_of(:you) == yours)
      expect status(Mind(view_of(world, :you, clock.start, none))).contains("hidden")
        == (yours.ground() is :long_grass and not is_seen)
    }
  }
}

test "events are told as you saw them" {
  expect after_a_busy_morning().journal.map(news.deed_line) == [
    "You bury the spare rib at B9. You see nobody.",
    "You bury the ham bone at G5. Otto may have seen.",
    "Otto seems to bury something at H4.",
  ]
}

test "the notes list your caches and the burials that you watched" {
  expect notes(after_a_busy_morning()) == [
    "You believe:",
    "  B9  Monday morning: your spare rib (2).",
    "  G5  Monday morning: your ham bone (4). Otto may have seen.",
    "  H4  Monday morning: Otto seemed to bury something.",
  ]
}

test "the notes go by square, and leave out the holes that you know are empty" {
  var scene = Scene(:you)
  bring(edit scene.world, :you, :ham, "K9")
  _ = scene.act(:you, :bury)
  bring(edit scene.world, :you, :rib, "B9")
  _ = scene.act(:you, :bury)
  _ = scene.act(:you, :step(:e))
  _ = scene.act(:you, :dig)
  expect notes(scene.mind) == [
    "You believe:",
    "  B9  Monday morning: your spare rib (2). Mabel may have seen.",
    "  K9  Monday morning: your ham bone (4).",
  ]
}

// A note is never wrapped, so this is just the width of the longest that there can be.
pub const widest_note = 121

test "no note is too wide, even with all that its kind of note can say" {
  (bone, digger) = (each(Bone.all), each(Dog.mabel, Dog.otto))
  since = clock.Time { day: each(clock.Day.all), turn: each(0, 10, 20) }
  witnesses = [Dog.mabel, Dog.otto]
  fullest = [
    Belief { contents: :known(bone), since, witnesses, is_disturbed: true },
    Belief { contents: :some_bone(digger), since, witnesses, covered: bone },
    Belief { contents: :suspected, since, witnesses: [], covered: bone },
  ]
  for belief in fullest {
    expect note(at("G5"), belief) is some(line) and line.size <= widest_note
  }
}

test "the widest note comes of your fake over Mabel's, on top of your own cache" {
  var scene = Scene(:you, time: clock.Time { day: :wednesday, turn: 10 })
  bring(edit scene.world, :you, :trotter, "G5")
  for dog in [Dog.mabel, Dog.otto] { _ = walk(edit scene.world, dog, "G5") }
  _ = scene.act(:you, :bury)
  _ = scene.act(:mabel, :fake)
  _ = scene.act(:you, :fake)
  expect notes(scene.mind)[1..].map(line => line.size) == [widest_note]
}

// A model of your caches and suspicions. It goes by the game, and not your mind.
type Notebook {
  caches: Map<Spot, Bone> = Map(),
  disturbed: Set<Spot> = Set(),
  suspicions: Map<Spot, clock.Time> = Map(),
  covered: Map<Spot, Bone> = Map(),  // Your bones that another dog seemed to bury something over.
  expecting: Set<(Spot, Dog)> = Set(),  // Who you think expects a bone at each square.
  dug: Set<(clock.Day, Spot)> = Set(),
  known_loose: Set<(clock.Day, Spot)> = Set(),
  accounted_for: Set<(clock.Day, Spot, Dog)> = Set(),
}

fn Notebook.note_digging(edit self, game: Game, event: Event) {
  Event { time, dog: digger, spot, deed } = event
  @dug.add((time.day, spot))
  if not watches(game, :you, digger) { return }
  @known_loose.add((time.day, spot))
  if digger is not :you and deed is :buried(_) | :swapped(_, _) | :faked {
    if @caches.get(spot) is some(bone) { @covered[spot] = bone }
  } else if deed is not :faked {
    _ = @covered.swap_remove(spot)
  }

  if digger is not :you or deed is not :faked {
    _ = @caches.swap_remove(spot)
    _ = @disturbed.swap_remove(spot)
    _ = @suspicions.swap_remove(spot)
  }

  if deed is :unearthed(found) | :swapped(_, found) and (digger is :you or deed is :unearthed(_)) {
    @caches.retain((_, bone) => bone != found)
    @covered.retain((_, bone) => bone != found)
  }

  if digger is :you and deed is :buried(bone) | :swapped(bone, _) { @caches[spot] = bone }
  for dog in [Dog.mabel, Dog.otto] {
    is_counted =
      dog != digger and sees(game, :you, dog) and yard.has_clear_line(game.world.spot_of(dog), spot)
    if is_counted or dog == digger { @accounted_for.add((time.day, spot, dog)) }
    if deed is :unearthed(_) | :found_nothing {
      if is_counted or dog == digger { _ = @expecting.swap_remove((spot, dog)) }
    } else if is_counted or dog == digger {
      @expecting.add((spot, dog))
    }
  }
}

fn Notebook.reminder(self, spot: Spot) -> Text {
  bone = @covered.get(spot) else return ""
  " Your {bone.title} ({bone.worth}) was here."
}

// Notes one dog's move, and returns the nosing that it gives you to read of.
fn Notebook.follow(edit self, before: Game, game: Game) -> Set<Text> {
  for record in game.history[before.history.size..] {
    if record.event.deed is not :picked_up(_) { @note_digging(game, record.event) }
  }

  var nosing = Set<Text>()
  for (day, spot) in @dug {
    if day != before.time.day { continue }
    if game.world.spot_of(:you).distance(spot) <= 1 and not @known_loose.has((day, spot)) {
      @known_loose.add((day, spot))
      if @caches.has(spot) { @disturbed.add(spot) } else { @suspicions[spot] = before.time }
    }

    for dog in [Dog.mabel, Dog.otto] {
      is_passing = sees(game, :you, dog) and game.world.spot_of(dog).distance(spot) <= 1
      if is_passing and @known_loose.has((day, spot)) and not @accounted_for.has((day, spot, dog)) {
        if @caches.has(spot) and not @expecting.has((spot, dog)) {
          nosing.add("{dog.title} is nosing around your cache at {spot}.")
        }

        @accounted_for.add((day, spot, dog))
        @expecting.add((spot, dog))
      }
    }
  }

  nosing
}

// The dogs squabble over three holes in the first forty weeks, and play properly in the rest.
fn each_turn_of_week(seed: Int, check: fn(Game, Game)) {
  if seed < 40 {
    each_squabbling_turn(seed, (before, _, game) => check(before, game))
    return
  }

  _ = each_chosen_move(seed, (before, dog, action) => {
    var game = copy before
    game.play(dog, action)
    check(before, game)
  })
}

test "the notes, the map and the news give just your suspicions, and what's a danger to each cache" {
  set_time_limit(120s)
  var safe_caches = 0, earlier_witnesses = 0, only_disturbed = 0, suspicions = 0, nosings = 0
  for seed in 0..80 {
    var notebook = Notebook {}
    each_turn_of_week(seed, (before, game) => {
      nosing = notebook.follow(before, game)
      mind = game.mind_of(:you)
      told = news.between(before.mind_of(:you), mind, :rest).lines()
      expect told.filter(line => line.contains("nosing")).sorted() == nosing.keys().sorted()
      nosings += nosing.size

      rows = notes(mind)
      expect rows.filter(row => row.contains("loose earth"))
        == notebook.suspicions
          .map(
            (spot, time) => "  {spot}  {time}: you noticed loose earth.{notebook.reminder(spot)}"
          )
          .sorted()
      for spot, _ in notebook.suspicions {
        expect is_under_a_dog(mind, spot) or square_on(look(mind), spot) == " o "
      }

      suspicions += notebook.suspicions.size

      caches = rows.filter(row => row.contains(": your "))
      expect Set.of(caches.map(row => at(row[2..4]))) == Set.of(notebook.caches.keys())
      for row in caches {
        spot = at(row[2..4])
        dogs = Dog.all.filter(dog => notebook.expecting.has((spot, dog)))
        for dog in Dog.all {
          expect row.count(dog.title) == dogs.count(each => each == dog)
        }

        is_disturbed = notebook.disturbed.has(spot)
        expect row.contains("). Someone has dug here since.") == is_disturbed

        if is_under_a_dog(mind, spot) { continue }
        is_safe = dogs.is_empty() and not is_disturbed
        expect square_on(look(mind), spot) == if is_safe { " x " } else { " X " }
        if is_safe { safe_caches += 1 }
        if dogs.is_empty() and is_disturbed { only_disturbed += 1 }
        if dogs.any(dog => not was_noted_since(mind, spot, dog)) { earlier_witnesses += 1 }
      }
    })
  }

  // Each has to come up often, or this would show little.
  expect safe_caches >= 100 and earlier_witnesses >= 100
  expect suspicions >= 100 and only_disturbed >= 10 and nosings >= 10
}

test "a hole's note says that your bone was there, for just as long as you can't tell if it is" {
  var noted = List<Text>()
  for seed in 0..40 {
    var notebook = Notebook {}
    each_squabbling_turn(seed, (before, _, game) => {
      _ = notebook.follow(before, game)
      mind = game.mind_of(:you)
      rows = notes(mind).filter(row => row.contains("was here"))
      expect Set.of(rows.map(row => at(row[2..4]))) == Set.of(notebook.covered.keys())
      for row in rows {
        spot = at(row[2..4])
        (first, rest) = row.cut_text(notebook.reminder(spot))
        is_suspicion = notebook.suspicions.has(spot)
        expect first.ends_with(if is_suspicion { "loose earth." } else { "to bury something." })
        expect rest is some(audience)
          and (audience.is_empty() or audience.ends_with(" may have seen."))
        if noted.has(row) { continue }
        expect is_under_a_dog(mind, spot)
          or square_on(look(mind), spot) == if is_suspicion { " o " } else { " ? " }
        noted.push(row)
      }
    })
  }

  // Each has to come up often, or this would show little.
  for kind in ["loose earth", "seemed to bury", "may have seen"] {
    expect noted.count(row => row.contains(kind)) >= 10
  }
}

// A dog who stands on a square hides its mark.
fn is_under_a_dog(mind: Mind, spot: Spot) -> Bool {
  mind.view.body.spot == spot or Dog.all.any(dog => mind.view.spot_of(dog) == spot)
}

// Whether you noted that dog at the making of your cache there, or later.
fn was_noted_since(mind: Mind, spot: Spot, dog: Dog) -> Bool {
  there = mind.journal.filter(memory => memory.spot() == spot)
  burial = there.find_last_where(
    memory => memory.event()?.deed is some(:buried(_) | :swapped(_, _))
  ) else panic("you have a cache there")
  there[burial..].any(memory => memory.counts(dog))
}
