import ./helpers {
  after_a_theft, bring, each_random_turn, each_squabbling_turn, go, rows_under, sees, self_play,
  sleep, take_turn, watches,
}
import ./yard { Landmark, all_spots, has_clear_line }

test "the reveal tells of a theft and a fake" {
  expect lines(after_a_theft()).join("\n") == """
    THE WEEK IS OVER. Here is where everything really is.

        A  B  C  D  E  F  G  H  I  J  K  L  M  N  O
      +---------------------------------------------+
    1 |            ###       +          '''         | @  You    5
    2 |   [=][=]   ###               #########      | M  Mabel  0
    3 |   [=][=]         '''               ###      | O  Otto   2
    4 |                        ######             + |
    5 | +       ######            ###   '''         |
    6 |         ###          +                [=][=]|
    7 |   '''   ###            '''            [=][=]|
    8 |               [=][=]      #########         |
    9 |         '''   [=][=]          O2   '''      |
      +---------------------------------------------+

    Your bones
      --  marrowbone (5)     still being carried

    Mabel's bones
      Nothing at all.

    Otto's bones
      K9  pig's trotter (2)  buried Tuesday afternoon, seen by nobody

    Nobody's bones
      A5  antler (3)         lying by the bin
      A5  drumstick (1)      lying by the bin
      A5  rubber bone (1)    lying by the bin
      H1  biscuit bone (1)   lying by the door
      H6  fish bone (1)      lying by the bench
      O4  duck wing (1)      lying by the gate
      O4  soup bone (2)      lying by the gate
      --  Still indoors: wishbone, spare rib, lamb chop, turkey neck, rawhide knot,
          oxtail, beef knuckle, mutton shank, T-bone, ham bone, venison shin,
          Sunday joint.

    What you got wrong
      G4  "There's a bone here." Otto faked it on Wednesday afternoon.
      G5  "My pig's trotter is here." Otto dug it up on Tuesday afternoon.
      G5  Monday, turn 20: "Otto didn't see me dig." Oh, but Otto did.
      G4  Wednesday, turn 16: "Mabel saw Otto dig." It was too far to make out.

    What Mabel got wrong
      Nothing at all.

    What Otto got wrong
      G4  Wednesday, turn 16: "Mabel saw me dig." It was too far to make out.

    You win, with 5 points. Good dog!
    """
}

// Reads the reveal as a player would. A bone with its worth is a row under its owner's heading.
fn expect_every_bone_listed(game: Game) {
  var heading: Text = "", listed = Map<Bone, (Text, Text)>()
  for line in lines(game) {
    if not line.starts_with(" ") { heading = line }
    for bone in Bone.all {
      if not line.contains("{bone.title} ({bone.worth})") { continue }
      expect not listed.has(bone)
      listed[bone] = (copy heading, copy line[2..4])
    }
  }

  headings = ["Your bones", "Mabel's bones", "Otto's bones"]
  for bone in Bone.all {
    match game.world.place_of(bone) {
      :buried(spot, owner) => expect listed[bone] == (headings[Int(owner)], "{spot}")
      :carried(owner) => expect listed[bone] == (headings[Int(owner)], "--")
      :lying(landmark) => expect listed[bone] == ("Nobody's bones", "{landmark.spot}")
      :indoors => expect not listed.has(bone)
    }
  }
}

test "whenever the week is ended, each bone is listed once, where it really is" {
  each_random_turn(each(0..6), (_, dog, game) => {
    if dog is :otto and game.time.turn % 10 == 9 { expect_every_bone_listed(game) }
  })
}

test "a bone that was under a fake is told of as dug up, and not as faked" {
  var game = Game(3)
  go(edit game, :otto, "H1")
  go(edit game, :otto, "G4")
  go(edit game, :you, "H4")
  take_turn(edit game, :otto, :bury)
  take_turn(edit game, :otto, :fake)
  go(edit game, :you, "K9")
  go(edit game, :mabel, "G4")
  take_turn(edit game, :mabel, :dig)
  expect lines(game).has(`  G4  "There's a bone here." Mabel dug it up on Monday evening.`)
}

test "faking over a bone that you don't know of gives you nothing to be wrong about" {
  var game = Game(3)
  go(edit game, :you, "K9")
  go(edit game, :otto, "H1")
  go(edit game, :otto, "G4")
  take_turn(edit game, :otto, :bury)
  sleep(edit game)
  go(edit game, :you, "G4")
  take_turn(edit game, :you, :fake)
  expect_section(lines(game), "What you got wrong", [])
  expect game.mind_of(:you).beliefs().is_empty()
}

test "a find's story is of that bone, though the one below it was fetched later" {
  var game = Game(1)
  while game.time.day is :monday { take_turn(edit game, :you, :wait) }
  go(edit game, :you, "K9")
  go(edit game, :otto, "H1")
  go(edit game, :mabel, "H1")
  expect game.world.body(:mabel).carrying == :soup
  story = `  H1  "The mutton shank is by the door." Otto fetched it on Tuesday morning.`
  expect lines(game).has(story)
}

// A model of the reveal. It writes each story down as it happens, where the reveal looks back.
type Chronicle {
  burials: Map<Spot, Text> = Map(),   // When a hole was last filled, and who saw.
  fillings: Map<Spot, Text> = Map(),  // The same, for a dog who thinks that it's empty.
  thefts: Map<(Spot, Bone), Text> = Map(),
  letdowns: Map<(Dog, Spot), Text> = Map(),     // Why a burial that a dog watched has left no bone.
  diggings: Map<Spot, Text> = Map(),            // The last one at each square.
  false_hopes: Map<(Dog, Spot), Text> = Map(),  // Why loose earth that a dog noticed hides no bone.
  fetches: Map<Bone, Text> = Map(),
  misjudgments: List<(Dog, Text)> = [],  // Who was wrong about a witness, and the row that says so.
}

fn Chronicle.note(edit self, game: Game, event: Event) {
  Event { time, dog, spot, deed } = event
  watchers = Dog.all.filter(other => other != dog and watches(game, other, dog))
  if deed is :picked_up(bone) {
    @fetches[bone] = "{dog.title} fetched it on {time}."
    return
  }

  if deed is :buried(_) | :swapped(_, _) {
    @burials[spot] = "buried {time}, seen by {names(watchers)}"
    @fillings[spot] = "{dog.title} hid a bone in it on {time}."
  }

  if deed is :unearthed(bone) | :swapped(_, bone) {
    @thefts[(spot, bone)] = "{dog.title} dug it up on {time}."
    for each in Dog.all { @letdowns[(each, spot)] = "{dog.title} dug it up on {time}." }
  }

  what_it_did = match deed {
    :unearthed(_) => "dug it up"
    :faked => "faked it"
    :found_nothing => "found nothing"
    else => "left a bone, so this is never to blame,"
  }

  @diggings[spot] = "{dog.title} {what_it_did} on {time}."
  if deed is :unearthed(_) {
    for each in Dog.all { @false_hopes[(each, spot)] = @diggings[spot] }
  }

  if deed is :faked {
    for watcher in watchers {
      @letdowns[(watcher, spot)] = "{dog.title} faked it on {time}."
    }
  }

  label = "{spot} {time.day.title}, turn {time.turn + 1}:"
  for judge in watchers + [dog] {
    digger = if judge == dog { "me" } else { ["you", "Mabel", "Otto"][Int(dog)] }
    for other in Dog.all.filter(each => each != judge and each != dog) {
      is_counted = sees(game, judge, other) and has_clear_line(game.world.spot_of(other), spot)
      story = match (is_counted, watchers.has(other)) {
        (false, true) => "\"{other.title} didn't see {digger} dig.\" Oh, but {name(other)} did."
        (true, false) => "\"{other.title} saw {digger} dig.\" It was too far to make out."
        else => continue
      }

      @misjudgments.push((judge, "{label} {story}"))
    }
  }
}

fn in_reading_order() -> List<Spot> { all_spots().sorted_by(spot => (spot.column, spot.row)) }

fn Chronicle.bones_of(self, game: Game, dog: Dog) -> List<Text> {
  var carried = List<Text>(), buried = List<Text>()
  for bone in Bone.all {
    label = "{bone.title} ({bone.worth})"
    place = game.world.place_of(bone)
    if place == :carried(dog) { carried.push("-- {label} still being carried") }
    if place is :buried(spot, owner) and owner == dog {
      buried.push("{spot} {label} {@burials[spot]}")
    }
  }

  carried + buried.sorted()
}

fn Chronicle.mistakes_of(self, game: Game, dog: Dog) -> List<Text> {
  (world, mind) = (game.world, game.mind_of(dog))
  beliefs = mind.beliefs()
  var rows = List<Text>()
  for spot in in_reading_order() {
    is_full = Bone.all.any(bone => world.place_of(bone) is :buried(hole, _) and hole == spot)
    match beliefs.get(spot)?.contents {
      some(:known(bone)) if world.place_of(bone) != :buried(spot, dog) => {
        rows.push("{spot} \"My {bone.title} is here.\" {@thefts[(spot, bone)]}")
      }
      some(:some_bone(_)) if not is_full => {
        rows.push("{spot} \"There's a bone here.\" {@letdowns[(dog, spot)]}")
      }
      some(:suspected) if not is_full => {
        rows.push("{spot} \"That loose earth hides a bone.\" {@false_hopes[(dog, spot)]}")
      }
      some(:nothing) if is_full => rows.push("{spot} \"This hole is empty.\" {@fillings[spot]}")
      else => {}
    }
  }

  for landmark in Landmark.all {
    if mind.find_at(landmark) is some(bone) and @fetches.get(bone) is some(story) {
      rows.push("{landmark.spot} \"The {bone.title} is by the {landmark}.\" {story}")
    }
  }

  for (judge, row) in @misjudgments {
    if judge == dog { rows.push(row) }
  }

  rows
}

// Expects these rows under the heading, however they're padded and wrapped.
fn expect_section(printed: [Text], heading: Str, rows: [Text]) {
  words = rows_under(printed, heading).join(" ").words().list().join(" ")
  expect words == if rows.is_empty() { "Nothing at all." } else { rows.join(" ") }
}

// Notes the turn that has just been played, and now and then compares the reveal with the model.
fn Chronicle.follow(edit self, before: Game, game: Game, edit told: Set<Text>) {
  for record in game.history[before.history.size..] { @note(game, record.event) }
  for dog in Dog.all {
    for memory in game.mind_of(dog).journal[before.mind_of(dog).journal.size..] {
      if memory is :loose_earth(_, spot) { @false_hopes[(dog, spot)] = @diggings[spot] }
    }
  }

  if game.phase != :turn_of(:you) or game.time.turn % 5 != 4 { return }
  printed = lines(game)
  for dog in Dog.all {
    heading = ["Your bones", "Mabel's bones", "Otto's bones"][Int(dog)]
    expect_section(printed, heading, @bones_of(game, dog))
    rows = @mistakes_of(game, dog)
    expect_section(printed, "What {name(dog)} got wrong", rows)
    told.extend(rows)
  }
}

test "whenever the week is ended, each story in the reveal is the one that a chronicle tells" {
  var told = Set<Text>()
  for seed in 0..8 {
    var restless = Chronicle {}, squabbling = Chronicle {}
    each_random_turn(seed, (before, _, game) => restless.follow(before, game, edit told))
    each_squabbling_turn(seed, (before, _, game) => squabbling.follow(before, game, edit told))
  }

  // Each kind of story has to come up often, or this would show little.
  for kind in ["My ", "faked it", "hid a bone", "fetched it", "Oh, but", "too far"] {
    expect told.count(row => row.contains(kind)) >= 10
  }

  for digger in ["me", "you", "Mabel", "Otto"] {
    expect told.count(row => row.contains(" {digger} dig.")) >= 10
  }

  expect told.count(row => row.contains("There's a bone") and row.contains("dug it up")) >= 10
  for cause in ["dug it up", "faked it", "found nothing"] {
    expect told.count(row => row.contains("loose earth") and row.contains(cause)) >= 10
  }
}

// This reads only the printed rows, as a player would.
test "no two of a dog's mistakes are about the same thing, so none can contradict another" {
  for seed in 0..20 {
    printed = lines(self_play(seed))
    for dog in Dog.all {
      var subjects = Set<Text>()
      for row in rows_under(printed, "What {name(dog)} got wrong") {
        [label, thought, _] = row.split('"').list() else continue

        // A row is about what's at a square, or else about one witness to one digging.
        is_dated = label.contains(", turn ")
        subject = if is_dated { label + thought.replace("didn't see", "saw") } else { label }
        expect not subjects.has(subject)
        subjects.add(subject)
      }
    }
  }
}

test "the richest dog wins, and equals tie" {
  var world = World.new()
  expect verdict(world) == "All three of you tie, with 0 points each."
  bring(edit world, :otto, :wing, "H6")
  expect verdict(world) == "Otto wins, with 1 point."
  bring(edit world, :mabel, :fish, "H6")
  expect verdict(world) == "Mabel and Otto tie, with 1 point each."
  bring(edit world, :you, :ham, "H6")
  expect verdict(world) == "You win, with 4 points. Good dog!"
}
