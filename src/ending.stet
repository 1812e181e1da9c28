// The reveal at the week's end. It's the only thing printed that isn't drawn from your own Mind.
import unicode/wrapping
import ./belief { Belief }
import ./cast { Bone, Dog }
import ./clock { Time }
import ./game { Game, Record, last_move }
import ./mistakes { Misjudged }
import ./screen
import ./senses { Event }
import ./words { name, names, points, with_worth }
import ./world { Deed, World }
import ./yard { Spot }

const line_width = 79

pub fn lines(game: Game) -> List<Text> {
  world = game.world
  ["THE WEEK IS OVER. Here is where everything really is.", ""]
    + screen.draw_yard(scores(world), spot => mark(world, spot))
    + Dog.all.flat_map(dog => hoard(game, dog))
    + leftovers(world)
    + Dog.all.flat_map(dog => mistakes_of(game, dog))
    + ["", verdict(world)]
}

fn scores(world: World) -> List<Text> {
  Dog.all.map(dog => "{initial(dog)}  {dog.title.pad_end(5)} {"{world.score(dog)}".pad_start(2)}")
}

fn initial(dog: Dog) -> Text {
  if dog is :you { "@" } else { dog.title[..1] }
}

// A cache is drawn as its owner and its worth.
fn mark(world: World, spot: Spot) -> Text? {
  bone = try world.buried_at(spot)
  :buried(_, owner) = world.place_of(bone) else panic("it's in this hole")
  " {initial(owner)}{bone.worth}"
}

// The bone in a dog's mouth, and then its caches.
fn hoard(game: Game, dog: Dog) -> List<Text> {
  var rows = List<Text>()
  if game.world.body(dog).carrying is some(bone) {
    rows.push(bone_row("--", bone, "still being carried"))
  }

  caches = Bone.all.filter_map(bone => match game.world.place_of(bone) {
    :buried(spot, owner) if owner == dog => (spot, bone)
    else => none
  })

  for (spot, bone) in caches.sorted_by(((hole, _)) => hole.notes_order()) {
    burial = burial_at(game, spot)
    story = "buried {burial.event.time}, seen by {names(burial.watchers)}"
    rows.push(bone_row("{spot}", bone, story))
  }

  section(if dog is :you { "Your bones" } else { "{dog.title}'s bones" }, rows)
}

fn leftovers(world: World) -> List<Text> {
  lying = Bone.all.filter_map(bone => match world.place_of(bone) {
    :lying(landmark) => (landmark, bone)
    else => none
  })

  var rows = lying
    .sorted_by(((landmark, bone)) => (landmark.spot.notes_order(), bone.title))
    .map(((landmark, bone)) => bone_row("{landmark.spot}", bone, "lying by the {landmark}"))

  indoors = Bone.all.filter(bone => world.place_of(bone) is :indoors).map(bone => bone.title)
  if not indoors.is_empty() {
    rows.append(wrapped_row("--", "Still indoors: {indoors.join(", ")}."))
  }

  if rows.is_empty() { [] } else { section("Nobody's bones", rows) }
}

// Each mistake is given in the dog's own words, and then put right.
fn mistakes_of(game: Game, dog: Dog) -> List<Text> {
  mind = game.mind_of(dog)
  beliefs = mind.beliefs()
  var rows = List<Text>()
  for spot in mistakes.wrong_holes(game.world, dog, mind).sorted_by(spot => spot.notes_order()) {
    rows.append(wrapped_row("{spot}", wrong_hole(game, dog, spot, beliefs[spot])))
  }

  for (landmark, bone) in mistakes.vanished_finds(game.world, mind) {
    fetch = last_at(game, landmark.spot, event => event.deed == :picked_up(bone)).event
    story = corrected("The {bone.title} is by the {landmark}", fetch, "fetched it")
    rows.append(wrapped_row("{landmark.spot}", story))
  }

  for mistake in mistakes.misjudged(game, dog) {
    rows.append(wrapped_row("{mistake.digging.spot}", wrong_witness(dog, mistake)))
  }

  section("What {name(dog)} got wrong", rows)
}

fn wrong_hole(game: Game, dog: Dog, spot: Spot, belief: Belief) -> Text {
  match belief.contents {
    :known(bone) => {
      theft = last_at(game, spot, event => event.deed.taken_out() == bone).event
      corrected("My {bone.title} is here", theft, "dug it up")
    }
    :some_bone(digger) => {
      // A fake may have had a real bone below it, so any later theft is the better story.
      cause = last_at(game, spot, event => {
        is_the_one_seen = event.time == belief.since and event.dog == digger
        is_the_one_seen or event.deed.taken_out() is not none
      }).event

      corrected("There's a bone here", cause, letdown(cause.deed))
    }
    :suspected => {
      cause = last_at(game, spot, event => {
        event.deed is :unearthed(_)
          or move_order(event.time, event.dog) < move_order(belief.since, dog)
      }).event

      corrected("That loose earth hides a bone", cause, letdown(cause.deed))
    }
    :nothing => {
      burial = burial_at(game, spot).event
      corrected("This hole is empty", burial, "hid a bone in it")
    }
  }
}

// How a digging came to leave a hole without the bone that a dog expects.
table letdown(deed: Deed) -> Str {
  :faked         => "faked it"
  :found_nothing => "found nothing"
  else           => "dug it up"
}

fn move_order(time: Time, dog: Dog) -> (Int, Int, Int) { (Int(time.day), time.turn, Int(dog)) }

fn corrected(thought: Str, event: Event, what_it_did: Str) -> Text {
  "\"{thought}.\" {event.dog.title} {what_it_did} on {event.time}."
}

fn wrong_witness(dog: Dog, mistake: Misjudged) -> Text {
  Misjudged { digging, witness, was_watching } = mistake
  date = "{digging.time.day.title}, turn {digging.time.turn + 1}"
  digger = if digging.dog == dog { "me" } else { name(digging.dog) }
  if was_watching {
    "{date}: \"{witness.title} didn't see {digger} dig.\" Oh, but {name(witness)} did."
  } else {
    "{date}: \"{witness.title} saw {digger} dig.\" It was too far to make out."
  }
}

fn verdict(world: World) -> Text {
  best = Dog.all.map(dog => world.score(dog)).max() else panic("there are dogs")
  match Dog.all.filter(dog => world.score(dog) == best) {
    [:you] => "You win, with {points(best)}. Good dog!"
    [winner] => "{winner.title} wins, with {points(best)}."
    [first, second] => "{first.title} and {second.title} tie, with {points(best)} each."
    else => "All three of you tie, with {points(best)} each."
  }
}

fn burial_at(game: Game, spot: Spot) -> Record {
  // It's the owner's burial of the bone that's there now, which nothing has moved since.
  claim every bone: Bone {
    if game.world.place_of(bone) is :buried(hole, owner) and hole == spot {
      result == last_move(game.history, bone) and result.event.dog == owner
    }
  }

  bone = game.world.buried_at(spot) else panic("only a full hole has a burial to tell of")
  last_at(game, spot, event => put_in(event.deed) == bone)
}

// Whatever is so at a square, the history has an event there that made it so.
fn last_at(game: Game, spot: Spot, is_wanted: fn(Event) -> Bool) -> Record {
  // Nothing of the kind has happened there since.
  claim any at, record in game.history {
    record == result
      and record.event.spot == spot
      and is_wanted(record.event)
      and every later in game.history[at + 1..] {
        later.event.spot != spot or not is_wanted(later.event)
      }
  }

  game.history.last_where(record => record.event.spot == spot and is_wanted(record.event))
    else panic("the history is complete")
}

fn put_in(deed: Deed) -> Bone? {
  if deed is :buried(bone) | :swapped(bone, _) { bone } else { none }
}

fn section(heading: Text, rows: List<Text>) -> List<Text> {
  ["", heading] + if rows.is_empty() { ["  Nothing at all."] } else { rows }
}

fn bone_row(label: Str, bone: Bone, detail: Str) -> Text {
  "  {label}  {with_worth(bone).pad_end(17)}  {detail}"
}

fn wrapped_row(label: Str, text: Str) -> List<Text> {
  rows = wrapping.at_spaces(text, F64(line_width - 6), word => F64(word.size))
  List.filled_by(rows.size, at => "  {if at == 0 { label } else { "  " }}  {rows[at]}")
}
