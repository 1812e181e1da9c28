import ./cast { Dog }
import ./game { Game }
import ./helpers { at, each_squabbling_round, each_squabbling_turn, go, sleep, take_turn, watches }
import ./news
import ./screen
import ./senses { Event }
import ./world { Action }
import ./yard { Spot }

fn Game.your_score(self) -> Int { believed_score(@mind_of(:you)) }

// On Monday you bury the pig's trotter, which is worth 2, at G5. On Tuesday you watch it from G7.
fn guarding_a_cache() -> Game {
  var game = Game(3)
  go(edit game, :you, "H1")
  go(edit game, :you, "G5")
  take_turn(edit game, :you, :bury)
  sleep(edit game)
  go(edit game, :you, "G7")
  game
}

// Otto takes the trotter to F4 while you're behind the shed. Then you go back to its hole.
fn after_an_unseen_theft() -> Game {
  var game = guarding_a_cache()
  go(edit game, :you, "E9")
  go(edit game, :otto, "G5")
  take_turn(edit game, :otto, :dig)
  go(edit game, :otto, "F4")
  go(edit game, :you, "G5")
  game
}

test "a theft that you watch lowers your score at once" {
  var game = guarding_a_cache()
  go(edit game, :otto, "G5")
  expect game.your_score() == 2
  take_turn(edit game, :otto, :dig)
  expect game.your_score() == 0
}

test "a theft that you miss doesn't show until you find the hole empty" {
  var game = after_an_unseen_theft()
  expect game.world.score(:you) == 0 and game.your_score() == 2
  take_turn(edit game, :you, :dig)
  expect game.your_score() == 0
}

test "a bone that you steal back counts once, though you never knew that it was gone" {
  var game = after_an_unseen_theft()
  take_turn(edit game, :otto, :bury)
  go(edit game, :you, "F4")
  for action in [Action.dig, Action.bury] {
    take_turn(edit game, :you, action)
    expect game.world.score(:you) == 2 and game.your_score() == 2
  }
}

test "your score doesn't tell a fake over your cache from a swap" {
  (action, true_score) = each((Action.fake, 2), (Action.bury, 0))
  var game = guarding_a_cache()
  go(edit game, :otto, "O4")
  go(edit game, :otto, "G5")
  take_turn(edit game, :otto, action)
  expect game.mind_of(:you).beliefs().get(at("G5"))?.contents == :some_bone(:otto)
  expect game.world.score(:you) == true_score and game.your_score() == 0
}

// A model of the caches that you'd count by hand. It goes by the game, and not your mind.
type Tally { caches: Map<Spot, Bone> = Map() }

// Notes a deed that you did or watched.
fn Tally.note(edit self, event: Event) {
  Event { dog, spot, deed, .. } = event
  if deed is :picked_up(_) or (dog is :you and deed is :faked) { return }

  _ = @caches.swap_remove(spot)
  if deed is :unearthed(found) | :swapped(_, found) and (dog is :you or deed is :unearthed(_)) {
    @caches.retain((_, bone) => bone != found)
  }

  if dog is :you and deed is :buried(bone) | :swapped(bone, _) { @caches[spot] = bone }
}

test "your score is your mouth and your caches added up, after every move of 40 weeks" {
  var too_high = 0, too_low = 0, just_right = 0
  for seed in 0..40 {
    var tally = Tally {}
    each_squabbling_turn(seed, (before, _, game) => {
      for record in game.history[before.history.size..] {
        if watches(game, :you, record.event.dog) { tally.note(record.event) }
      }

      in_mouth = game.world.body(:you).carrying?.worth else 0
      score = game.your_score()
      expect score == in_mouth + tally.caches.values().sum(bone => bone.worth)

      if score > game.world.score(:you) { too_high += 1 }
      if score < game.world.score(:you) { too_low += 1 }
      if score == game.world.score(:you) and not tally.caches.is_empty() { just_right += 1 }
    })
  }

  // Each has to come up often, or this would show little.
  expect too_high >= 100 and too_low >= 100 and just_right >= 100
}

// What you should read of your caches after a deed that's in your view.
fn Tally.warnings(self, event: Event) -> List<Text> {
  Event { dog, spot, deed, .. } = event
  sees_inside =
    deed is :unearthed(_) | :found_nothing or (dog is :you and deed is :buried(_) | :swapped(_, _))
  var lines = List<Text>()
  for hole in @caches.keys().sorted_by(each => (each.column, each.row)) {
    bone = @caches[hole]
    comes_up = deed is :unearthed(found) | :swapped(_, found) and found == bone
    if sees_inside and comes_up != (hole == spot) {
      lines.push("Your {bone.title} ({bone.worth}) is gone from {hole}.")
    } else if not sees_inside and dog is not :you and hole == spot {
      lines.push("Your {bone.title} ({bone.worth}) may be gone from {hole}.")
    }
  }

  lines
}

test "each loss of a cache is told once, straight after the digging that shows it" {
  var all_warnings = List<Text>()
  for seed in 0..100 {
    var tally = Tally {}
    each_squabbling_round(seed, round => {
      deeds = round.now.journal[round.was.journal.size..].filter(memory => memory is :deed(_, _))
      expect deeds.size == round.watched.size

      var passages = List<List<Text>>()
      for index, event in round.watched {
        passages.push([news.deed_line(deeds[index])] + tally.warnings(event))
        tally.note(event)
      }

      told = news.between(round.was, round.now, :watch).lines()
      for passage in passages { expect told.join("\n").contains(passage.join("\n")) }
      warnings = passages.flat_map(passage => copy passage[1..])
      expect told.filter(line => line.starts_with("Your ")) == warnings
      all_warnings.append(warnings)
    })
  }

  // Each has to come up often, or this would show little.
  for kind in ["is gone", "may be gone"] {
    expect all_warnings.count(line => line.contains(kind)) >= 50
  }
}

// The bones that count in your score, as a player would read them off the screen.
fn bones_on_screen(mind: Mind) -> List<Bone> {
  notes = screen.notes(mind).join("\n")
  Bone.all.filter(
    bone => mind.view.body.carrying == bone or notes.contains(": your {bone.title} (")
  )
}

test "whenever a bone stops counting in your score, that turn's lines name it" {
  var losses = 0
  for seed in 0..40 {
    each_squabbling_round(seed, round => {
      (was, now) = (round.was, round.now)
      kept = bones_on_screen(now)
      expect believed_score(now) == kept.sum(bone => bone.worth)
      for bone in bones_on_screen(was).filter(each => not kept.has(each)) {
        expect news.between(was, now, :rest).lines().any(line => line.contains("{bone.title} ("))
        losses += 1
      }
    })
  }

  expect losses >= 100
}
