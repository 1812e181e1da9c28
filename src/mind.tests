import ./belief { Contents }
import ./clock
import ./helpers { at, walk }
import ./scene { Scene }
import ./world { Deed, World }

// The dogs stand on these squares, and the mind is Mabel's.
fn standing_at(mabel: Str, you: Str, otto: Str) -> Scene {
  var world = World.new()
  for (dog, name) in [(Dog.mabel, mabel), (Dog.you, you), (Dog.otto, otto)] {
    _ = walk(edit world, dog, name)
  }

  Scene(:mabel, world)
}

fn Scene.belief(self, name: Str) -> Belief? { @mind.beliefs().get(at(name)) }

test "she counts a far dog whom she can see, and not a near one in the long grass" {
  var scene = standing_at(mabel: "H4", you: "G3", otto: "A4")
  scene.show(:mabel, :buried(:ham))
  expect scene.belief("H4")?.witnesses == [:you, :otto]  // You're right next to her.

  _ = walk(edit scene.world, :mabel, "G5")
  scene.show(:mabel, :buried(:rib))
  expect scene.belief("G5")?.witnesses == []
}

test "she falls for a fake until she digs it up" {
  var scene = standing_at(mabel: "H4", you: "F4", otto: "C4")
  scene.show(:you, :faked)
  expect scene.belief("F4")
    == Belief { contents: :some_bone(:you), since: clock.start, witnesses: [:otto] }

  _ = walk(edit scene.world, :mabel, "F4")
  scene.show(:mabel, :found_nothing)
  expect scene.belief("F4")?.contents == :nothing
}

test "she knows of a raid only if she sees it" {
  var scene = standing_at(mabel: "H4", you: "H4", otto: "O1")
  scene.show(:mabel, :buried(:ham))
  (lookout, expected) = each(("F4", Contents.nothing), ("O9", Contents.known(:ham)))
  _ = walk(edit scene.world, :mabel, lookout)
  scene.show(:you, :unearthed(:ham))
  expect scene.belief("H4")?.contents == expected
}

test "seeing her bone come out of another hole tells her that it has moved" {
  var scene = standing_at(mabel: "H4", you: "F4", otto: "O1")
  scene.show(:mabel, :buried(:ham))
  scene.show(:you, :unearthed(:ham))
  expect scene.belief("H4") is none
}

test "turning her bone up in a swap tells her that it has moved, and leaves her other cache alone" {
  var scene = standing_at(mabel: "H4", you: "O9", otto: "O1")
  for (name, deed) in [("H4", Deed.buried(:ham)), ("G4", Deed.buried(:wing))] {
    _ = walk(edit scene.world, :mabel, name)
    scene.show(:mabel, deed)
  }

  other_cache = scene.belief("G4")
  _ = walk(edit scene.world, :mabel, "F4")
  scene.show(:mabel, :swapped(:rib, :ham))
  expect scene.belief("H4") is none and scene.belief("F4")?.contents == :known(:rib)
  expect scene.belief("G4") == other_cache and other_cache?.contents == :known(:wing)
}

test "faking over her own cache keeps the bone, and adds the witnesses" {
  var scene = standing_at(mabel: "H4", you: "O9", otto: "O1")
  scene.show(:mabel, :buried(:ham))
  _ = walk(edit scene.world, :otto, "F4")
  scene.show(:mabel, :faked)
  expect scene.belief("H4")
    == Belief { contents: :known(:ham), since: clock.start, witnesses: [:otto] }
}

test "whoever did or watched a burial or a fake is a witness to her later cache, even in a swap" {
  (dog, deed) = each(
    (Dog.mabel, Deed.faked),
    (Dog.mabel, Deed.buried(:rib)),
    (Dog.you, Deed.faked),
    (Dog.you, Deed.buried(:rib)),
  )
  var scene = standing_at(mabel: "H4", you: "H4", otto: "F4")
  scene.show(dog, deed)
  for other in [Dog.you, Dog.otto] { _ = walk(edit scene.world, other, "O9") }
  scene.show(:mabel, if deed is :faked { :buried(:ham) } else { :swapped(:ham, :rib) })
  expect scene.belief("H4")?.witnesses == [:you, :otto]
}

test "a dog who seems to bury where he watched her fake is still a witness to her later cache" {
  var scene = standing_at(mabel: "H4", you: "O9", otto: "H4")
  scene.show(:mabel, :faked)
  scene.show(:otto, :faked)
  expect scene.belief("H4")?.witnesses == []

  _ = walk(edit scene.world, :otto, "O9")
  scene.show(:mabel, :buried(:ham))
  expect scene.belief("H4")?.witnesses == [:otto]
}

test "she remembers who watched a hole after she has given up the cache in it" {
  var scene = standing_at(mabel: "H4", you: "O9", otto: "F4")
  scene.show(:mabel, :buried(:ham))
  scene.show(:otto, :unearthed(:ham))
  expect scene.belief("H4") is none

  _ = walk(edit scene.world, :otto, "O9")
  scene.show(:mabel, :buried(:rib))
  expect scene.belief("H4")?.witnesses == [:otto]
}

test "she forgets a find that she sees come up, but not one that another dog turns up in a swap" {
  (dog, deed, is_forgotten) = each(
    (Dog.mabel, Deed.unearthed(:ham), true),
    (Dog.mabel, Deed.swapped(:rib, :ham), true),
    (Dog.you, Deed.unearthed(:ham), true),
    (Dog.you, Deed.swapped(:rib, :ham), false),
    (Dog.you, Deed.unearthed(:rib), false),
    (Dog.otto, Deed.unearthed(:ham), false),
  )
  var scene = standing_at(mabel: "H4", you: "N9", otto: "O1")
  scene.world.put_out(:ham, :bench)
  scene.show(:otto, :faked)
  _ = walk(edit scene.world, :mabel, "O9")
  scene.show(dog, deed)
  expect (scene.mind.find_at(:bench) is none) == is_forgotten
  expect scene.mind.has_checked_today(:bench) == not is_forgotten
}

test "she remembers a find and a dog that have gone out of sight" {
  var scene = standing_at(mabel: "H4", you: "F4", otto: "O1")
  scene.world.put_out(:ham, :bench)
  scene.show(:otto, :faked)
  _ = walk(edit scene.world, :mabel, "O9")
  _ = walk(edit scene.world, :you, "H6")
  scene.show(:otto, :faked)
  expect scene.mind.find_at(:bench) == :ham and scene.mind.has_checked_today(:bench)
  expect scene.mind.last_spot_of(:you) == at("F4")
  expect scene.mind.journal.is_empty()
}
