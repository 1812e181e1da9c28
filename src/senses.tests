import ./clock
import ./helpers { at, bring, open_spots, walk }
import ./world { Action }

// What Otto, who stands at `lookout`, sees when you do something at H4 with a bone in your mouth.
fn ottos_view(lookout: Str, action: Action) -> View {
  var world = World.new()
  bring(edit world, :you, :ham, "H4")
  _ = walk(edit world, :otto, lookout)
  deed = world.act(:you, action) else panic("nothing happened")
  event = Event { time: clock.start, dog: :you, spot: at("H4"), deed }
  view_of(world, :otto, clock.start, event)
}

test "a dog in long grass sees out, and is seen only from next to it" {
  expect can_see(at("G3"), at("I3")) and not can_see(at("I3"), at("G3"))
  expect can_see(at("H3"), at("G3")) and can_see(at("G3"), at("G3"))
}

test "between any two open squares, sight and watching are as the help says" {
  for from in open_spots() {
    for to in open_spots() {
      (across, down) = (from.column - to.column, from.row - to.row)
      is_hidden = to.ground() == :long_grass and not (-1 <= across <= 1 and -1 <= down <= 1)
      is_seen = has_clear_line(from, to) and not is_hidden
      expect can_see(from, to) == is_seen
      expect can_watch(from, to) == (is_seen and -5 <= across <= 5 and -5 <= down <= 5)
    }
  }
}

test "a fake looks just like a burial" {
  view = ottos_view("G3", :bury)
  expect view.event?.deed == :seemed_to_bury
  expect view == ottos_view("G3", :fake)
}

test "digging can be made out from five squares away, but not from six" {
  expect ottos_view("C4", :bury).event is not none
  far = ottos_view("B4", :bury)
  expect far.event is none and far.spot_of(:you) == at("H4")
}

test "a hedge hides the dog, the digging and the finds" {
  view = ottos_view("K4", :bury)
  expect view.event is none and view.spot_of(:you) is none
  expect view.glances
    == [Glance { landmark: :door, find: none }, Glance { landmark: :gate, find: none }]
}

test "loose earth is seen only from its square or the eight around it, long grass included" {
  var world = World.new()
  _ = walk(edit world, :you, "C8")
  _ = world.act(:you, :fake)
  near = ["B7", "C7", "B8", "C8", "D8", "B9", "C9", "D9"].map(at)  // D7 is a hedge.
  for spot in open_spots() {
    _ = walk(edit world, :otto, "{spot}")
    expect view_of(world, :otto, clock.start, none).loose_earth
      == if near.has(spot) { [at("C8")] } else { [] }
  }
}

// What Otto sees from C7, after a dog has done the same at each of these squares and gone home.
fn ottos_view_after(dog: Dog, action: Action, squares: [Str]) -> View {
  var world = World.new()
  for index, name in squares {
    if action is :bury { bring(edit world, dog, Bone.all[index], name) }
    _ = walk(edit world, dog, name)
    _ = world.act(dog, action)
  }

  _ = walk(edit world, dog, "{dog.kennel}")
  _ = walk(edit world, :otto, "C7")
  view_of(world, :otto, clock.start, none)
}

test "loose earth looks the same whoever dug, in whatever order, and with a bone or without" {
  view = ottos_view_after(each(Dog.you, Dog.mabel), each(Action.bury, Action.fake, Action.dig), [
    "B8", "C8",
  ])
  expect view.loose_earth.size == 2
  expect view == ottos_view_after(:you, :bury, ["C8", "B8"])
}
