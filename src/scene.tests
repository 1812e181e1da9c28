// A world that a test arranges by hand, and the mind of one dog in it. Nobody has to wait for a
// turn, and the clock stands still unless the test moves it.
import ./cast { Dog }
import ./clock { Time }
import ./mind { Mind }
import ./senses { Event, view_of }
import ./world { Action, Deed, World }

pub data Scene { world: World, time: Time, viewer: Dog, mind: Mind }

pub fn Scene.new(viewer: Dog, take world: World = World.new(), time: Time = clock.start) -> Scene {
  mind = Mind(view_of(world, viewer, time, none))
  Scene { world, time, viewer, mind }
}

// A dog does this, and the viewer takes in what it sees. Returns what was really done.
pub fn Scene.act(edit self, dog: Dog, action: Action) -> Deed? {
  deed = @world.act(dog, action)
  @show(dog, deed)
  deed
}

// The viewer takes in what it would see if that dog had just done this. The world doesn't change.
pub fn Scene.show(edit self, dog: Dog, deed: Deed?) {
  event = deed.map(done => Event { time: @time, dog, spot: @world.spot_of(dog), deed: done })
  @mind.observe(view_of(@world, @viewer, @time, event))
}
