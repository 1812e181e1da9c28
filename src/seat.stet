// Your seat at the game. It keeps the world and the other dogs' minds from the code that talks to
// you, so until the reveal that code has only your own Mind and the phase of the day to go on.
// Anything else that's made public here could give a secret away.
import ./brain { Brain }
import ./cast { Dog }
import ./ending
import ./game { Game, Phase }
import ./mind { Mind }
import ./world { Action }

// It's unique so that nobody can peek, by playing ahead on a copy or by finishing one.
pub unique type Seat { game: Game, mabel: Brain, otto: Brain }
  claim @mabel.dog == :mabel and @otto.dog == :otto

pub fn Seat.new(seed: Int) -> Seat {
  Seat { game: Game(seed), mabel: Brain(:mabel, :worrier, seed), otto: Brain(:otto, :rogue, seed) }
}

pub fn Seat.mind(self) -> read Mind {
  claim identical(result, @game.mind_of(:you))

  @game.mind_of(:you)
}

pub fn Seat.phase(self) -> Phase { @game.phase }

pub fn Seat.play_round(edit self, your_action: Action) {
  claim before Game.play(_, dog, action) {
    if dog is :you { action == your_action }
  }

  // A computer dog makes the move that its own brain chose, from its own mind as it is just then.
  claim before Game.play(game, dog, action) {
    dog is :you
      or any Brain.choose(brain, mind) returned chosen {
        brain.dog == dog and identical(mind, game.mind_of(dog)) and chosen == action
      }
  }

  // Its moves are legal.
  claim before Game.play(game, dog, action) {
    dog is :you or game.world.body(dog).refusal(action) is none
  }

  claim Brain.choose.calls.size == 2 and Game.play.calls.size == 3

  for dog in Dog.all {
    action = match dog {
      :you => your_action
      :mabel => @mabel.choose(@game.mind_of(:mabel))
      :otto => @otto.choose(@game.mind_of(:otto))
    }

    // allow(slow-guard): checking that a move is legal only looks at 21 bones.
    @game.play(dog, action)
  }
}

pub fn Seat.start_day(edit self) { @game.start_day() }

// Gives up the seat, in return for the reveal.
pub fn Seat.finish(take self) -> List<Text> { ending.lines(@game) }
