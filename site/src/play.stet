// The game in play, and what's worked out from it. session.stet loads it, and person.stet,
// rival.stet and drop.stet each change it in their turn.
import ./rules/afternoon { Afternoon }
import ./rules/game { Game, upright }
import ./rules/outlook { outlook_of }
import ./setup { Setup }

// These are stand-ins until session.stet loads a game, as the page opens.
pub var chosen = Setup {}
pub var afternoon = Afternoon(@chosen.plaza.square())

pub live game = @afternoon.game
pub live is_visiting = @afternoon.visit is not none

// The game at the hour that the picture, the tables, the totals and the forecast show.
pub live game_in_view = @afternoon.visit else @game

pub live preview = if @game_in_view.winner() is none { some(@game_in_view.preview()) } else { none }

pub live outlook = outlook_of(@game)

// The hints and the sharpest tilt don't depend on a tilt until it's locked. They go by this, so
// that they aren't worked out again during a drag.
pub live position = with_cone_upright(@game)

fn with_cone_upright(take game: Game) -> Game {
  game.aim(upright)
  game
}

pub fn load(chosen: Setup, take afternoon: Afternoon) {
  @chosen = chosen
  @afternoon = afternoon
}

// An Afternoon keeps to the rules by itself. The caller sees to it that the move is theirs to make.
pub fn change<E>(step: pure fn(edit Afternoon) fails E) fails E { step(edit @afternoon) }
