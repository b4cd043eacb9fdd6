// The page's own turns, with pauses that let a person follow them. rules/rivals.stet has its plans.
import ./play
import ./rules/boards { Move }
import ./rules/game { Tilt, leftmost_tilt, rightmost_tilt }
import ./rules/rivals { best_tilts, moves_to_come }
import ./sound

// The page's cone has chosen its tilt, and is about to lock it. This is kept with the game, so that
// a reload doesn't let it choose again.
pub var has_tilted = false

pub live is_moving = take_turn.running

// Gives up any turn that's under way, and carries on from wherever the game in play has got to.
pub fn resume(has_tilted: Bool) {
  take_turn.stop()
  @has_tilted = has_tilted
  is_sweeping = play.game.turn() == :sweeper and not play.chosen.is_person(:sweeper)
  has_swept = is_sweeping and planned_moves().is_empty()
  if not has_swept { take_turn() }
}

// Does nothing if it's a person's turn.
pub action take_turn() {
  restart if running

  side = play.game.turn() else return
  if play.chosen.is_person(side) { return }
  await sleep(400ms)
  if side == :cone { await tilt_and_lock() } else { await sweep() }
}

fn tilt_and_lock() {
  if not @has_tilted {
    tilt = choose_tilt()
    play.change(it => it.aim(tilt))
  }

  @has_tilted = true
  await sleep(500ms)
  play.change(it => it.lock_tilt())
  @has_tilted = false
}

// A sleepy cone lolls anywhere in every third round.
fn choose_tilt() -> Tilt {
  if play.chosen.rival == :sleepy and play.game.round % 3 == 1 {
    leftmost_tilt + Random.below(rightmost_tilt - leftmost_tilt + 1)
  } else {
    tilts = best_tilts(play.game)
    tilts[Random.below(tilts.size)]
  }
}

fn planned_moves() -> List<Move> { moves_to_come(play.game, play.chosen.rival == :sleepy) }

fn sweep() {
  for move in planned_moves() {
    play.change(it => it.move_board(move)) catch _ { panic("the rival's move was refused") }
    sound.knock()
    await sleep(700ms)
  }
}
