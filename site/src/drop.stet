// Acts out a scoop's drop, wave by wave, and then ends the round.
import ./picture/motion { Drop, fall_time }
import ./picture/tints { show_flow, show_landing, tints_after }
import ./play
import ./rival
import ./rules/flow { Flow }
import ./rules/square { Square }
import ./setup
import ./sound

pub var phase = Drop.waiting

// The present square as it's drawn, and the color of the cream on each stone. They run ahead of the
// game while a scoop drops. No rule reads them.
pub var drawn_square: Square = play.game.square
pub var tints = tints_after(play.afternoon.played)

tested claim if @phase == :waiting { @drawn_square == play.game.square }

// Puts any scoop that's dropping back in the cone, and draws the game in play as it stands.
pub fn reset() {
  begin.stop()
  @phase = :waiting
  @drawn_square = copy play.game.square
  @tints = tints_after(play.afternoon.played)
}

// What's acted out is the preview's own waves.
pub action begin() {
  skip if running

  outcome = play.game.preview()
  @phase = :falling
  await sleep(fall_time)
  await show_spreading(outcome.waves)
  if not outcome.doomed_tables(play.game.square).is_empty() { sound.groan() }
  await sleep(200ms)
  @phase = :draining
  @drawn_square = outcome.after
  if outcome.drained > 0 { sound.gurgle() }
  await sleep(400ms)
  end_round()
}

fn show_spreading(waves: List<List<Flow>>) {
  sound.splat()
  @phase = :spreading
  show_landing(edit @drawn_square, edit @tints, play.game)
  for flows in waves {
    await sleep(min(90ms, 1600ms / waves.size))
    for flow in flows { show_flow(edit @drawn_square, edit @tints, flow) }
  }
}

fn end_round() {
  play.change(it => it.drop_scoop())
  @phase = :waiting
  winner = play.game.winner() else return rival.take_turn()
  sound.jingle()
  has_won = play.chosen.rival != :friend and winner == play.chosen.side
  if has_won and not play.afternoon.has_gone_back { setup.record_win(play.chosen) }
}
