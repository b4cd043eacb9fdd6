// The game in progress, and the steps of a round as they play out on the page.
import ./notice
import ./picture/motion { Drop, fall_time }
import ./picture/tints { show_flow, show_landing, tints_after }
import ./rival
import ./rules/afternoon { Afternoon }
import ./rules/boards { Move }
import ./rules/flow { Flow }
import ./rules/game { Game, Tilt, upright }
import ./rules/outlook { outlook_of }
import ./rules/square { Square }
import ./setup { Setup }
import ./sound
import ./wording

// These are stand-ins until session.stet loads a game, as the page opens.
pub var chosen = Setup {}
pub var afternoon = Afternoon(@chosen.plaza.square())
pub var drop = Drop.waiting

pub live game = @afternoon.game
pub live is_visiting = @afternoon.visit is not none

// The hour that the picture, the tables, the totals and the forecast show.
pub live seen = @afternoon.visit else @game

// The present square as it's drawn, and the color of the cream on each stone. No rule reads these.
pub var shown: Square = @afternoon.game.square
pub var tints = tints_after(@afternoon.played)

tested claim if @drop == :waiting { @shown == @game.square }

pub live preview = if @seen.winner() is none { some(@seen.preview()) } else { none }

pub live outlook = outlook_of(@game)

// The hints and the sharpest tilt don't depend on a tilt until it's locked. They go by this, so
// that they aren't worked out again during a drag.
pub live position = with_cone_upright(@game)

fn with_cone_upright(take game: Game) -> Game {
  game.aim(upright)
  game
}

// The side that the person at the page can play right now.
pub live side_to_play = match @game.turn() {
  some(side) if @drop == :waiting and not @is_visiting and @chosen.is_person(side) => some(side)
  else => none
}

// Nothing happens by itself while another hour is shown, so none is shown while something does.
pub live can_look = @drop == :waiting and not rival.is_moving

tested claim @can_look or not @is_visiting

// It's always a person who lets a scoop drop, so that they've seen its final preview.
pub live can_end_turn =
  @side_to_play is not none or (@game.turn() == :sweeper and @can_look and not @is_visiting)

pub fn load(chosen: Setup, take next: Afternoon) {
  drop_scoop.stop()
  @chosen = chosen
  @afternoon = next
  @shown = copy @game.square
  @tints = tints_after(@afternoon.played)
  @drop = :waiting
}

// An Afternoon refuses whatever the rules do. Whose move it is, is for the caller to see to.
pub fn change<E>(step: pure fn(edit Afternoon) fails E) fails E { step(edit @afternoon) }

pub fn aim(tilt: Tilt) {
  if @side_to_play == :cone and tilt != @game.tilt { @afternoon.aim(tilt) }
}

pub fn move_board(move: Move) {
  if @side_to_play != :sweeper { return }
  @afternoon.move_board(move) catch refusal { return notice.refuse(wording.excuse(refusal)) }

  sound.knock()
}

pub fn take_back() {
  if @side_to_play == :sweeper { @afternoon.put_boards_back() }
}

pub fn end_turn() {
  if not @can_end_turn { return }
  if @game.turn() == :sweeper { return drop_scoop() }
  @afternoon.lock_tilt()
  rival.take_turn()
}

pub fn look_at(round: Int) {
  if @can_look { @afternoon.look_at(round) }
}

pub fn back_to_now() { @afternoon.back_to_now() }

// The page's cone doesn't tilt again, so its sweeper gets another try at the same scoop.
pub fn play_from_here() {
  if @seen.round >= @game.round { return }
  @afternoon.play_from_here()
  if not @chosen.is_person(:cone) { @afternoon.lock_tilt() }
  @shown = copy @game.square
  @tints = tints_after(@afternoon.played)
}

// Acts out the preview's own waves, and then ends the round.
action drop_scoop() {
  skip if running

  outcome = @game.preview()
  @drop = :falling
  await sleep(fall_time)
  await show_spreading(outcome.waves)
  if not wording.doomed_tables(@game.square, outcome).is_empty() { sound.groan() }
  await sleep(200ms)
  @drop = :draining
  @shown = outcome.after
  if outcome.drained > 0 { sound.gurgle() }
  await sleep(400ms)
  end_round()
}

fn end_round() {
  @afternoon.drop_scoop()
  @drop = :waiting
  winner = @game.winner() else return rival.take_turn()
  sound.jingle()
  has_won = @chosen.rival != :friend and winner == @chosen.side
  if has_won and not @afternoon.has_gone_back { setup.record_win(@chosen) }
}

fn show_spreading(waves: List<List<Flow>>) {
  sound.splat()
  @drop = :spreading
  show_landing(edit @shown, edit @tints, @game)
  for flows in waves {
    await sleep(min(90ms, 1600ms / waves.size))
    for flow in flows { show_flow(edit @shown, edit @tints, flow) }
  }
}
