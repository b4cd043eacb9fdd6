// The game in progress, and the steps of a round as they play out on the page.
import widgets/toasts
import ./picture/color { Color }
import ./picture/cone { flavor_of }
import ./picture/motion { Drop, fall_time }
import ./rules/boards { Move }
import ./rules/flow { Flow }
import ./rules/game { Game, Tilt, leftmost_tilt, rightmost_tilt, scoop_size, upright }
import ./rules/grid { spot_count }
import ./rules/outlook { outlook_of }
import ./rules/rivals { best_tilts, sweeper_moves }
import ./rules/square { Square }
import ./setup { Setup }
import ./sound
import ./wording

pub var chosen = setup.latest()
pub var game = Game(@chosen.plaza.square())
pub var drop = Drop.waiting

// The square as it's drawn, and the color of the cream on each stone. No rule reads these.
pub var shown: Square = @chosen.plaza.square()
pub var tints = List.filled(spot_count, Color(0xffffff))

tested claim if @drop == :waiting { @shown == @game.square }

pub live preview = if @game.winner() is none { some(@game.preview()) } else { none }

pub live outlook = outlook_of(@game)

// The hints and the sharpest tilt don't depend on a tilt until it's locked. They go by this, so
// that they aren't worked out again during a drag.
pub live position = with_cone_upright(@game)

fn with_cone_upright(take game: Game) -> Game {
  game.aim(upright)
  game
}

// The side that the person at the page can play right now.
pub live side_to_play = match @game.turn() {
  some(side) if @drop == :waiting and @chosen.is_person(side) => some(side)
  else => none
}

// It's always a person who lets a scoop drop, so that they've seen its final preview.
pub live can_end_turn = @side_to_play is not none
  or (@game.turn() == :sweeper and @drop == :waiting and not rival_turn.running)

task open_first_game { rival_turn() }

pub fn start(next: Setup) {
  drop_scoop.stop()
  @chosen = next
  @game = Game(next.plaza.square())
  @shown = next.plaza.square()
  @drop = :waiting
  setup.remember(next)
  rival_turn()
}

pub fn aim(tilt: Tilt) {
  if @side_to_play == :cone and tilt != @game.tilt { @game.aim(tilt) }
}

pub fn move_board(move: Move) {
  if @side_to_play != :sweeper { return }
  @game.move_board(move) catch refusal { return toasts.show(wording.excuse(refusal), duration: 3s) }
  sound.knock()
}

pub fn take_back() {
  if @side_to_play == :sweeper { @game.put_boards_back() }
}

pub fn end_turn() {
  if not @can_end_turn { return }
  if @game.turn() == :sweeper { return drop_scoop() }
  @game.lock_tilt()
  rival_turn()
}

action rival_turn() {
  restart if running

  side = @game.turn() else return
  if @chosen.is_person(side) { return }
  await sleep(400ms)
  if side == :cone { await tilt_as_rival() } else { await sweep_as_rival() }
}

// A sleepy cone lolls anywhere in every third round.
fn tilt_as_rival() {
  if @chosen.rival == :sleepy and @game.round % 3 == 1 {
    @game.aim(leftmost_tilt + Random.below(rightmost_tilt - leftmost_tilt + 1))
  } else {
    tilts = best_tilts(@game)
    @game.aim(tilts[Random.below(tilts.size)])
  }

  await sleep(500ms)
  @game.lock_tilt()
}

// A sleepy sweeper makes only one move a round.
fn sweep_as_rival() {
  var moves = sweeper_moves(@game)
  if @chosen.rival == :sleepy { moves.truncate(1) }
  for move in moves {
    @game.move_board(move) catch _ { panic("the rival's move was refused") }
    sound.knock()
    await sleep(700ms)
  }
}

// Acts out the preview's own waves, and then ends the round.
action drop_scoop() {
  skip if running

  outcome = @game.preview()
  @drop = :falling
  await sleep(fall_time)
  await show_spreading(outcome.waves)
  if not wording.doomed_tables(@game.square, outcome).is_empty() { sound.groan() }
  await sleep(200ms)
  @drop = :draining
  @shown = outcome.after
  if outcome.drained > 0 { sound.gurgle() }
  await sleep(400ms)
  end_round()
}

fn end_round() {
  @game.drop_scoop()
  @drop = :waiting
  winner = @game.winner() else return rival_turn()
  sound.jingle()
  if @chosen.rival != :friend and winner == @chosen.side { setup.record_win(@chosen) }
}

fn show_spreading(waves: List<List<Flow>>) {
  sound.splat()
  @drop = :spreading
  @shown[@game.tilt].cream += scoop_size(@game.round)
  @tints[@game.tilt] = flavor_of(@game.round).color()
  for flows in waves {
    await sleep(min(90ms, 1600ms / waves.size))
    for flow in flows { show_flow(flow) }
  }
}

fn show_flow(flow: Flow) {
  @shown[flow.from].cream -= 1
  @shown[flow.to].cream += 1
  share = 1.0 / F64(@shown[flow.to].cream)
  @tints[flow.to] = @tints[flow.to].mixed(@tints[flow.from], share)
}
