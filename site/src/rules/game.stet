// One afternoon. In each round the cone tilts, the sweeper moves boards, and a scoop drops.
import json { Json }
import ./boards { Boards, Move, Refusal, moves_per_round }
import ./grid { Gap, spot_count }
import ./spill { Spill, pour }
import ./square {
  Square, Units, clean_count, fits_board, has_dry_planters, table_count, total_cream,
}

pub const round_count = 8

// A tilt is the stone of the top row that the scoop will land on.
pub const leftmost_tilt = 1
pub const upright = 5
pub const rightmost_tilt = 9
pub type Tilt = Int where leftmost_tilt <= it <= rightmost_tilt

pub type Side = cone | sweeper

// The day gets hotter, so each scoop is larger than the last. Rounds count from 0.
pub fn scoop_size(round: Int) -> Units {
  require 0 <= round <= round_count

  12 + 2 * round
}

pub type Game {
  pub readonly square: Square,
  pub readonly boards: Boards,
  pub readonly tilt: Tilt = upright,
  pub readonly round: Int = 0,
  pub readonly drained: Units = 0,
  next_side: Side = :cone,
}
  claim 0 <= @round <= round_count
  // Every unit of cream is on the square or counted down a drain.
  claim total_cream(@square) + @drained == dropped_before(@round)
  // No cream gets onto a planter, from where it could run round the end of a line.
  claim if has_open_landings(@square) { has_dry_planters(@square) }
  // Boards only move in the sweeper's turn.
  claim if @next_side == :cone { @boards.standing == @boards.at_start }
  // The afternoon begins with every board in the cart, and none ever stands against a planter.
  claim if @round == 0 { @boards.at_start.is_empty() }
  claim every gap in @boards.standing { fits_board(@square, gap) }
  claim every gap in @boards.at_start { fits_board(@square, gap) }

pub spec fn has_open_landings(square: Square) -> Bool {
  every tilt: Tilt { square[tilt].is_open() }
}

// The sum of the scoops before this round.
pub fn dropped_before(round: Int) -> Int { round * (round + 11) }

pub fn Game.new(take square: Square) -> Game {
  require square.sum(stone => stone.cream) == 0

  Game { square, boards: Boards() }
}

pub fn Game.on_square(self) -> Int {
  claim result + @drained == dropped_before(@round)

  @square.sum(stone => stone.cream)
}

pub fn Game.tables_needed(self) -> Int { (table_count(@square) + 1) / 2 }

// A table never comes clean again, so the cone needn't wait for sunset to win.
pub fn Game.winner(self) -> Side? {
  spec has_half = 2 * clean_count(@square) >= table_count(@square)
  claim (result == some(:sweeper)) == (has_half and @round == round_count)
  claim (result == some(:cone)) == not has_half

  if clean_count(@square) < @tables_needed() { return :cone }
  if @round == round_count { :sweeper } else { none }
}

// This is none once the game is over.
pub fn Game.turn(self) -> Side? {
  if @winner() is none { @next_side } else { none }
}

// What the next scoop will do, if the cone and the boards stay as they are.
pub fn Game.preview(self) -> Spill { pour(@square, @boards.standing, @tilt, scoop_size(@round)) }

pub fn Game.aim(edit self, tilt: Tilt) {
  claim @tilt == if old @turn() == some(:cone) { tilt } else { old @tilt }
  claim identical(self, Game { ..old self, tilt: @tilt })

  if @turn() == :cone { @tilt = tilt }
}

pub fn Game.lock_tilt(edit self) {
  claim @turn() == if old @turn() is none { none } else { some(Side.sweeper) }
  claim identical(self, Game { ..old self, next_side: @next_side })

  @next_side = :sweeper
}

// The cream, the drains' count, the tilt, the hour and the turn are all as they were.
spec fn Game.differs_only_in_boards(self, before: Game) -> Bool {
  @square == before.square
    and @drained == before.drained
    and @tilt == before.tilt
    and @round == before.round
    and @next_side == before.next_side
    and @boards.at_start == before.boards.at_start
}

pub fn Game.move_board(edit self, move: Move) {
  claim if fails { identical(self, old self) } else { old @turn() == some(:sweeper) }
  claim if succeeds { move.leads(old @boards.standing, @boards.standing) }
  claim @differs_only_in_boards(old self)

  if @turn() != :sweeper { fail Refusal.wrong_turn }
  if move.to is some(gap) and not fits_board(@square, gap) { fail Refusal.no_room }
  @boards.make(move)
}

pub fn Game.put_boards_back(edit self) {
  claim @boards.standing == old @boards.at_start and @boards.moves_left() == moves_per_round
  claim @differs_only_in_boards(old self)

  @boards.put_back()
}

// Goes back to the cone's turn in this round, at the same tilt.
pub fn Game.restart_round(edit self) {
  claim @is_same_round(old self) and @tilt == old @tilt
  claim @boards.standing == old @boards.at_start and @turn() != some(:sweeper)

  @boards.put_back()
  @next_side = :cone
}

// All that the two sides have decided in a round.
pub data Choices { tilt: Tilt, is_locked: Bool, boards: List<Gap> }
Choices is Json

pub fn Game.choices(self) -> Choices {
  Choices { tilt: @tilt, is_locked: @next_side == :sweeper, boards: @boards.standing }
}

// Makes a round's choices again, all at once.
pub fn Game.redo(edit self, choices: Choices) {
  claim @is_same_round(old self) and if succeeds { @choices() == choices }

  // Whatever play could have made of this round is accepted, and comes out just the same.
  claim every other: Game {
    if other.is_same_round(old self) and other.choices() == choices { succeeds and self == other }
  }

  if not choices.is_locked and choices.boards != @boards.at_start { fail Refusal.wrong_turn }
  if not choices.boards.all(gap => fits_board(@square, gap)) { fail Refusal.no_room }
  @boards.arrange(choices.boards)
  @tilt = choices.tilt
  @next_side = if choices.is_locked { :sweeper } else { :cone }
}

// Ends the sweeper's turn, and with it the round.
pub fn Game.drop_scoop(edit self) {
  spec promised = (old self).preview()
  claim if old @turn() == some(:sweeper) {
    @square == promised.after
      and @drained == old @drained + promised.drained
      and @round == old @round + 1
      and @next_side == :cone
      and @tilt == old @tilt
      and @boards.standing == old @boards.standing
      and @boards.at_start == @boards.standing
  } else {
    identical(self, old self)
  }

  // No table is spoiled without warning, and none comes clean again.
  claim every spot in 0..spot_count {
    if @square[spot].is_clean_table() {
      (old @square)[spot].is_clean_table()
    } else {
      not ((old @square)[spot].is_clean_table() and promised.after[spot].is_clean_table())
    }
  }

  if @turn() != :sweeper { return }
  outcome = @preview()
  @square = outcome.after
  @drained += outcome.drained
  @round += 1
  @next_side = :cone
  @boards.begin_round()
}

// The two differ at most in what's been done since the round began: the tilt and the moves.
pub spec fn Game.is_same_round(self, other: Game) -> Bool {
  @round == other.round
    and @square == other.square
    and @drained == other.drained
    and @boards.at_start == other.boards.at_start
}

// This game's scoop is ready to drop, and the other's round began with just what it leaves.
pub spec fn Game.leads_to(self, next: Game) -> Bool {
  @turn() == some(:sweeper)
    and next.round == @round + 1
    and next.square == @preview().after
    and next.drained == @drained + @preview().drained
    and next.boards.at_start == @boards.standing
}

// Each of these hours leads to the next, and the last of them to `end`.
pub spec fn is_run(hours: [Game], end: Game) -> Bool {
  every i, hour in hours {
    hour.round == end.round - hours.size + i and hour.leads_to(hours.get(i + 1) else end)
  }
}
