// How the game would end if the cone kept to one tilt, and no board moved.
import ./game { Game, Tilt, is_run, leftmost_tilt, rightmost_tilt, round_count }
import ./grid { Spot }
import ./square { clean_count }

// `hours` has the game just before each scoop that's still to drop, starting with this round's.
pub data Pour { tilt: Tilt, hours: List<Game>, end: Game }

// These hours run from this game's round to `end`, with its boards. Each scoop lands at `tilt`,
// except one that's locked already.
spec fn is_steady(game: Game, tilt: Tilt, hours: [Game], end: Game) -> Bool {
  is_run(hours, end) and (hours.first() else end).is_same_round(game) and every i, hour in hours {
    hour.boards.standing == game.boards.standing
      and hour.tilt == if i == 0 and game.turn() == some(:sweeper) { game.tilt } else { tilt }
  }
}

pub spec fn Pour.plays_out(self, game: Game) -> Bool {
  is_steady(game, @tilt, @hours, @end) and @end.winner() is not none
}

// The scoops are dropped by the game's own rules, so the pour is just what play would give.
pub fn steady_pour(game: Game, tilt: Tilt) -> Pour {
  claim result.tilt == tilt and result.plays_out(game)

  var hours = List<Game>(), ahead = copy game
  while ahead.winner() is none {
    invariant is_steady(game, tilt, hours, ahead) and ahead.boards.standing == game.boards.standing
    invariant if hours.is_empty() { ahead == game } else { ahead.turn() != some(:sweeper) }

    // A tilt that's locked stays as it is for this round.
    ahead.aim(tilt)
    ahead.lock_tilt()
    hours.push(ahead)
    ahead.drop_scoop()
  }

  Pour { tilt, hours, end: ahead }
}

// The round whose scoop wins it for the cone.
pub fn Pour.winning_round(self) -> Int? {
  if @end.winner() == :cone { @end.round - 1 } else { none }
}

// The round whose scoop spoils a table that's clean now.
pub fn Pour.spoiling_round(self, spot: Spot) -> Int? {
  if @end.square[spot].is_clean_table() { return none }
  @hours.last_where(hour => hour.square[spot].is_clean_table())?.round
}

// This is lower for a sharper pour. Any win comes before a pour that lasts until sunset.
fn Pour.bluntness(self) -> Int {
  @winning_round() else (round_count + clean_count(@end.square))
}

// This pour wins sooner or, if neither wins, leaves fewer tables clean. Ties go to the leftmost.
spec fn Pour.outranks(self, other: Pour) -> Bool {
  match (@end.winner() == some(:cone), other.end.winner() == some(:cone)) {
    (true, true) => (@end.round, @tilt) <= (other.end.round, other.tilt)
    (false, false) =>
      (clean_count(@end.square), @tilt) <= (clean_count(other.end.square), other.tilt)
    (wins, _) => wins
  }
}

pub fn sharpest_pour(game: Game) -> Pour {
  claim result == steady_pour(game, result.tilt)
  claim every tilt: Tilt {
    if steady_pour(game, tilt) returns pour { result.outranks(pour) }
  }

  var sharpest = steady_pour(game, leftmost_tilt)
  for tilt in leftmost_tilt + 1..=rightmost_tilt {
    invariant sharpest == steady_pour(game, sharpest.tilt) and sharpest.tilt < tilt
    invariant every other in leftmost_tilt..tilt {
      if steady_pour(game, other) returns tried { sharpest.outranks(tried) }
    }

    pour = steady_pour(game, tilt)
    if pour.bluntness() < sharpest.bluntness() { sharpest = pour }
  }

  sharpest
}

pub fn outlook_of(game: Game) -> Pour {
  claim result.plays_out(game)
  claim result.tilt
    == if game.turn() == some(:sweeper) { sharpest_pour(game).tilt } else { game.tilt }

  if game.turn() == :sweeper { sharpest_pour(game) } else { steady_pour(game, game.tilt) }
}
