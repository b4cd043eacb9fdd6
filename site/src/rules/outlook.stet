// How the game would end if the cone kept to one tilt, and no board moved.
import ./game { Game, Tilt, leftmost_tilt, rightmost_tilt, round_count }
import ./grid { Spot }
import ./square { clean_count }

// `hours` has the game just before each scoop that's still to drop, starting with this round's.
pub data Pour { tilt: Tilt, hours: List<Game>, end: Game }

// The scoops are dropped by the game's own rules, so the pour is just what play would give.
pub fn steady_pour(game: Game, tilt: Tilt) -> Pour {
  var hours = List<Game>(), ahead = copy game
  while ahead.winner() is none {
    // A tilt that's locked stays as it is for this round.
    ahead.aim(tilt)
    ahead.lock_tilt()
    hours.push(ahead)
    ahead.drop_scoop()
  }

  Pour { tilt, hours, end: ahead }
}

// The round whose scoop wins it for the cone.
pub fn Pour.winning_round(self) -> Int? {
  if @end.winner() == :cone { @end.round - 1 } else { none }
}

// The round whose scoop spoils a table that's clean now.
pub fn Pour.spoiling_round(self, spot: Spot) -> Int? {
  if @end.square[spot].is_clean_table() { return none }
  @hours.last_where(hour => hour.square[spot].is_clean_table())?.round
}

// This is lower for a sharper pour. Any win comes before a pour that lasts until sunset.
fn Pour.bluntness(self) -> Int {
  @winning_round() else (round_count + clean_count(@end.square))
}

pub fn sharpest_pour(game: Game) -> Pour {
  var sharpest = steady_pour(game, leftmost_tilt)
  for tilt in leftmost_tilt + 1..=rightmost_tilt {
    pour = steady_pour(game, tilt)
    if pour.bluntness() < sharpest.bluntness() { sharpest = pour }
  }

  sharpest
}

pub fn outlook_of(game: Game) -> Pour {
  if game.turn() == :sweeper { sharpest_pour(game) } else { steady_pour(game, game.tilt) }
}
