// The lines that the page suggests: for the sweeper to wall off, and for the cone to overwhelm.
import ./boards { board_count, moves_per_round }
import ./build { make_tried_moves, moves_to_build, spare_boards }
import ./game { Game, Tilt, leftmost_tilt, rightmost_tilt, round_count, scoop_size }
import ./grid { Gap }
import ./line { Line, need_boards }
import ./narrows { survey }
import ./spill { pour }
import ./square { Square }

const most_shown = 3

// Keeping to this tilt first sends cream over a line in this round.
pub data Siege { tilt: Tilt, round: Int }

// The siege supposes that the whole line stands, so it says little of a line that's outrun.
pub data Suggestion { line: Line, siege: Siege?, is_outrun: Bool }

// The line is complete, none is narrower, and the sweeper has the moves to finish it by sunset.
spec fn is_sound(game: Game, line: Line) -> Bool {
  line.is_complete(game.square)
    and line.seals(game.square)
    and line.gaps.size <= board_count
    and need_boards(game.square, line.tables, line.gaps.size)
    and line.missing(game.boards.at_start).size <= 2 * (round_count - game.round)
}

pub fn suggestions(game: Game) -> List<Suggestion> {
  claim every shown in result { is_sound(game, shown.line) }

  // A line may shift to a place that's just as narrow, to use a board that's new there.
  shifted = candidates(game, game.boards.standing)
  best = best_lines(game).map(line => shifted.first_where(it => it.tables == line.tables) else line)
  is_cart_short = best.any(line => line.missing(game.boards.standing).size > game.boards.in_cart())
  plans = plans_for(game, is_cart_short)
  best.map(line => Suggestion {
    line,
    siege: quickest_siege(game, line, plans),
    is_outrun: is_outrun(game, line),
  })
}

// Lines round a table that this scoop threatens come first, and then those with fewest boards a
// table. This goes by the boards as the round began, so that the list holds still while a line is
// built.
fn best_lines(game: Game) -> List<Line> {
  claim every line in result { is_sound(game, line) }

  lines = candidates(game, game.boards.at_start)
  var best = lines.filter(line => not lines.any(other => outdoes(other, line)))
  after = pour(game.square, game.boards.at_start, game.tilt, scoop_size(game.round)).after
  best.sort_by(line => {
    is_urgent = game.turn() == :sweeper and line.tables.any(spot => after[spot].cream > 0)
    (not is_urgent, 1000 * line.gaps.size / line.tables.size, line.gaps.size)
  })

  best.truncate(most_shown)
  best
}

// The narrowest lines that there's still time for. This round's moves all count, since the sweeper
// can take back any that they've made.
fn candidates(game: Game, preferred: [Gap]) -> List<Line> {
  claim every line in result { is_sound(game, line) }

  moves = moves_per_round * (round_count - game.round)
  survey(game.square, preferred).filter(line => line.missing(game.boards.at_start).size <= moves)
}

// Whether the tilt is locked, Build can't finish the line, and the scoop then gets across it.
fn is_outrun(game: Game, line: Line) -> Bool {
  if game.turn() != :sweeper { return false }
  var built = copy game
  make_tried_moves(edit built, moves_to_build(game, line))
  if line.missing(built.boards.standing).is_empty() { return false }
  outcome = built.preview()
  line.gaps.any(gap => outcome.crosses(gap))
}

// A tilt that the cone could keep to, and the spare boards once this round's tilt is locked.
type Plan { tilt: Tilt, spares: List<Gap> }

// Which board would be missed least depends on where this round's scoop lands. That's slow to work
// out, and only matters if a line needs more boards than the cart has.
fn plans_for(game: Game, is_cart_short: Bool) -> List<Plan> {
  var plans = List<Plan>(), spares = copy game.boards.standing
  for tilt in leftmost_tilt..=rightmost_tilt {
    if is_cart_short and (plans.is_empty() or game.turn() == :cone) {
      var aimed = copy game
      aimed.aim(tilt)
      spares = spare_boards(aimed)
    }

    plans.push(Plan { tilt, spares })
  }

  plans
}

// The boards that stand once a line is built, with the first of the spares moved to it if need be.
fn once_built(line: Line, spares: [Gap]) -> List<Gap> {
  others = spares.filter(board => not line.gaps.has(board))
  line.gaps + others[max(0, others.size + line.gaps.size - board_count)..]
}

fn outdoes(line: Line, other: Line) -> Bool {
  line.gaps.size <= other.gaps.size
    and line.tables.size > other.tables.size
    and other.tables.all(spot => line.tables.has(spot))
}

// This doesn't use `steady_pour`, which plays a real game. A whole line may be more boards than a
// Game would accept in one round, and its hour is wanted even if the cone has won by then.
fn quickest_siege(game: Game, line: Line, plans: [Plan]) -> Siege? {
  var quickest: Siege? = none
  for plan in plans {
    boards = once_built(line, plan.spares)
    var square: Square = copy game.square
    for round in game.round..(quickest?.round else round_count) {
      is_locked = round == game.round and game.turn() == :sweeper
      landing = if is_locked { game.tilt } else { plan.tilt }
      outcome = pour(square, boards, landing, scoop_size(round))
      if line.gaps.any(gap => outcome.crosses(gap)) {
        quickest = Siege { tilt: landing, round }
        break
      }

      square = outcome.after
    }
  }

  quickest
}
