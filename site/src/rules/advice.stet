// The lines that the page suggests: for the sweeper to wall off, and for the cone to overwhelm.
import ./boards { board_count }
import ./game { Game, Tilt, leftmost_tilt, rightmost_tilt, round_count, scoop_size }
import ./grid { Gap }
import ./line { Line, need_boards }
import ./narrows { survey }
import ./rivals { spare_boards }
import ./spill { pour }
import ./square { Square }

const most_shown = 3

// Keeping to this tilt first sends cream over a line in this round.
pub data Siege { tilt: Tilt, round: Int }

pub data Suggestion { line: Line, siege: Siege? }

// Lines round a table that this scoop threatens come first, and then those with fewest boards a
// table.
pub fn suggestions(game: Game) -> List<Suggestion> {
  claim every shown in result {
    shown.line.is_complete(game.square)
      and shown.line.seals(game.square)
      and shown.line.gaps.size <= board_count
      and need_boards(game.square, shown.line.tables, shown.line.gaps.size)
  }

  // The sweeper has the moves to finish each one by sunset.
  claim every shown in result {
    shown.line.missing(game.boards.at_start).size <= 2 * (round_count - game.round)
  }

  lines = survey(game.square, game.boards.standing)
  var best = lines.filter(line => not lines.any(other => outdoes(other, line)))

  // The list has to hold still while a line is built. So this goes by the boards as the round
  // began, and a tie by the tables, since the survey's own order changes with the boards.
  after = pour(game.square, game.boards.at_start, game.tilt, scoop_size(game.round)).after
  best.sort_by(line => {
    is_urgent = game.turn() == :sweeper and line.tables.any(spot => after[spot].cream > 0)
    (not is_urgent, 1000 * line.gaps.size / line.tables.size, line.gaps.size, line.tables)
  })

  best.truncate(most_shown)
  is_cart_short = best.any(line => line.missing(game.boards.standing).size > game.boards.in_cart())
  plans = plans_for(game, is_cart_short)
  best.map(line => Suggestion { line, siege: quickest_siege(game, line, plans) })
}

// A tilt that the cone could keep to, and the spare boards once this round's tilt is locked.
type Plan { tilt: Tilt, spares: List<Gap> }

// Which board would be missed least depends on where this round's scoop lands. That's slow to work
// out, and only matters if a line needs more boards than the cart has.
fn plans_for(game: Game, is_cart_short: Bool) -> List<Plan> {
  var plans = List<Plan>(), spares = copy game.boards.standing
  for tilt in leftmost_tilt..=rightmost_tilt {
    if is_cart_short and (plans.is_empty() or game.turn() == :cone) {
      var aimed = copy game
      aimed.aim(tilt)
      spares = spare_boards(aimed)
    }

    plans.push(Plan { tilt, spares })
  }

  plans
}

// The boards that stand once a line is built, with the first of the spares moved to it if need be.
fn once_built(line: Line, spares: [Gap]) -> List<Gap> {
  others = spares.filter(board => not line.gaps.has(board))
  line.gaps + others[max(0, others.size + line.gaps.size - board_count)..]
}

fn outdoes(line: Line, other: Line) -> Bool {
  line.gaps.size <= other.gaps.size
    and line.tables.size > other.tables.size
    and other.tables.all(spot => line.tables.has(spot))
}

fn quickest_siege(game: Game, line: Line, plans: [Plan]) -> Siege? {
  var quickest: Siege? = none
  for plan in plans {
    boards = once_built(line, plan.spares)
    var square: Square = copy game.square
    for round in game.round..(quickest?.round else round_count) {
      is_locked = round == game.round and game.turn() == :sweeper
      landing = if is_locked { game.tilt } else { plan.tilt }
      outcome = pour(square, boards, landing, scoop_size(round))
      if line.gaps.any(gap => outcome.crosses(gap)) {
        quickest = Siege { tilt: landing, round }
        break
      }

      square = outcome.after
    }
  }

  quickest
}
