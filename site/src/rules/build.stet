// What Build does: the moves that begin or finish a line, and the boards that it takes for them.
import ./boards { Move }
import ./game { Game }
import ./grid { Gap }
import ./line { Line }
import ./score { sweeper_score }

// The boards that stand, starting with the one that would be missed least.
pub fn spare_boards(game: Game) -> List<Gap> {
  standing = game.boards.standing
  losses =
    standing.map(board => (-sweeper_score(game, standing.filter(other => other != board)), board))
  losses.sorted_by(loss => loss.0).map(loss => loss.1)
}

// Boards as many of these gaps as the round allows, from the cart first and then from the spares.
pub fn fill(edit game: Game, gaps: [Gap], spares: [Gap]) -> List<Move> {
  var moves = List<Move>()
  for gap in gaps {
    spare = spares.first_where(board => game.boards.standing.has(board) and not gaps.has(board))
    move = Move { from: if game.boards.in_cart() > 0 { none } else { spare }, to: gap }
    game.move_board(move) catch _ { continue }
    moves.push(move)
  }

  moves
}

// Makes moves that `fill` has already tried from this position, so only a bug could refuse one.
pub fn make_tried_moves(edit game: Game, moves: [Move]) {
  for move in moves {
    game.move_board(move) catch _ { panic("a tried move was refused") }
  }
}

// How many of a line's tables this scoop spoils, and how many units it sends across the line.
fn harm_to(line: Line, game: Game) -> (Int, Int) {
  outcome = game.preview()
  crossings = outcome.waves.sum(flows => flows.count(flow => line.gaps.has(flow.gap())))
  (line.tables.count(spot => outcome.after[spot].cream > 0), crossings)
}

// The round's two moves may not finish a line, so they go where this scoop then harms it least.
pub fn moves_to_build(game: Game, line: Line) -> List<Move> {
  missing = line.missing(game.boards.standing)

  // The spares are slow to work out, and only matter once the cart is empty.
  spares = if missing.size > game.boards.in_cart() { spare_boards(game) } else { List<Gap>() }
  var best = List<Move>(), least_harm = (Int.max_value(), 0)
  for i, first in missing {
    for second in missing[i..] {
      var trial = copy game
      moves = fill(edit trial, [first, second] + copy line.gaps, spares)
      harm = harm_to(line, trial)
      if harm < least_harm {
        best = moves
        least_harm = harm
      }
    }
  }

  best
}
