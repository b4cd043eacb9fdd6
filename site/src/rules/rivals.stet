// How the page plays each side. Both look only a few scoops ahead, so a plan can beat them.
import ./boards { Move }
import ./game { Game, Tilt, leftmost_tilt, rightmost_tilt, round_count, scoop_size }
import ./grid { Gap }
import ./line { Line }
import ./narrows { survey }
import ./spill { pour }
import ./square { Square, clean_count }

// The tilts that spoil the most tables soonest, if the cone keeps to one and no board moves.
pub fn best_tilts(game: Game) -> List<Tilt> {
  var best = List<Tilt>(), fewest = Int.max_value()
  for tilt in leftmost_tilt..=rightmost_tilt {
    var square: Square = copy game.square, clean = 0
    for round in game.round..min(game.round + 4, round_count) {
      square = pour(square, game.boards.standing, tilt, scoop_size(round)).after
      clean += clean_count(square)
    }

    if clean < fewest { best.clear() }
    fewest = min(fewest, clean)
    if clean == fewest { best.push(tilt) }
  }

  best
}

// How well the sweeper stands after this scoop, and after two more from the left, middle or right.
fn outlook(game: Game, boards: [Gap]) -> Int {
  after = pour(game.square, boards, game.tilt, scoop_size(game.round)).after
  var to_come = 0
  for round in game.round + 1..min(game.round + 3, round_count) { to_come += scoop_size(round) }
  later = [2, 5, 8].sum(tilt => clean_count(pour(after, boards, tilt, to_come).after))
  3 * clean_count(after) + later
}

// The boards that stand, starting with the one that would be missed least.
pub fn spare_boards(game: Game) -> List<Gap> {
  standing = game.boards.standing
  losses = standing.map(board => (-outlook(game, standing.filter(other => other != board)), board))
  losses.sorted_by(loss => loss.0).map(loss => loss.1)
}

// Boards as many of these gaps as the round allows, from the cart first and then from the spares.
fn fill(edit game: Game, gaps: [Gap], spares: [Gap]) -> List<Move> {
  var moves = List<Move>()
  for gap in gaps {
    spare = spares.first_where(board => game.boards.standing.has(board) and not gaps.has(board))
    move = Move { from: if game.boards.in_cart() > 0 { none } else { spare }, to: gap }
    game.move_board(move) catch _ { continue }
    moves.push(move)
  }

  moves
}

// How many of a line's tables this scoop spoils, and how many units it sends across the line.
fn harm_to(line: Line, game: Game) -> (Int, Int) {
  outcome = game.preview()
  crossings = outcome.waves.sum(flows => flows.count(flow => line.gaps.has(flow.gap())))
  (line.tables.count(spot => outcome.after[spot].cream > 0), crossings)
}

// The round's two moves may not finish a line, so they go where this scoop then harms it least.
pub fn moves_to_build(game: Game, line: Line) -> List<Move> {
  missing = line.missing(game.boards.standing)

  // The spares are slow to work out, and only matter once the cart is empty.
  spares = if missing.size > game.boards.in_cart() { spare_boards(game) } else { List<Gap>() }
  var best = List<Move>(), least_harm = (Int.max_value(), 0)
  for i, first in missing {
    for second in missing[i..] {
      var trial = copy game
      moves = fill(edit trial, [first, second] + copy line.gaps, spares)
      harm = harm_to(line, trial)
      if harm < least_harm {
        best = moves
        least_harm = harm
      }
    }
  }

  best
}

// Each complete line is worth trying, and so is each gap by which this scoop reaches dry stone.
fn ideas(game: Game) -> List<List<Gap>> {
  var found = survey(game.square, game.boards.standing).map(line => line.gaps)
  for flows in game.preview().waves {
    for flow in flows {
      if game.square[flow.to].cream == 0 and not found.has([flow.gap()]) {
        found.push([flow.gap()])
      }
    }
  }

  found
}

// The moves for the one idea that helps most. There are none if nothing helps.
fn best_idea(game: Game) -> List<Move> {
  spares = spare_boards(game)
  var best = List<Move>(), best_outlook = outlook(game, game.boards.standing)
  for gaps in ideas(game) {
    var trial = copy game
    moves = fill(edit trial, gaps, spares)
    if moves.is_empty() { continue }
    score = outlook(trial, trial.boards.standing)
    if (score, -moves.size) > (best_outlook, -best.size) {
      best = moves
      best_outlook = score
    }
  }

  best
}

pub fn sweeper_moves(game: Game) -> List<Move> {
  var trial = copy game, moves = List<Move>()
  while trial.boards.moves_left() > 0 {
    next = best_idea(trial)
    if next.is_empty() { break }
    for move in next {
      trial.move_board(move) catch _ { panic("a tried move was refused") }
    }

    moves.append(next)
  }

  moves
}

// What's left of the moves that the sweeper planned as its turn began. Planning afresh after a
// reload could give it other moves, or more. A sleepy sweeper makes only one move a round.
pub fn moves_to_come(game: Game, is_sleepy: Bool) -> List<Move> {
  var trial = copy game
  trial.put_boards_back()
  var plan = sweeper_moves(trial)
  if is_sleepy { plan.truncate(1) }
  while trial.boards != game.boards and not plan.is_empty() {
    trial.move_board(plan.remove(0)) catch _ { panic("a planned move was refused") }
  }

  plan
}
