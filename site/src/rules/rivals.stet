// How the page plays each side. Both look only a few scoops ahead, so a plan can beat them.
import ./boards { Move }
import ./build { fill, make_tried_moves, spare_boards }
import ./game { Game, Tilt, leftmost_tilt, rightmost_tilt, round_count, scoop_size }
import ./grid { Gap }
import ./narrows { survey }
import ./score { sweeper_score }
import ./spill { pour }
import ./square { Square, clean_count }

// Cream can take a few rounds to reach a table, and until it does, every tilt looks alike. Half the
// afternoon is enough to tell them apart, and still leaves the cone short-sighted.
const cone_foresight = 4

// The tilts that spoil the most tables soonest, if the cone keeps to one and no board moves.
//
// This doesn't use `steady_pour`, which runs until the game ends. Every tilt's tables have to be
// added up over the same few rounds, even if it wins before the last of them.
pub fn best_tilts(game: Game) -> List<Tilt> {
  var best = List<Tilt>(), fewest = Int.max_value()
  for tilt in leftmost_tilt..=rightmost_tilt {
    var square: Square = copy game.square, clean = 0
    for round in game.round..min(game.round + cone_foresight, round_count) {
      square = pour(square, game.boards.standing, tilt, scoop_size(round)).after
      clean += clean_count(square)
    }

    if clean < fewest { best.clear() }
    fewest = min(fewest, clean)
    if clean == fewest { best.push(tilt) }
  }

  best
}

// Each complete line is worth trying, and so is each gap by which this scoop reaches dry stone.
fn ideas(game: Game) -> List<List<Gap>> {
  var found = survey(game.square, game.boards.standing).map(line => line.gaps)
  for flows in game.preview().waves {
    for flow in flows {
      if game.square[flow.to].cream == 0 and not found.has([flow.gap()]) {
        found.push([flow.gap()])
      }
    }
  }

  found
}

// The moves for the one idea that helps most. There are none if nothing helps.
fn best_idea(game: Game) -> List<Move> {
  spares = spare_boards(game)
  var best = List<Move>(), best_score = sweeper_score(game, game.boards.standing)
  for gaps in ideas(game) {
    var trial = copy game
    moves = fill(edit trial, gaps, spares)
    if moves.is_empty() { continue }
    score = sweeper_score(trial, trial.boards.standing)
    if (score, -moves.size) > (best_score, -best.size) {
      best = moves
      best_score = score
    }
  }

  best
}

pub fn sweeper_moves(game: Game) -> List<Move> {
  var trial = copy game, moves = List<Move>()
  while trial.boards.moves_left() > 0 {
    next = best_idea(trial)
    if next.is_empty() { break }
    make_tried_moves(edit trial, next)
    moves.append(next)
  }

  moves
}

// What's left of the moves that the sweeper planned as its turn began. Planning afresh after a
// reload could give it other moves, or more. A sleepy sweeper makes only one move a round.
pub fn moves_to_come(game: Game, is_sleepy: Bool) -> List<Move> {
  var trial = copy game
  trial.put_boards_back()
  var plan = sweeper_moves(trial)
  if is_sleepy { plan.truncate(1) }
  while trial.boards != game.boards and not plan.is_empty() {
    make_tried_moves(edit trial, [plan.remove(0)])
  }

  plan
}
