import ./advice { suggestions }
import ./helpers { sweeper_to_move }

// Every way that a player could spend the round's moves on a line, with the spares that Build uses.
fn built_by_hand(game: Game, line: Line, spares: [Gap]) -> List<Game> {
  spare = spares.first_where(board => game.boards.standing.has(board) and not line.gaps.has(board))
  var ways = List<Game>()
  for to in line.missing(game.boards.standing) {
    var next = copy game
    next.move_board(Move {
      from: if game.boards.in_cart() > 0 { none } else { spare },
      to,
    }) catch _ {
      continue
    }

    ways.append(built_by_hand(next, line, spares))
  }

  if ways.is_empty() { [game] } else { ways }
}

fn tables_lost(game: Game, line: Line) -> Int {
  after = game.preview().after
  line.tables.count(spot => after[spot].cream > 0)
}

fn keeps_dry(game: Game, line: Line) -> Bool {
  not game.preview().waves.flatten().any(flow => line.shelters(flow.to))
}

test "Build saves as much from this scoop as any way of beginning the line by hand" (seed: u32) {
  set_time_limit(120s)
  game = sweeper_to_move(seed)
  for hint in suggestions(game) {
    line = hint.line
    var built = copy game
    for move in moves_to_build(game, line) { built.move_board(move) }
    ways = built_by_hand(game, line, spare_boards(game))
    expect ways.any(way => way.boards.standing.all(board => built.boards.standing.has(board)))
    expect tables_lost(built, line) == ways.map(way => tables_lost(way, line)).min()
    expect keeps_dry(built, line) == ways.any(way => keeps_dry(way, line))
  }
}
