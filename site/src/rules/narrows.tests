import random
import ./grid { all_gaps }
import ./helpers { at, flat_square, gap }
import ./spill { pour }
import ./square { fits_board }

// A hedge along row 5 has a gate at C, and a wide one at H and I. Two tables stand behind it.
fn hedged_square() -> Square {
  var square: Square = flat_square()
  for column in "A B D E F G J K".words() { square[at("{column}5")].kind = :planter }
  for name in "E7 G7".words() { square[at(name)].kind = :cafe_table }
  square
}

test "the narrowest line shuts the gates" {
  lines = survey(hedged_square(), [])
  expect lines.size == 1 and lines[0].tables == [at("E7"), at("G7")]
  expect lines[0].gaps == [gap("C5", "C6"), gap("H5", "H6"), gap("I5", "I6")]
}

test "of two equally narrow lines, the one that's partly built is chosen" {
  boards = [gap("C4", "C5")]
  expect survey(hedged_square(), boards)[0].missing(boards) == [gap("H5", "H6"), gap("I5", "I6")]
}

test "once cream is behind the hedge, the gates are no longer enough" {
  var square: Square = hedged_square()
  square[at("F7")].cream = 1
  expect survey(square, []).map(found => (found.tables.size, found.gaps.size)) == [(1, 4), (1, 4)]
}

test "a line stays narrow where the search has to go back along an earlier way out" {
  var square: Square = flat_square()
  for spot in 11..88 { square[spot].kind = :planter }
  for name in "D2 E2 A3 B3 C3 D3 E3 A4 B4 C4 E4 A5 C5 D5 E5".words() {
    square[at(name)].kind = :paving
  }

  square[at("B5")].kind = :cafe_table
  expect survey(square, []).map(found => found.gaps) == [[gap("C3", "D3"), gap("C5", "D5")]]
}

// The tables that a flood of any depth would miss, if it could top no board.
fn dry_tables(square: Square, walls: [Gap]) -> List<Spot> {
  var is_wet = List.filled_by(88, spot => square[spot].cream > 0 or 1 <= spot <= 9)
  open = all_gaps().filter(way => fits_board(square, way) and not walls.has(way))
  var has_spread = true
  while has_spread {
    has_spread = false
    for way in open {
      if is_wet[way.first] == is_wet[way.second] { continue }
      is_wet[way.first] = true
      is_wet[way.second] = true
      has_spread = true
    }
  }

  clean_tables(square).filter(spot => not is_wet[spot])
}

test "a line needs every board, and cream only passes it by topping one" (seed: u32) {
  set_time_limit(120s)
  var rng = random.new(seed)
  (square, boards) = helpers.rough_square(edit rng, wet_rows: 3)
  lines = survey(square, boards)
  if lines.is_empty() { return }
  found = lines[rng.below(lines.size)]
  expect found.tables.all(spot => dry_tables(square, found.gaps).has(spot))
  for spare in found.gaps {
    dry = dry_tables(square, found.gaps.filter(other => other != spare))
    expect found.tables.any(spot => not dry.has(spot))
  }

  landing = 1 + (square[1..10].find_where(stone => stone.is_open()) else return)
  outcome = pour(square, found.gaps, landing, rng.below(150))
  is_spoiled = found.tables.any(spot => outcome.after[spot].cream > 0)
  expect not is_spoiled or found.gaps.any(board => outcome.crosses(board))
}

test "no board or pair of boards walls off tables that the survey needs more for" {
  set_time_limit(120s)
  var rng = random.new(each(0..6))
  (square, boards) = helpers.rough_square(edit rng, wet_rows: 3)
  lines = survey(square, boards)
  ways = all_gaps().filter(way => fits_board(square, way))
  for i, first in ways {
    for second in ways[i..] {
      dry = dry_tables(square, [first, second])
      used = if first == second { 1 } else { 2 }
      expect dry.is_empty()
        or lines.any(found => found.gaps.size <= used and dry.all(spot => found.tables.has(spot)))
    }
  }
}

// Tries to add one more route from this stone to the cream. It may turn an earlier route aside.
fn add_route(square: Square, from: Int, edit taken: Set<(Int, Int)>, edit seen: Set<Int>) -> Bool {
  if square[from].cream > 0 or 1 <= from <= 9 { return true }
  seen.add(from)
  for (across, down) in [(0, -1), (-1, 0), (1, 0), (0, 1)] {
    (x, y) = (from % 11 + across, from / 11 + down)
    to = y * 11 + x
    if not (0 <= x < 11 and 0 <= y < 8) or square[to].kind == :planter { continue }
    if seen.has(to) or taken.has((from, to)) { continue }
    if not add_route(square, to, edit taken, edit seen) { continue }
    if taken.has((to, from)) { taken.swap_remove((to, from)) } else { taken.add((from, to)) }
    return true
  }

  false
}

// A wall needs a board for each route that shares no gap with another, and no more than that. This
// counts up to six such routes, with none of the real code.
fn boards_needed(square: Square, tables: [Spot]) -> Int {
  var taken = Set<(Int, Int)>()
  for routes in 0..6 {
    var seen = Set<Int>()
    if not tables.any(spot => add_route(square, spot, edit taken, edit seen)) { return routes }
  }

  6
}

fn expect_a_line_for_every_group(square: Square, boards: [Gap]) {
  lines = survey(square, boards)
  var groups: List<List<Spot>> = [[]]
  for table in clean_tables(square) {
    for smaller in copy groups {
      group = smaller + [table]
      needed = boards_needed(square, group)
      offered = lines.filter(found => group.all(spot => found.tables.has(spot)))
      expect (offered.map(found => Int(found.gaps.size)).min() else 6) == needed
      if needed <= 5 { groups.push(group) }
    }
  }
}

test "every group of tables that five boards can wall off has its narrowest line" (seed: u32) {
  set_time_limit(120s)
  var rng = random.new(seed)
  (square, boards) = helpers.rough_square(edit rng, wet_rows: 3)
  expect_a_line_for_every_group(square, boards)
}

test "no group of tables is missed during a game" (seed: u32) {
  set_time_limit(120s)
  var rng = random.new(seed)
  game = helpers.game_in_progress(edit rng, rounds: seed % 8)
  expect_a_line_for_every_group(game.square, game.boards.standing)
}
