// Why no line is narrower than the one that the search finds. All that's sent from the tables to
// the cream crosses every wall between them, so no wall costs less than that. The wall at which the
// search stops has no room left, so it costs just that.
part of narrows

// Each way from this stone costs about one board, or nothing if a planter shuts it.
spec fn is_priced(square: Square, room: [Units], from: Spot) -> Bool {
  room.size == 4 * spot_count and every to: Spot {
    if are_neighbors(from, to) {
      cost = room[link(from, to)]
      if square[from].is_open() and square[to].is_open() {
        boarded_cost <= cost <= bare_cost
      } else {
        cost == 0
      }
    }
  }
}

// The shelter has all of these tables in it, and no threat.
spec fn parts(square: Square, tables: [Spot], shelter: Shelter) -> Bool {
  (every spot in tables { shelter[spot] })
    and every spot: Spot { not (shelter[spot] and is_threat(square, spot)) }
}

spec fn room_across(room: [Units], shelter: Shelter, gap: Gap) -> Int {
  if shelter[gap.first] == shelter[gap.second] { return 0 }
  room.get(
    if shelter[gap.first] { link(gap.first, gap.second) } else { link(gap.second, gap.first) }
  ) else 0
}

// How much more can leave a shelter.
spec fn room_out(room: [Units], shelter: Shelter) -> Int {
  claim result >= 0

  all_gaps().sum(gap => room_across(room, shelter, gap))
}

// How much leaves a shelter, on balance, when an amount goes from one stone to another.
spec fn carried_out(shelter: Shelter, from: Spot, to: Spot, amount: Int) -> Int {
  (if shelter[from] { amount } else { 0 }) - (if shelter[to] { amount } else { 0 })
}

spec fn is_shut_in(room: [Units], shelter: [Bool], from: Spot) -> Bool {
  every to: Spot {
    not are_neighbors(from, to) or shelter[to] or room[link(from, to)] == 0
  }
}

// Steps are listed from the last to the first.
spec fn start_of(end: Spot, steps: [(Spot, Spot)]) -> Spot {
  if steps.size == 0 { end } else { steps[steps.size - 1].0 }
}

spec fn are_joined(steps: [(Spot, Spot)]) -> Bool {
  every i, step in steps {
    are_neighbors(step.0, step.1) and (i == 0 or step.1 == steps[i - 1].0)
  }
}

spec fn leads_out(square: Square, tables: [Spot], steps: [(Spot, Spot)]) -> Bool {
  steps.size == 0
    or (are_joined(steps) and tables.has(steps[steps.size - 1].0) and is_threat(square, steps[0].1))
}

// Each stone that's been reached is a table, or was reached from a neighbor.
spec fn lead_back(tables: [Spot], is_reached: [Bool], came_from: [Spot?]) -> Bool {
  every spot: Spot {
    if is_reached[spot] {
      if came_from[spot] is some(from) {
        is_reached[from] and are_neighbors(from, spot)
      } else {
        tables.has(spot)
      }
    }
  }
}

spec fn retraces(came_from: [Spot?], end: Spot, steps: [(Spot, Spot)]) -> Bool {
  every i, step in steps {
    came_from[step.1] == step.0 and step.1 == if i == 0 { end } else { steps[i - 1].0 }
  }
}

proof fn stays_reached(
  tables: [Spot],
  is_reached: [Bool],
  came_from: [Spot?],
  end: Spot,
  steps: [(Spot, Spot)],
) {
  require is_reached.size == spot_count and came_from.size == spot_count
  require lead_back(tables, is_reached, came_from) and is_reached[end]
  require retraces(came_from, end, steps)
  claim is_reached[start_of(end, steps)] and are_joined(steps)

  if steps.size > 0 {
    stays_reached(tables, is_reached, came_from, end, steps[..steps.size - 1])
  }
}

proof fn one_gap_changes(before: [Units], after: [Units], shelter: Shelter, changed: Gap) {
  require every gap: Gap {
    gap == changed or room_across(before, shelter, gap) == room_across(after, shelter, gap)
  }

  claim room_out(after, shelter) - room_across(after, shelter, changed)
    == room_out(before, shelter) - room_across(before, shelter, changed)
}

proof fn has_no_room(room: [Units], shelter: Shelter) {
  require room.size == 4 * spot_count
  require every from: Spot { not shelter[from] or is_shut_in(room, shelter, from) }
  claim room_out(room, shelter) == 0
}

proof fn costs_by_the_board(square: Square, room: [Units], shelter: Shelter, gaps: [Gap]) {
  require every from: Spot { is_priced(square, room, from) }

  spec boards = gaps.count(gap => is_on_edge(square, shelter, gap))
  claim boarded_cost * boards
    <= gaps.sum(gap => room_across(room, shelter, gap))
    <= bare_cost * boards

  if gaps.last() is some(last) {
    costs_by_the_board(square, room, shelter, gaps[..gaps.size - 1])
  }
}

proof fn cheapest_is_narrowest(square: Square, room: [Units], tables: [Spot], line: Line) {
  require every from: Spot { is_priced(square, room, from) }
  require line.seals(square) and line.gaps.all_distinct(gap => gap)
  require every other: Shelter {
    if parts(square, tables, other) { room_out(room, line.shelter) <= room_out(room, other) }
  }

  claim need_boards(square, tables, min(line.gaps.size, board_count + 1))

  costs_by_the_board(square, room, line.shelter, all_gaps())
  pigeonhole(line.gaps, gap => gap, all_gaps().filter(gap => is_on_edge(square, line.shelter, gap)))
  prove every gaps: List<Gap> {
    if every spot in tables { not is_exposed(square, gaps, spot) } {
      boarded_cost * line.gaps.size <= bare_cost * gaps.size
    }
  } by {
    spec other = behind(square, gaps)
    walls_in(square, gaps, other)
    prove parts(square, tables, other)
    costs_by_the_board(square, room, other, all_gaps())
    pigeonhole(all_gaps().filter(gap => is_on_edge(square, other, gap)), gap => gap, gaps)
  }
}

// The stones that boards in these gaps would keep the cream from.
spec fn behind(square: Square, gaps: [Gap]) -> Shelter {
  claim every spot: Spot { result[spot] == not is_exposed(square, gaps, spot) }

  range_list(0, spot_count).map(spot => not is_exposed(square, gaps, spot))
}

proof fn walls_in(square: Square, gaps: [Gap], shelter: Shelter) {
  require every spot: Spot { shelter[spot] == not is_exposed(square, gaps, spot) }
  claim every spot: Spot {
    if is_threat(square, spot) { not shelter[spot] }
  } by {
    exposes(square, gaps, Walk { spots: [spot] }, spot)
  }

  claim every gap: Gap {
    if is_on_edge(square, shelter, gap) { gaps.has(gap) }
  } by {
    spreads(square, gaps, gap.first, gap.second)
    spreads(square, gaps, gap.second, gap.first)
  }
}

proof fn exposes(square: Square, gaps: [Gap], walk: Walk, spot: Spot) {
  require walk.brings_cream(square, gaps, spot)
  claim is_exposed(square, gaps, spot)
}

proof fn spreads(square: Square, gaps: [Gap], from: Spot, to: Spot) {
  require are_neighbors(from, to) and fits_board(square, gap_between(from, to))

  spec is_open = not gaps.has(gap_between(from, to))
  claim if is_open and is_exposed(square, gaps, from) { is_exposed(square, gaps, to) }

  prove every walk: Walk {
    if is_open and walk.brings_cream(square, gaps, from) { is_exposed(square, gaps, to) }
  } by {
    exposes(square, gaps, Walk { spots: walk.spots + [to] }, to)
  }
}
