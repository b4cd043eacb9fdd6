// Finds the narrowest places to wall off. The narrowest wall round some tables is a minimum cut,
// so this pushes flow from them toward the cream, and sees where the way is used up.
import ./boards { board_count }
import ./grid { Direction, Gap, Spot, all_gaps, are_neighbors, gap_between, neighbor, spot_count }
import ./line { Line, Shelter, Walk, is_exposed, is_on_edge, is_threat, line_around, need_boards }
import ./square { Square, Units, clean_tables, fits_board }

part narrows_proof

// A gap that has its board already costs a shade less, which only ever breaks a tie.
const bare_cost = 1000
const boarded_cost = 999

// How much more can pass each way between neighbors.
type Network { room: List<Units> }
  claim @room.size == 4 * spot_count

fn link(from: Spot, to: Spot) -> Int {
  4 * from + (if to > from { 2 } else { 0 }) + (if (to - from).abs() == 1 { 1 } else { 0 })
}

fn Network.new(square: Square, boards: [Gap]) -> Network {
  claim every from: Spot { is_priced(square, result.room, from) }

  var room: List<Units> = List.filled(4 * spot_count, 0)
  for from in 0..spot_count {
    invariant every done: Spot { done >= from or is_priced(square, room, done) }
    invariant every later in 4 * from..room.size { room[later] == 0 }

    for direction in Direction.all {
      to = neighbor(from, direction) else continue
      if not fits_board(square, gap_between(from, to)) { continue }
      is_boarded = boards.has(gap_between(from, to))
      room[link(from, to)] = if is_boarded { boarded_cost } else { bare_cost }
    }
  }

  Network { room }
}

type Search = way_out(steps: List<(Spot, Spot)>) | enclosed(Shelter)

fn Network.search(self, square: Square, tables: [Spot]) -> Search {
  claim match result {
    :way_out(steps) => leads_out(square, tables, steps)
    :enclosed(shelter) => (every spot in tables { shelter[spot] }) and every from: Spot {
      if shelter[from] {
        not is_threat(square, from) and is_shut_in(@room, shelter, from)
      }
    }
  }

  var is_reached = List.filled(spot_count, false)
  var came_from: List<Spot?> = List.filled(spot_count, none)
  var queue = Deque<Spot>()
  for spot in tables {
    is_reached[spot] = true
    queue.push_back(spot)
  }

  while queue.pop_front() is some(from) {
    invariant is_reached.size == spot_count and came_from.size == spot_count
    invariant every spot in tables { is_reached[spot] }
    invariant every spot in queue { is_reached[spot] }
    invariant lead_back(tables, is_reached, came_from)
    invariant every spot: Spot {
      if is_reached[spot] and not queue.has(spot) {
        not is_threat(square, spot) and is_shut_in(@room, is_reached, spot)
      }
    }

    if is_threat(square, from) {
      steps = steps_to(from, came_from)
      proof stays_reached(tables, is_reached, came_from, from, steps)
      return :way_out(steps)
    }

    for direction in Direction.all {
      to = neighbor(from, direction) else continue
      if is_reached[to] or @room[link(from, to)] == 0 { continue }
      is_reached[to] = true
      came_from[to] = from
      queue.push_back(to)
    }
  }

  :enclosed(is_reached)
}

fn steps_to(end: Spot, came_from: [Spot?]) -> List<(Spot, Spot)> {
  claim retraces(came_from, end, result) and came_from[start_of(end, result)] is none

  var steps = List<(Spot, Spot)>(), to: Spot = end
  while came_from[to] is some(from) {
    invariant retraces(came_from, end, steps) and to == start_of(end, steps)

    steps.push((from, to))
    to = from
  }

  steps
}

fn Network.least_room(self, steps: [(Spot, Spot)]) -> Units {
  claim steps.size > 0

  steps.map(((from, to)) => @room[link(from, to)]).min() else panic("a table is a threat")
}

// However often the steps cross a shelter's edge, only their two ends count.
fn Network.use_up(edit self, steps: [(Spot, Spot)], amount: Units) {
  proved require steps.size > 0 and are_joined(steps)
  spec end = steps[0].1
  claim every shelter: Shelter {
    room_out(@room, shelter)
      == room_out(old @room, shelter) - carried_out(shelter, start_of(end, steps), end, amount)
  }

  for (from, to) in steps { @send(from, to, amount) }
}

// What's sent one way can be sent back, so a later way out can undo a poor choice.
fn Network.send(edit self, from: Spot, to: Spot, amount: Units) {
  proved require are_neighbors(from, to)
  claim every shelter: Shelter {
    room_out(@room, shelter)
      == room_out(old @room, shelter) - carried_out(shelter, from, to, amount)
  } by {
    one_gap_changes(old @room, @room, shelter, gap_between(from, to))
  }

  @room[link(from, to)] -= amount
  @room[link(to, from)] += amount
}

fn Network.narrowest(self, square: Square, tables: [Spot]) -> Line? {
  proved require every from: Spot { is_priced(square, @room, from) }
  proved require every spot in tables { square[spot].is_table() }
  claim result is some(line)
    and line.is_complete(square)
    and line.seals(square)
    and (every spot in tables { line.tables.has(spot) })
    and need_boards(square, tables, min(line.gaps.size, board_count + 1))
    and need_boards(square, line.tables, min(line.gaps.size, board_count + 1))

  var network = copy self
  spec var sent = 0
  loop {
    // All that's been sent has had to cross every wall round the tables.
    invariant every shelter: Shelter {
      if parts(square, tables, shelter) {
        room_out(network.room, shelter) == room_out(@room, shelter) - sent
      }
    }

    match network.search(square, tables) {
      :way_out(steps) => {
        amount = network.least_room(steps)
        network.use_up(steps, amount)
        spec sent += amount
      }
      :enclosed(shelter) => {
        found = try line_around(square, shelter)
        proof has_no_room(network.room, shelter)
        proof cheapest_is_narrowest(square, @room, tables, found)
        return found
      }
    }
  }
}

spec fn is_served(square: Square, lines: [Line], table: Spot) -> Bool {
  need_boards(square, [table], board_count + 1) or any line in lines {
    line.tables.has(table) and need_boards(square, [table], line.gaps.size)
  }
}

// For each group of clean tables that the sweeper has the boards to wall off, its narrowest line.
pub fn survey(square: Square, boards: [Gap]) -> List<Line> {
  claim every line in result { line.is_complete(square) and line.seals(square) }
  claim every line in result { line.gaps.size <= board_count }
  claim every line in result { need_boards(square, line.tables, line.gaps.size) }

  // No table is left out, unless it takes more boards than there are.
  claim every spot: Spot {
    if square[spot].is_table() and not is_threat(square, spot) { is_served(square, result, spot) }
  }

  network = Network(square, boards)
  var lines = List<Line>()
  tables = clean_tables(square)
  for done, spot in tables {
    invariant every table in tables[..done] {
      is_threat(square, table) or is_served(square, lines, table)
    }

    if is_threat(square, spot) { continue }

    // Another table never makes a line shorter, so only the groups that fit are worth adding to.
    var groups: List<List<Spot>> = [[spot]]
    for known in lines {
      invariant groups.size > 0 and groups[0] == [spot]
      invariant every group in groups {
        every table in group { square[table].is_table() }
      }

      if not known.shelters(spot) { groups.push(known.tables + [spot]) }
    }

    for tried, group in groups {
      invariant tried == 0 or is_served(square, lines, spot)

      found = network.narrowest(square, group) else continue
      if found.gaps.size <= board_count and not lines.has(found) { lines.push(found) }
    }
  }

  lines
}
