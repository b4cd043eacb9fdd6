// Finds the narrowest places to wall off. The narrowest wall round some tables is a minimum cut,
// so this pushes flow from them toward the cream, and sees where the way is used up.
import ./boards { board_count }
import ./grid { Direction, Gap, Spot, gap_between, neighbor, spot_count }
import ./line { Line, Shelter, is_threat, line_around }
import ./square { Square, clean_tables }

// A gap that has its board already costs a shade less, which only ever breaks a tie.
const bare_cost = 1000
const boarded_cost = 999

// How much more can pass each way between neighbors.
type Network { room: List<Int> }

fn link(from: Spot, to: Spot) -> Int {
  4 * from + (if to > from { 2 } else { 0 }) + (if (to - from).abs() == 1 { 1 } else { 0 })
}

fn Network.new(square: Square, boards: [Gap]) -> Network {
  var room = List.filled(4 * spot_count, 0)
  for from in 0..spot_count {
    for direction in Direction.all {
      to = neighbor(from, direction) else continue
      if not square[to].is_open() { continue }
      is_boarded = boards.has(gap_between(from, to))
      room[link(from, to)] = if is_boarded { boarded_cost } else { bare_cost }
    }
  }

  Network { room }
}

type Search = way_out(steps: List<(Spot, Spot)>) | enclosed(Shelter)

fn Network.search(self, square: Square, tables: [Spot]) -> Search {
  var is_reached = List.filled(spot_count, false)
  var came_from: List<Spot?> = List.filled(spot_count, none)
  var queue = Deque<Spot>()
  for spot in tables {
    is_reached[spot] = true
    queue.push_back(spot)
  }

  while queue.pop_front() is some(from) {
    if is_threat(square, from) { return :way_out(steps_to(from, came_from)) }
    for direction in Direction.all {
      to = neighbor(from, direction) else continue
      if is_reached[to] or @room[link(from, to)] == 0 { continue }
      is_reached[to] = true
      came_from[to] = from
      queue.push_back(to)
    }
  }

  :enclosed(is_reached)
}

fn steps_to(end: Spot, came_from: [Spot?]) -> List<(Spot, Spot)> {
  var steps = List<(Spot, Spot)>(), to: Spot = end
  while came_from[to] is some(from) {
    steps.push((from, to))
    to = from
  }

  steps
}

fn Network.use_up(edit self, steps: [(Spot, Spot)]) {
  amount = steps.map(((from, to)) => @room[link(from, to)]).min() else panic("a table is a threat")
  for (from, to) in steps {
    @room[link(from, to)] -= amount
    @room[link(to, from)] += amount
  }
}

fn Network.narrowest(self, square: Square, tables: [Spot]) -> Line? {
  var network = copy self
  loop {
    match network.search(square, tables) {
      :way_out(steps) => network.use_up(steps)
      :enclosed(shelter) => return line_around(square, shelter)
    }
  }
}

// For each group of clean tables that the sweeper has the boards to wall off, its narrowest line.
pub fn survey(square: Square, boards: [Gap]) -> List<Line> {
  claim every line in result { line.is_complete(square) and line.seals(square) }
  claim every line in result { line.gaps.size <= board_count }

  network = Network(square, boards)
  var lines = List<Line>()
  for spot in clean_tables(square) {
    if is_threat(square, spot) { continue }

    // Another table never makes a line shorter, so only the groups that fit are worth adding to.
    var groups: List<List<Spot>> = [[spot]]
    for known in lines {
      if not known.shelters(spot) { groups.push(known.tables + [spot]) }
    }

    for group in groups {
      found = network.narrowest(square, group) else continue
      if found.gaps.size <= board_count and not lines.has(found) { lines.push(found) }
    }
  }

  lines
}
