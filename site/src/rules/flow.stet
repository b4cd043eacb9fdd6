// How cream settles. It moves one unit at a time, in waves, and always in the same order.
import ./grid { Direction, Gap, Spot, are_neighbors, gap_between, neighbor, spot_count }
import ./square { Square, Stone, total_cream }

pub const board_height = 3

// One unit of cream that moves to the next stone.
pub data Flow { from: Spot, to: Spot } where are_neighbors(from, to)

pub fn Flow.gap(self) -> Gap { gap_between(@from, @to) }

// A board stands on the higher of its two stones.
fn tops_board(from: Stone, to: Stone) -> Bool {
  from.surface() > max(from.height, to.height) + board_height
}

// Cream is thick, so it needs a fall of two steps, and the last unit on a stone sticks there.
fn can_flow(square: Square, boards: [Gap], from: Spot, to: Spot) -> Bool {
  require are_neighbors(from, to)
  claim if result {
    square[to].is_open() and square[to].surface() < square[from].surface()
  }

  claim if result and boards.has(gap_between(from, to)) { square[from].cream > board_height }

  square[from].cream >= 2
    and square[to].is_open()
    and square[from].surface() >= square[to].surface() + 2
    and (tops_board(square[from], square[to]) or not boards.has(gap_between(from, to)))
}

pub spec fn is_resting(square: Square, boards: [Gap], from: Spot) -> Bool {
  every to: Spot {
    not (are_neighbors(from, to) and is_lawful(square, boards, [], Flow { from, to }))
  }
}

// The stones are as they were, and none that had cream has come clean.
pub spec fn keeps_stains(before: Square, after: Square) -> Bool {
  every spot in 0..spot_count {
    after[spot].kind == before[spot].kind
      and after[spot].height == before[spot].height
      and (before[spot].cream == 0 or after[spot].cream > 0)
  }
}

pub spec fn in_order(waves: [List<Flow>]) -> [Flow] { waves.flat_map(flows => flows) }

// How deep a stone's cream is once these units have moved.
pub spec fn depth_after(start: Square, flows: [Flow], spot: Spot) -> Int {
  start[spot].cream + flows.count(flow => flow.to == spot) - flows.count(flow => flow.from == spot)
}

// Whether the cream that a unit leaves stands higher than a board in its way would.
pub spec fn is_over_board(start: Square, earlier: [Flow], flow: Flow) -> Bool {
  (from, to) = (start[flow.from], start[flow.to])
  from.height + depth_after(start, earlier, flow.from) > max(from.height, to.height) + 3
}

// The rules as the help gives them, for a unit that moves after the earlier ones.
pub spec fn is_lawful(start: Square, boards: [Gap], earlier: [Flow], flow: Flow) -> Bool {
  (from, to) = (start[flow.from], start[flow.to])
  depth = depth_after(start, earlier, flow.from)
  depth > 1
    and to.kind != :planter
    and from.height + depth > to.height + depth_after(start, earlier, flow.to) + 1
    and (not boards.has(flow.gap()) or is_over_board(start, earlier, flow))
}

pub spec fn are_lawful(start: Square, boards: [Gap], flows: [Flow]) -> Bool {
  every i in 0..flows.size { is_lawful(start, boards, flows[..i], flows[i]) }
}

// These units account for every change from one square to the other.
pub spec fn lead_to(start: Square, flows: [Flow], end: Square) -> Bool {
  every spot: Spot { end[spot].cream == depth_after(start, flows, spot) }
}

// The lowest neighbor that a stone can spill to.
fn outlet(square: Square, boards: [Gap], from: Spot) -> Spot? {
  claim (result is none) == is_resting(square, boards, from)
  claim if result is some(to) {
    are_neighbors(from, to) and can_flow(square, boards, from, to)
  }

  claim if result is some(to) {
    every other: Spot {
      if are_neighbors(from, other) and can_flow(square, boards, from, other) {
        square[to].surface() <= square[other].surface()
      }
    }
  }

  if square[from].cream < 2 { return none }
  var lowest: Spot? = none
  for direction in Direction.all {
    to = neighbor(from, direction) else continue
    if lowest is some(best) and square[best].surface() <= square[to].surface() { continue }
    if can_flow(square, boards, from, to) { lowest = to }
  }

  lowest
}

// This falls whenever a unit runs downhill, which is why every spill comes to rest.
spec fn energy(stone: Stone) -> Int {
  claim result >= 0

  (stone.height + stone.cream) * (stone.height + stone.cream)
}

// Gives each stone one turn, in reading order, to pass a unit to its lowest neighbor.
pub fn wave(edit square: Square, boards: [Gap]) -> List<Flow> {
  claim total_cream(square) == total_cream(old square)
  claim keeps_stains(old square, square)
  claim are_lawful(old square, boards, result) and lead_to(old square, result, square)
  claim every i in 1..result.size { result[i - 1].from < result[i].from }
  claim square.sum(energy) + result.size <= (old square).sum(energy)
  claim if result.is_empty() {
    every spot: Spot { is_resting(square, boards, spot) }
  }

  var flows = List<Flow>()
  for from in 0..spot_count {
    invariant lead_to(old square, flows, square)
    invariant are_lawful(old square, boards, flows)

    to = outlet(square, boards, from) else continue
    square[from].cream -= 1
    square[to].cream += 1
    flows.push(Flow { from, to })
  }

  flows
}

// Runs waves until nothing moves, and returns them.
pub fn settle(edit square: Square, boards: [Gap]) -> List<List<Flow>> {
  claim terminates
  claim total_cream(square) == total_cream(old square)
  claim keeps_stains(old square, square)
  claim every spot: Spot { is_resting(square, boards, spot) }
  claim are_lawful(old square, boards, in_order(result))
  claim lead_to(old square, in_order(result), square)

  var waves = List<List<Flow>>()
  loop {
    // Each wave is lawful from where the last one left off, so they're lawful end to end.
    invariant lead_to(old square, in_order(waves), square)
      and are_lawful(old square, boards, in_order(waves))
    decreases square.sum(energy)

    spec before = square
    flows = wave(edit square, boards)
    proof stay_lawful(old square, before, boards, in_order(waves), flows)
    if flows.is_empty() { return waves }
    waves.push(flows)
  }
}

proof fn stay_lawful(start: Square, middle: Square, boards: [Gap], first: [Flow], rest: [Flow]) {
  require keeps_stains(start, middle) and lead_to(start, first, middle)
  require are_lawful(start, boards, first) and are_lawful(middle, boards, rest)
  claim are_lawful(start, boards, first + rest)

  prove every i in 0..first.size { (first + rest)[..i] == first[..i] }
}
