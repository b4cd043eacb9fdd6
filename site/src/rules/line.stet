// A complete line of boards. Only this file can make one, and it proves that each one is complete,
// so the search that proposes them doesn't have to be trusted.
import ./flow { Flow, are_lawful, depth_after, in_order, is_over_board }
import ./game { Game, Tilt, has_open_landings, scoop_size, leftmost_tilt, rightmost_tilt }
import ./grid { Gap, Spot, are_neighbors, gap_between, spot_count }
import ./spill { Spill, with_scoop }
import ./square { Square, clean_tables, fits_board, has_dry_planters }

pub type Line {
  pub readonly gaps: List<Gap>,
  pub readonly tables: List<Spot>,
  pub readonly shelter: Shelter,
}

// For each stone, whether it's on the tables' side of a line.
pub type Shelter = List<Bool> where it.size == spot_count

pub fn Line.shelters(self, spot: Spot) -> Bool { @shelter[spot] }

pub fn Line.missing(self, boards: [Gap]) -> List<Gap> { @gaps.filter(gap => not boards.has(gap)) }

// A line has to hold off the cream that's there, and any scoop that's still to come.
pub fn is_threat(square: Square, spot: Spot) -> Bool {
  claim if square[spot].cream > 0 { result }
  claim every tilt: Tilt {
    if spot == tilt { result }
  }

  square[spot].cream > 0 or leftmost_tilt <= spot <= rightmost_tilt
}

// A walk from stone to stone that crosses no planter and none of these gaps.
spec fn is_free_walk(square: Square, gaps: [Gap], walk: [Spot]) -> Bool {
  every i in 1..walk.size {
    are_neighbors(walk[i - 1], walk[i])
      and square[walk[i - 1]].kind != :planter
      and square[walk[i]].kind != :planter
      and not gaps.has(gap_between(walk[i - 1], walk[i]))
  }
}

// In a spec type, a walk can always be made one step longer.
pub spec data Walk { spots: List<Spot> }

pub spec fn Walk.brings_cream(self, square: Square, gaps: [Gap], spot: Int) -> Bool {
  @spots.size > 0
    and is_threat(square, @spots[0])
    and is_free_walk(square, gaps, @spots)
    and @spots[@spots.size - 1] == spot
}

// Whether there's a way from the cream to this stone that avoids these gaps.
pub spec fn is_exposed(square: Square, gaps: [Gap], spot: Int) -> Bool {
  any walk: Walk { walk.brings_cream(square, gaps, spot) }
}

// No walk leads from the cream to a table or a stone that the line claims to protect.
pub spec fn Line.is_complete(self, square: Square) -> Bool {
  every spot: Spot {
    if @tables.has(spot) or @shelters(spot) { not is_exposed(square, @gaps, spot) }
  }
}

// Fewer boards would leave one of these tables exposed, wherever they stood.
pub spec fn need_boards(square: Square, tables: [Spot], count: Int) -> Bool {
  every gaps: List<Gap> {
    gaps.size >= count or any spot in tables { is_exposed(square, gaps, spot) }
  }
}

// The line is drawn on this square: it runs along the whole edge of stones that are out of harm's
// way, and it names just the tables that stand on those.
pub spec fn Line.seals(self, square: Square) -> Bool {
  (every spot: Spot { not (@shelters(spot) and is_threat(square, spot)) })
    and (every gap: Gap { @gaps.has(gap) == is_on_edge(square, @shelter, gap) })
    and (every spot: Spot {
      @tables.has(spot) == (@shelters(spot) and square[spot].is_table())
    })
}

// The line along the edge of a shelter, or none if there's a threat inside it.
pub fn line_around(square: Square, shelter: Shelter) -> Line? {
  claim (result is none) == any spot in 0..spot_count { shelter[spot] and is_threat(square, spot) }
  claim if result is some(line) { line.is_complete(square) and line.seals(square) }
  claim if result is some(line) {
    line.shelter == shelter and line.gaps.all_distinct(gap => gap)
  }

  for spot in 0..spot_count {
    if shelter[spot] and is_threat(square, spot) { return none }
  }

  tables = clean_tables(square).filter(spot => shelter[spot])
  found = Line { gaps: edge_of(square, shelter), tables, shelter }
  prove every walk: Walk {
    every spot: Spot {
      not (shelter[spot] and walk.brings_cream(square, found.gaps, spot))
    }
  } by {
    stays_outside(square, shelter, found.gaps, walk.spots)
  }

  found
}

pub fn is_on_edge(square: Square, shelter: Shelter, gap: Gap) -> Bool {
  shelter[gap.first] != shelter[gap.second] and fits_board(square, gap)
}

fn edge_of(square: Square, shelter: Shelter) -> List<Gap> {
  claim every gap: Gap { result.has(gap) == is_on_edge(square, shelter, gap) }

  grid.all_gaps().filter(gap => is_on_edge(square, shelter, gap))
}

// Cream passes a built line only by rising over one of its boards, whatever other boards stand.
// Until then the line seals each new square too, so this goes for any number of scoops.
pub proof fn holds_until_topped(line: Line, game: Game, outcome: Spill) {
  require has_open_landings(game.square) and line.seals(game.square)
  require line.missing(game.boards.standing).is_empty()
  require identical(outcome, game.preview())

  spec landed = with_scoop(game.square, game.tilt, scoop_size(game.round))
  spec flows = in_order(outcome.waves)
  claim every i, flow in flows {
    if line.gaps.has(flow.gap()) { is_over_board(landed, flows[..i], flow) }
  }

  claim if every gap in line.gaps { not outcome.crosses(gap) } {
    line.seals(outcome.after) and every spot in line.tables { outcome.after[spot].is_clean_table() }
  }

  if every flow in flows { not line.gaps.has(flow.gap()) } {
    stays_dry(landed, game.boards.standing, line, flows)
  }
}

proof fn stays_dry(start: Square, boards: [Gap], line: Line, flows: [Flow]) {
  require line.seals(start) and has_dry_planters(start) and are_lawful(start, boards, flows)
  require every flow in flows { not line.gaps.has(flow.gap()) }
  claim every flow in flows { not line.shelters(flow.to) }

  if flows.size > 0 { stays_dry(start, boards, line, flows[..flows.size - 1]) }
}

proof fn stays_outside(square: Square, shelter: Shelter, gaps: [Gap], walk: [Spot]) {
  require every gap: Gap { gaps.has(gap) == is_on_edge(square, shelter, gap) }
  claim if walk.size > 0 and is_free_walk(square, gaps, walk) {
    shelter[walk[walk.size - 1]] == shelter[walk[0]]
  }

  if walk.size > 1 { stays_outside(square, shelter, gaps, walk[..walk.size - 1]) }
}
