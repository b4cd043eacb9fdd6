// All that one scoop does: it lands, it settles, and then the drains swallow.
import ./flow { Flow, are_lawful, depth_after, in_order, is_lawful, settle }
import ./grid { Gap, Spot, spot_count }
import ./square { Square, Units, clean_tables, has_dry_planters, total_cream }

pub const drain_thirst = 3

pub data Spill { waves: List<List<Flow>>, after: Square, drained: Units }

// The stones are as they were, and only a drain can have come clean.
pub spec fn follows(before: Square, after: Square) -> Bool {
  every spot in 0..spot_count {
    after[spot].kind == before[spot].kind
      and after[spot].height == before[spot].height
      and (before[spot].cream == 0 or after[spot].cream > 0 or after[spot].kind == :drain)
  }
}

// The square at the moment that a scoop lands.
pub fn with_scoop(square: Square, landing: Spot, scoop: Units) -> Square {
  claim every spot, stone in square {
    result[spot].kind == stone.kind
      and result[spot].height == stone.height
      and result[spot].cream == stone.cream + (if spot == landing { scoop } else { 0 })
  }

  var landed: Square = square
  landed[landing].cream += scoop
  landed
}

pub fn pour(square: Square, boards: [Gap], landing: Spot, scoop: Units) -> Spill {
  claim total_cream(result.after) + result.drained == total_cream(square) + scoop
  claim follows(square, result.after)
  claim if has_dry_planters(square) and square[landing].is_open() { has_dry_planters(result.after) }

  // Cream only gets to a stone in the scoop or in the waves, and each unit of those keeps the
  // rules.
  spec landed = with_scoop(square, landing, scoop)
  claim are_lawful(landed, boards, in_order(result.waves))

  // The waves go on for as long as the rules let any unit move.
  claim every flow: Flow { not is_lawful(landed, boards, in_order(result.waves), flow) }

  claim every spot: Spot {
    settled = depth_after(landed, in_order(result.waves), spot)
    result.after[spot].cream
      == if square[spot].kind == :drain { max(0, settled - 3) } else { settled }
  }

  var after: Square = with_scoop(square, landing, scoop)
  waves = settle(edit after, boards)
  drained = swallow(edit after)
  Spill { waves, after, drained }
}

// Each drain takes what it can from its own stone. Returns how much they took in all.
fn swallow(edit square: Square) -> Units {
  claim total_cream(square) + result == total_cream(old square)
  claim every spot, stone in old square {
    square[spot].kind == stone.kind
      and square[spot].height == stone.height
      and square[spot].cream
        == if stone.kind == :drain { max(0, stone.cream - drain_thirst) } else { stone.cream }
  }

  var drained = 0
  for spot in 0..spot_count {
    if square[spot].kind != :drain { continue }
    gulp = min(square[spot].cream, drain_thirst)
    square[spot].cream -= gulp
    drained += gulp
  }

  drained
}

pub fn Spill.crosses(self, gap: Gap) -> Bool {
  claim result == any flow in in_order(@waves) { flow.gap() == gap }

  @waves.any(flows => flows.any(flow => flow.gap() == gap))
}

// The tables that this spill spoils, of those that were clean before it.
pub fn Spill.doomed_tables(self, before: Square) -> List<Spot> {
  clean_tables(before).filter(spot => @after[spot].cream > 0)
}
