// All that one scoop does: it lands, it settles, and then the drains swallow.
import ./flow { Flow, settle }
import ./grid { Gap, Spot, spot_count }
import ./square { Square, Units, total_cream }

pub const drain_thirst = 3

pub data Spill { waves: List<List<Flow>>, after: Square, drained: Units }

// The stones are as they were, and only a drain can have come clean.
pub spec fn follows(before: Square, after: Square) -> Bool {
  every spot in 0..spot_count {
    after[spot].kind == before[spot].kind
      and (before[spot].cream == 0 or after[spot].cream > 0 or after[spot].kind == :drain)
  }
}

pub fn pour(square: Square, boards: [Gap], landing: Spot, scoop: Units) -> Spill {
  claim total_cream(result.after) + result.drained == total_cream(square) + scoop
  claim follows(square, result.after)

  var after: Square = square
  after[landing].cream += scoop
  waves = settle(edit after, boards)
  drained = swallow(edit after)
  Spill { waves, after, drained }
}

// Each drain takes what it can from its own stone. Returns how much they took in all.
fn swallow(edit square: Square) -> Units {
  claim total_cream(square) + result == total_cream(old square)
  claim every spot, stone in old square {
    square[spot].kind == stone.kind
      and square[spot].cream
        == if stone.kind == :drain { max(0, stone.cream - drain_thirst) } else { stone.cream }
  }

  var drained = 0
  for spot in 0..spot_count {
    if square[spot].kind != :drain { continue }
    gulp = min(square[spot].cream, drain_thirst)
    square[spot].cream -= gulp
    drained += gulp
  }

  drained
}

pub fn Spill.crosses(self, gap: Gap) -> Bool {
  @waves.any(flows => flows.any(flow => flow.gap() == gap))
}
