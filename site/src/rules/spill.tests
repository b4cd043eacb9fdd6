import random
import ./helpers { alley, at, flat_square, gap }
import ./square { Stone }

const level = Stone { kind: :paving, height: 0 }

fn depths(spill: Spill, names: Str) -> List<Int> {
  names.words().list().map(name => spill.after[at(name)].cream)
}

test "a tie goes down, then left, then right, then up" {
  expect depths(pour(flat_square(), [], at("F4"), 2), "F4 F5 E4 G4 F3") == [1, 1, 0, 0, 0]
  expect depths(pour(flat_square(), [], at("F4"), 3), "F4 F5 E4 G4 F3") == [1, 1, 1, 0, 0]
  expect depths(pour(flat_square(), [], at("F4"), 4), "F4 F5 E4 G4 F3") == [1, 1, 1, 1, 0]
  expect depths(pour(flat_square(), [], at("F4"), 6), "F4 F5 E4 G4 F3") == [2, 1, 1, 1, 1]
}

test "a board holds three units, and the fourth tops it" {
  board = gap("F1", "F2")
  held = pour(alley([level, level]), [board], at("F1"), 3)
  expect depths(held, "F1 F2") == [3, 0] and not held.crosses(board)
  topped = pour(alley([level, level]), [board], at("F1"), 4)
  expect depths(topped, "F1 F2") == [3, 1] and topped.crosses(board)
}

test "a board on a step up holds more" {
  square = alley([level, Stone { kind: :paving, height: 2 }])
  expect depths(pour(square, [gap("F1", "F2")], at("F1"), 5), "F1 F2") == [5, 0]
  expect depths(pour(square, [gap("F1", "F2")], at("F1"), 6), "F1 F2") == [5, 1]
}

test "a drain swallows up to three units, once the cream has settled" {
  square = alley([level, Stone { kind: :drain, height: 0 }])
  deep = pour(square, [], at("F1"), 10)
  expect depths(deep, "F1 F2") == [5, 2] and deep.drained == 3
  shallow = pour(square, [], at("F1"), 4)
  expect depths(shallow, "F1 F2") == [2, 0] and shallow.drained == 2
}

// The rules as the help gives them, worked by column and row, with none of the real code.
fn model_depths(square: Square, boards: [Gap], landing: Int, scoop: Int) -> List<Int> {
  var cream = square.map(stone => Int(stone.cream))
  cream[landing] += scoop
  var has_moved = true
  while has_moved {
    has_moved = false
    for from in 0..88 {
      surface = square[from].height + cream[from]
      var choices = List<Int>()
      for (across, down) in [(0, 1), (-1, 0), (1, 0), (0, -1)] {
        (x, y) = (from % 11 + across, from / 11 + down)
        if not (0 <= x < 11 and 0 <= y < 8) { continue }
        to = y * 11 + x
        is_boarded = boards.any(b => (b.first, b.second) == (min(from, to), max(from, to)))
        if is_boarded and surface <= max(square[from].height, square[to].height) + 3 { continue }
        if square[to].kind == :planter or cream[from] <= 1 { continue }
        if surface - square[to].height - cream[to] > 1 { choices.push(to) }
      }

      choices.sort_by(to => square[to].height + cream[to])
      lowest = choices.first() else continue
      cream[from] -= 1
      cream[lowest] += 1
      has_moved = true
    }
  }

  List.filled_by(88, i => if square[i].kind == :drain { max(0, cream[i] - 3) } else { cream[i] })
}

test "a spill matches a plain model, and its waves lead to its outcome" (seed: u32) {
  var rng = random.new(seed)
  (square, boards) = helpers.rough_square(edit rng, wet_rows: 8)
  (landing, scoop) = (rng.below(88), rng.below(60))
  spill = pour(square, boards, landing, scoop)
  expect spill.after.map(stone => Int(stone.cream)) == model_depths(square, boards, landing, scoop)

  var replayed: Square = copy square
  replayed[landing].cream += scoop
  for flows in spill.waves {
    for flow in flows {
      replayed[flow.from].cream -= 1
      replayed[flow.to].cream += 1
    }
  }

  expect swallow(edit replayed) == spill.drained
  expect replayed == spill.after
}
