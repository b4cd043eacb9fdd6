import ../rules/helpers
import ../rules/plazas { Plaza }

test "in every square, each gap is picked by pointing at its middle" {
  square = Plaza.all[each(0..3)].square()
  for gap in all_gaps() {
    expect (gap_near(square, [], middle_of(square, gap)) == gap) == fits_board(square, gap)
    expect center_of(square, gap.second).y + stone_depth / 2.0 < picture_height
  }
}

test "in every square, each gap is picked all along the joint between its stones" {
  square = Plaza.all[each(0..3)].square()
  for gap in all_gaps().filter(it => fits_board(square, it)) {
    middle = middle_of(square, gap)
    (across, down) = if gap.is_level() { (80.0, 0.0) } else { (0.0, 54.0) }
    for tenths in -4..=4 {
      part = F64(tenths) / 10.0
      point = Point { x: middle.x + part * across, y: middle.y + part * down }
      expect gap_near(square, [], point) == gap
    }
  }
}

// The page tests find a gap by middle_of, as the page does, so these hold it to known places.
test "the piazza's gaps are where they were measured to be" {
  for (a, b, x, y) in [
    ("B1", "C1", 200.0, 361.0),
    ("B1", "B2", 160.0, 388.0),
    ("E1", "E2", 400.0, 388.0),
    ("B2", "B3", 160.0, 446.0),
    ("J2", "J3", 800.0, 446.0),
    ("B4", "C4", 200.0, 539.0),
    ("I4", "J4", 760.0, 539.0),
    ("E4", "E5", 400.0, 566.0),
    ("G4", "G5", 560.0, 566.0),
    ("J5", "K5", 840.0, 593.0),
    ("J5", "J6", 800.0, 624.0),
  ] {
    expect middle_of(Plaza.piazza.square(), helpers.gap(a, b)) == Point { x, y }
  }
}
