import ../rules/plazas { Plaza }

test "in every square, each gap is picked by pointing at its middle" {
  square = Plaza.all[each(0..3)].square()
  for gap in all_gaps() {
    expect (gap_near(square, [], middle_of(square, gap)) == gap) == fits_board(square, gap)
    expect center_of(square, gap.second).y + stone_depth / 2.0 < picture_height
  }
}

test "in every square, each gap is picked all along the joint between its stones" {
  square = Plaza.all[each(0..3)].square()
  for gap in all_gaps().filter(it => fits_board(square, it)) {
    middle = middle_of(square, gap)
    (across, down) = if gap.is_level() { (80.0, 0.0) } else { (0.0, 54.0) }
    for tenths in -4..=4 {
      part = F64(tenths) / 10.0
      point = Point { x: middle.x + part * across, y: middle.y + part * down }
      expect gap_near(square, [], point) == gap
    }
  }
}
