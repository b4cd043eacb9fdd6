import ../rules/plazas { Plaza }

test "in every square, each gap is picked by pointing at its middle" {
  square = Plaza.all[each(0..3)].square()
  for gap in all_gaps() {
    expect (gap_near(square, middle_of(square, gap)) == gap) == fits_board(square, gap)
    expect center_of(square, gap.second).y + stone_depth / 2.0 < picture_height
  }
}
