import ./helpers { gap }

test "a plan gives each stone its height and kind" {
  var square = from_plan("3. 2o 1T 4#\n0T " + "0. ".repeat(83))
  expect square[..4].map(stone => stone.height) == [3, 2, 1, 4]
  expect square[..4].map(stone => stone.kind) == [:paving, :drain, :cafe_table, :planter]
  expect fits_board(square, gap("B1", "C1")) and not fits_board(square, gap("C1", "D1"))

  square[2].cream = 1
  expect clean_tables(square) == [4] and table_number(square, 4) == 2
  expect (table_count(square), clean_count(square)) == (2, 1)
}
