// Puts the picture together, from the back to the front.
import ../rules/game { Game }
import ../rules/grid { Spot, spot_count }
import ../rules/square { Square, table_number }
import ./furniture { draw_planter, draw_table }
import ./layout { center_of }
import ./paving { draw_paving }
import ./pen { Pen }
import ./town { draw_town }

pub fn draw_scene(pen: Pen, game: Game) {
  draw_town(pen, 0, 0)
  draw_paving(pen, game.square)
  for spot in 0..spot_count { draw_furniture(pen, game.square, spot) }
}

fn draw_furniture(pen: Pen, square: Square, spot: Spot) {
  stone = square[spot]
  center = center_of(square, spot)
  match stone.kind {
    :planter => pen.at(center, () => draw_planter(pen, spot))
    :cafe_table =>
      pen.at(center, () => draw_table(pen, table_number(square, spot), stone.cream == 0))
    :paving | :drain => {}
  }
}
