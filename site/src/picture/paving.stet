// The stones, the drains in them, and the letters and numbers that name them.
import ../rules/game { upright }
import ../rules/grid { column_name, columns, rows, spot_count }
import ../rules/line { Line }
import ../rules/square { Square }
import ./color { Color }
import ./layout { center_of, picture_width, square_top, step_rise, stone_depth, stone_width }
import ./pen { Pen, scatter }

// The stones that the marked line shelters are gilded.
pub fn draw_paving(pen: Pen, square: Square, marked: Line?) {
  for spot in 0..spot_count {
    // Lower stones are darker, so that the slope can be read at a glance.
    lowness = F64(square[upright].height - square[spot].height) / F64(square[upright].height)
    is_gilded = marked is some(line) and line.shelters(spot)
    (high, low) = if is_gilded { (0xfbe9b4, 0xd6b478) } else { (0xbfc0cb, 0x77809e) }
    color = Color(high).mixed(Color(low), lowness).lightened(0.09 * scatter(spot))
    pen.at(center_of(square, spot), () => {
      draw_stone(pen, color, spot)
      if square[spot].kind == :drain { draw_grate(pen) }
    })
  }

  for spot in 0..columns {
    pen.words("#66566b", column_name(spot), center_of(square, spot).x, square_top - 19.0, 16)
  }

  for row in 0..rows {
    y = center_of(square, row * columns).y
    for x in [20.0, picture_width - 20.0] { pen.words("#cfc8de", "{row + 1}", x, y, 16) }
  }
}

fn draw_stone(pen: Pen, color: Color, seed: Int) {
  (left, top) = (1.0 - stone_width / 2.0, 1.0 - stone_depth / 2.0)
  pen.box(
    color.shaded(0.36).css(),
    left,
    top,
    stone_width - 2.0,
    stone_depth + step_rise,
    radius: 5,
  )
  pen.box(color.css(), left, top, stone_width - 2.0, stone_depth - 2.0, radius: 5)
  (x, y) = (50.0 * scatter(seed + 100) - 28.0, 30.0 * scatter(seed + 200) - 15.0)
  pen.line("#4a234416", 1.5, [(x, y), (x + 6.0, y + 3.0), (x + 12.0, y + 1.0)])
}

fn draw_grate(pen: Pen) {
  bars = "#a5abc0"
  pen.oval(bars, 0, 0, 26, 18)
  pen.oval("#2e2c42", 0, 0, 23, 15)
  for (x, reach) in [(-14.0, 11.0), (-5.0, 14.0), (5.0, 14.0), (14.0, 11.0)] {
    pen.line(bars, 3, [(x, -reach), (x, reach)])
  }
}

pub fn draw_stone_outline(pen: Pen) {
  (x, y) = (stone_width / 2.0 - 5.0, stone_depth / 2.0 - 4.0)
  pen.line("#2d2438", 6, [(-x, -y), (x, -y), (x, y), (-x, y), (-x, -y)])
  pen.stroke("#ffffff", 3)
}
