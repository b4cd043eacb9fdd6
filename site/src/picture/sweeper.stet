// The boards, and the sweeper who carries them.
import browser
import math
import ../rules/grid { Gap }
import ../rules/square { Square }
import ./layout { Point, middle_of, plank_in, plank_rim }
import ./pen { Pen }

pub table Paint | stripe: Str | opacity: F64 {
  standing      | "#0e8f7e"   | 1
  topped        | "#dc2626"   | 1
  lifted        | "#0e8f7e"   | 0.25
  offered       | "#0e8f7e"   | 0.65
  refused       | "#6b6478"   | 0.4
}

pub fn draw_board(pen: Pen, square: Square, gap: Gap, paint: Paint) {
  plank = plank_in(gap)
  pen.at(middle_of(square, gap), () => {
    pen.context.global_alpha = paint.opacity
    if gap.is_level() {
      for x in [-29.0, 29.0] {
        pen.line("#2d2438", 4, [(x - 4.0, 9.0), (x, 0.0), (x + 4.0, 9.0)])
      }
    } else {
      for y in [-19.0, 22.0] {
        pen.line("#2d2438", 4, [(-9.0, y), (0.0, y - 7.0), (9.0, y)])
      }
    }

    pen.context.translate(0, -plank.rise)
    if not gap.is_level() { pen.context.rotate(math.pi / 2.0) }
    draw_plank(pen, paint, plank.length, plank.width)
  })
}

fn draw_plank(pen: Pen, paint: Paint, length: F64, width: F64) {
  (left, top) = (-length / 2.0, -width / 2.0)
  rims = 2.0 * plank_rim
  pen.box("#2d2438", left - plank_rim, top - plank_rim, length + rims, width + rims, radius: 3)
  pen.box(paint.stripe, left, top, length, width)
  for part in [0.06, 0.28, 0.6, 0.82] {
    (x, run) = (left + length * part, length * 0.1)
    pen.polygon("#fffdf5", [(x + 4.0, top), (x + 4.0 + run, top), (x + run, -top), (x, -top)])
  }
}

pub fn draw_cart(pen: Pen, boards: Int) {
  for board in 0..boards {
    pen.at(
      Point { x: F64(board % 2) * 4.0 - 2.0, y: -22.0 - 8.0 * F64(board) },
      () => draw_plank(pen, :standing, 48, 5),
    )
  }

  pen.line("#5a3a28", 4, [(-28.0, -14.0), (28.0, -14.0), (38.0, -28.0)])
  for x in [-16.0, 16.0] {
    pen.disc("#2d2438", x, -7, 7)
    pen.disc("#e4d8c8", x, -7, 2.5)
  }
}

pub fn draw_sweeper(pen: Pen, seconds: F64) {
  swish = 4.0 * (5.0 * seconds).sin()
  pen.oval("#2a1b3a38", 0, 1, 12, 4)
  pen.line("#23405e", 5, [(-4.0, -1.0), (0.0, -16.0), (4.0, -1.0)])
  pen.box("#23405e", -10, -35, 20, 24, radius: 7)
  pen.disc("#23405e", 0, -39, 8.5)
  pen.box("#ff8a2b", -8, -33, 16, 20, radius: 6)
  pen.box("#fffbd6", -8, -22, 16, 3)
  pen.disc("#e8b48c", 0, -39, 7)
  pen.box("#0b7568", -7, -48, 14, 7, radius: 3)
  pen.line("#0b7568", 3, [(-12.0, -42.0), (5.0, -42.0)])
  pen.line("#6b4226", 3, [(3.0, -31.0), (swish - 16.0, -7.0)])
  pen.polygon("#f0c85a", [
    (swish - 17.0, -11.0),
    (swish - 12.0, -7.0),
    (swish - 16.0, 2.0),
    (swish - 29.0, 0.0),
  ])
}

// A row of studs, which can't be mistaken for a board that's already standing.
pub fn draw_wanted_board(pen: Pen, square: Square, gap: Gap) {
  (across, down) = if gap.is_level() { (15.0, 0.0) } else { (0.0, 11.0) }
  pen.at(middle_of(square, gap), () => {
    for stud in [-2.0, -1.0, 0.0, 1.0, 2.0] {
      pen.disc("#6b4a00", stud * across, stud * down, 6)
      pen.disc("#ffd23f", stud * across, stud * down, 4.5)
    }
  })
}
