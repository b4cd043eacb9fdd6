// Marks a suggested line in gold, with a wash over the stones that it shelters.
import browser
import ../rules/grid { Gap, spot_count }
import ../rules/line { Line }
import ../rules/square { Square }
import ./layout { center_of, middle_of }
import ./pen { Pen }

pub fn draw_shelter(pen: Pen, square: Square, line: Line) {
  for spot in 0..spot_count {
    if not line.shelters(spot) { continue }
    pen.at(center_of(square, spot), () => pen.box("#ffe9a066", -39, -26, 78, 52, radius: 5))
  }
}

// A row of studs, which can't be mistaken for a board that's already standing.
pub fn draw_wanted_board(pen: Pen, square: Square, gap: Gap) {
  (across, down) = if gap.is_level() { (15.0, 0.0) } else { (0.0, 11.0) }
  pen.at(middle_of(square, gap), () => {
    for stud in [-2.0, -1.0, 0.0, 1.0, 2.0] {
      pen.disc("#6b4a00", stud * across, stud * down, 6)
      pen.disc("#ffd23f", stud * across, stud * down, 4.5)
    }
  })
}
