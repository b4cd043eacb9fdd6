// Marks what the next scoop will do: the way that it runs, and how deep it leaves each stone.
import browser
import ../rules/flow { Flow }
import ../rules/grid { spot_count }
import ../rules/spill { Spill }
import ../rules/square { Square, Stone }
import ./color { Color }
import ./layout { center_of }
import ./pen { Pen }

pub fn draw_ghost(pen: Pen, square: Square, outcome: Spill, color: Color, seconds: F64) {
  routes = Set.of(outcome.waves.flat_map(flows => flows))
  pen.context.save()
  pen.context.set_line_dash([5.0, 7.0])
  for spot in 0..spot_count {
    if square[spot].cream > 0 or outcome.after[spot].cream == 0 { continue }
    center = center_of(square, spot)
    pen.context.global_alpha = 0.55
    pen.oval(color.css(), center.x, center.y, 31, 21)
    pen.context.global_alpha = 1
    pen.stroke(color.lightened(0.5).css(), 2.5)
  }

  pen.context.restore()
  for route in routes { draw_arrow(pen, square, route, seconds) }
}

fn draw_arrow(pen: Pen, square: Square, route: Flow, seconds: F64) {
  (from, to) = (center_of(square, route.from), center_of(square, route.to))
  pen.at(from.toward(to, 0.5 + 0.03 * (4.0 * seconds).sin()), () => {
    pen.context.rotate((to.y - from.y).atan2(to.x - from.x))
    pen.line("#a8214f", 3, [(-3.0, -6.0), (3.0, 0.0), (-3.0, 6.0)])
  })
}

// Writes each stone's depth. `after` is the same square when there's no scoop to preview.
pub fn draw_depths(pen: Pen, square: Square, after: Square) {
  for spot in 0..spot_count {
    if square[spot].cream == 0 and after[spot].cream == 0 { continue }
    pen.at(center_of(square, spot), () => draw_depth(pen, square[spot], after[spot].cream))
  }
}

fn draw_depth(pen: Pen, stone: Stone, next: Int) {
  label = depth_label(stone.cream, next)
  ink = if next == stone.cream { "#4a2344a0" } else { "#7d1238" }
  if stone.kind == :paving { return pen.words(ink, label, 0, -1, 17) }

  if stone.is_clean_table() {
    pen.disc("#ffffff", 0, -32, 14)
    pen.disc("#dc2626", 0, -32, 12)
    pen.words("#ffffff", "!", 0, -31, 17)
  }

  pen.box("#ffffffd8", -22, 8, 44, 18, radius: 9)
  pen.words(ink, label, 0, 18, 14)
}

fn depth_label(now: Int, next: Int) -> Text {
  if now == next { "{now}" } else if now == 0 { "+{next}" } else { "{now}→{next}" }
}

expect [depth_label(2, 2), depth_label(0, 3), depth_label(4, 1)] == ["2", "+3", "4→1"]
