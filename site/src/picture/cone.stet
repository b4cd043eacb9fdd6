// The monument, and the scoop that leaves it.
import browser
import ../rules/game { round_count }
import ./color { Color }
import ./layout { Point, picture_width }
import ./pen { Pen, scatter }

pub table Flavor | css: Literal {
  strawberry     | "#ff9dbb"
  vanilla        | "#fff0c2"
  pistachio      | "#bfe6a0"
  mango          | "#ffcb70"
  blueberry      | "#c9adf5"
  mint           | "#a5ecd8"
  peach          | "#ffb899"
  cherry         | "#ff86a5"
}

pub fn Flavor.color(self) -> Color { Color(@css[1..].parse_digits(16) else panic("not a color")) }

pub fn flavor_of(round: Int) -> Flavor { Flavor.all[round] }

const pivot = Point { x: picture_width / 2.0, y: 284 }
const radians_per_column = 0.19
const top_scoop_reach = 228.0
const scoop_radius = 47.0

// `lean` is how many columns to the right of upright the cone points.
fn top_scoop(lean: F64) -> Point {
  angle = lean * radians_per_column
  Point { x: pivot.x + top_scoop_reach * angle.sin(), y: pivot.y - top_scoop_reach * angle.cos() }
}

// `regrown` is 0 when the top scoop has just left, and 1 when the next has its full size.
pub fn draw_cone(pen: Pen, lean: F64, round: Int, regrown: F64, seconds: F64) {
  pen.at(pivot, () => {
    pen.context.rotate(lean * radians_per_column)
    draw_wafer(pen)
    for (x, later) in [(30.0, 2), (-30.0, 1)] {
      pen.at(Point { x, y: -172 }, () => draw_scoop(pen, round + later, scoop_radius, seconds))
    }

    top = Point { x: 0, y: 30.0 * (1.0 - regrown) - top_scoop_reach }
    pen.at(top, () => draw_scoop(pen, round, scoop_radius * regrown, seconds))
  })

  pen.at(pivot, () => draw_plinth(pen))
}

fn draw_wafer(pen: Pen) {
  pen.context.save()
  pen.polygon("#eeb262", [(-66.0, -152.0), (66.0, -152.0), (6.0, 0.0), (-6.0, 0.0)])
  pen.context.clip()
  for stripe in -9..=9 {
    x = 24.0 * F64(stripe)
    for slant in [-150.0, 150.0] { pen.line("#c9853c", 3, [(x, 0.0), (x + slant, -160.0)]) }
  }

  pen.polygon("#7a3d1c30", [(30.0, -152.0), (66.0, -152.0), (6.0, 0.0), (0.0, 0.0)])
  pen.context.restore()
  pen.oval("#f6c988", 0, -152, 67, 13)
  pen.oval("#a8672c", 0, -153, 59, 8)
}

fn draw_plinth(pen: Pen) {
  pen.box("#9d94ab", -52, 10, 104, 12, radius: 3)
  pen.polygon("#c4bccd", [(-38.0, 10.0), (-20.0, -10.0), (20.0, -10.0), (38.0, 10.0)])
  pen.disc("#a9772e", 0, -3, 12)
  pen.disc("#f5cf72", 0, -3, 7)
}

// The cone holds only the scoops that are still to come, so it's empty by sunset.
fn draw_scoop(pen: Pen, round: Int, radius: F64, seconds: F64) {
  if round >= round_count { return }
  color = flavor_of(round).color()
  pen.context.scale(radius / scoop_radius, radius / scoop_radius)
  pen.disc(color.shaded(0.14).css(), 0, 0, scoop_radius)
  pen.disc(color.css(), -3, -3, scoop_radius - 4.0)
  for frill in 0..6 {
    x = 15.0 * F64(frill) - 37.5
    y = 38.0 - x * x / 110.0
    pen.disc(color.shaded(0.14).css(), x, y + 2.0, 11)
    pen.disc(color.css(), x, y - 1.0, 11)
    drip = 24.0 * scatter(round * 6 + frill) + 4.0 * (seconds + F64(frill)).sin()
    pen.line(color.css(), 8, [(x, y), (x, y + drip)])
  }

  pen.oval("#ffffff80", -16, -22, 13, 8)
}

fn along_arc(lean: F64, landing: Point, part: F64) -> Point {
  straight = top_scoop(lean).toward(landing, part)
  Point { x: straight.x, y: straight.y - 260.0 * part * (1.0 - part) }
}

pub fn draw_aim(pen: Pen, lean: F64, landing: Point, seconds: F64) {
  for dot in 3..13 {
    point = along_arc(lean, landing, (F64(dot) + seconds % 1.0) / 14.0)
    if point.distance(top_scoop(lean)) < scoop_radius + 6.0 { continue }
    pen.disc("#ffffff", point.x, point.y, 5.5)
    pen.disc("#c22e62", point.x, point.y, 3.5)
  }

  pen.context.begin_path()
  pen.context.round_rect(landing.x - 34.0, landing.y - 23.0, 68, 42, [20.0])
  pen.stroke("#c22e62", 3)
}

pub fn draw_falling_scoop(pen: Pen, lean: F64, landing: Point, round: Int, part: F64) {
  pen.at(along_arc(lean, landing, part), () => {
    pen.context.rotate(lean * radians_per_column * (1.0 - part))
    draw_scoop(pen, round, scoop_radius - 9.0 * part, 0)
  })
}

pub fn draw_splash(pen: Pen, landing: Point, round: Int, part: F64) {
  for drop in 0..18 {
    x = landing.x + 260.0 * (scatter(drop) - 0.5) * part
    y = landing.y - (120.0 + 300.0 * scatter(drop + 40)) * part * (1.0 - part)
    pen.disc(flavor_of(round).css, x, y, 15.0 * max(0.0, 0.95 - part))
  }
}
