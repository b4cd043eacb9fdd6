// The cream on the square. Each stone has a blob, and blobs join up unless a board parts them.
import browser
import math { tau }
import ../rules/grid { Gap, Spot, all_gaps, columns, spot_count }
import ../rules/square { Square }
import ./color { Color }
import ./layout { Point, between, center_of }
import ./pen { Pen, scatter }

const gaps = all_gaps()

type Blob { center: Point, size: F64, color: Color }

fn Blob.shows(self) -> Bool { @size > 0.15 }

// `depths` and `tints` have an item for each stone. The cream is drawn dark on the ground, and then
// again raised by its depth, which gives it a side.
pub fn draw_cream(pen: Pen, square: Square, boards: [Gap], depths: [F64], tints: [Color]) {
  var sides = List<Blob>(), tops = List<Blob>()
  for spot in 0..spot_count {
    (depth, ground) = (depths[spot], center_of(square, spot))
    size = min(depth, 1.0) * (0.76 + 0.05 * min(depth, 4.0) + 0.1 * scatter(spot))
    top = Point { ..ground, y: ground.y - 1.4 * min(depth, 12.0) }
    sides.push(Blob {
      center: Point { ..ground, y: ground.y + 4.0 },
      size,
      color: tints[spot].shaded(0.22),
    })

    tops.push(Blob { center: top, size, color: tints[spot] })
  }

  draw_layer(pen, sides, boards)
  draw_layer(pen, tops, boards)
  for blob in tops {
    if not blob.shows() { continue }
    (x, y) = (blob.center.x - 21.0 * blob.size, blob.center.y - 13.0 * blob.size)
    pen.line("#ffffff8c", 3.5 * blob.size, [(x - 4.0, y + 4.0), (x, y), (x + 8.0, y - 3.0)])
  }
}

fn draw_layer(pen: Pen, blobs: [Blob], boards: [Gap]) {
  joined = gaps.filter(
    gap => blobs[gap.first].shows() and blobs[gap.second].shows() and not boards.has(gap)
  )
  for gap in joined {
    if not gap.is_level() and gap.second + columns < spot_count {
      fill_corner(pen, blobs, gap.first)
    }
  }

  for blob in blobs {
    if not blob.shows() { continue }
    pen.oval(blob.color.css(), blob.center.x, blob.center.y, 40.0 * blob.size, 29.0 * blob.size)
  }

  // Flavors mostly run in streams down the square, so the fades from side to side go on top.
  for gap in joined.sorted_by(it => not it.is_level()) {
    draw_neck(pen, blobs[gap.first], blobs[gap.second], gap.is_level())
  }
}

// Four blobs in a block would leave a hole where their stones meet.
fn fill_corner(pen: Pen, blobs: [Blob], top_left: Spot) {
  (first, last) = (blobs[top_left], blobs[top_left + columns + 1])
  if min(last.size, blobs[top_left + columns].size) < 0.6 { return }
  middle = first.center.toward(last.center, 0.5)
  pen.oval(first.color.mixed(last.color, 0.5).css(), middle.x, middle.y, 30, 22)
}

// A waist between two blobs, along which one's color fades into the other's.
fn draw_neck(pen: Pen, a: Blob, b: Blob, runs_down: Bool) {
  (across, down) = if runs_down { (40.0, 0.0) } else { (0.0, 29.0) }
  fade = pen.context.create_linear_gradient(a.center.x, a.center.y, b.center.x, b.center.y)
  fade.add_color_stop(0.25, a.color.css())
  fade.add_color_stop(0.75, b.color.css())
  pen.context.fill_style = fade
  pen.context.begin_path()
  trace_edge(pen, a, b, across, down)
  trace_edge(pen, b, a, -across, -down)
  pen.context.fill()
}

fn trace_edge(pen: Pen, from: Blob, to: Blob, across: F64, down: F64) {
  for step in 0..=8 {
    part = F64(step) / 8.0
    along = from.center.toward(to.center, part)
    width = between(from.size, to.size, part) * (0.92 + 0.08 * (part * tau).cos())
    pen.context.line_to(along.x + across * width, along.y + down * width)
  }
}
