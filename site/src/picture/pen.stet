// The few shapes that the picture is made of.
import browser
import math { tau }
import ./layout { Point }

pub data Word { text: Text, place: Point }

// A canvas keeps only pixels, so this is how a test reads what's written on it, and where.
pub port Onlooker {
  see(frame: List<Word>)
}

pub data Nobody {}

pub Nobody is Onlooker {
  fn see(self, _frame: List<Word>) {}
}

// These go to the onlooker a frame at a time, since each call is slow in a test.
var written = List<Word>()

pub type Pen { pub context: CanvasRenderingContext2D }

pub fn Pen.box(self, color: Str, x: F64, y: F64, width: F64, height: F64, radius: F64 = 0.0) {
  @context.fill_style = color
  @context.begin_path()
  @context.round_rect(x, y, width, height, [radius])
  @context.fill()
}

pub fn Pen.oval(self, color: Str, x: F64, y: F64, across: F64, down: F64) {
  @context.fill_style = color
  @context.begin_path()
  @context.ellipse(x, y, across, down, 0, 0, tau)
  @context.fill()
}

pub fn Pen.disc(self, color: Str, x: F64, y: F64, radius: F64) {
  @oval(color, x, y, radius, radius)
}

pub fn Pen.path(self, corners: [(F64, F64)]) {
  @context.begin_path()
  for (x, y) in corners { @context.line_to(x, y) }
}

pub fn Pen.polygon(self, color: Str, corners: [(F64, F64)]) {
  @context.fill_style = color
  @path(corners)
  @context.fill()
}

pub fn Pen.line(self, color: Str, width: F64, corners: [(F64, F64)]) {
  @path(corners)
  @stroke(color, width)
}

pub fn Pen.stroke(self, color: Str, width: F64) {
  @context.stroke_style = color
  @context.line_width = width
  @context.line_cap = :round
  @context.line_join = :round
  @context.stroke()
}

pub fn Pen.words(self, color: Str, text: Str, x: F64, y: F64, size: Int) {
  @context.fill_style = color
  @context.font = "700 {size}px system-ui, sans-serif"
  @context.text_align = :center
  @context.text_baseline = :middle
  @context.fill_text(text, x, y)
  placing = @context.get_transform()
  place = Point { x: x + placing.e / placing.a, y: y + placing.f / placing.d }
  pen.written.push(Word { text, place })
}

pub fn end_frame() {
  Onlooker.see(@written)
  @written.clear()
}

// Draws with this point as the origin, and then undoes any change to the pen.
pub fn Pen.at(self, origin: Point, draw: fn()) {
  @context.save()
  @context.translate(origin.x, origin.y)
  draw()
  @context.restore()
}

// A number from 0 to 1 that looks random, but is the same in every frame.
pub fn scatter(seed: Int) -> F64 {
  wild = (F64(seed) * 12.9898).sin() * 43758.5453
  wild - wild.floor()
}
