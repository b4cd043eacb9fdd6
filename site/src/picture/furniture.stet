// What stands in the square. Each is drawn round the origin.
import ./pen { Pen, scatter }

const shadow = "#2a1b3a38"

pub fn draw_planter(pen: Pen, seed: Int) {
  pen.box("#9c4f3a", -39, -18, 78, 44, radius: 5)
  pen.box("#d07c58", -40, -31, 80, 47, radius: 6)
  pen.box("#2f6147", -35, -28, 70, 39, radius: 9)
  for bush in 0..6 {
    x = -22.0 + 22.0 * F64(bush % 3)
    y = -21.0 + 16.0 * F64(bush / 3) - 3.0 * scatter(seed * 7 + bush)
    pen.disc("#3b7a53", x, y, 14)
    pen.disc("#579a62", x - 2.0, y - 3.0, 10)
    petals = if seed % 3 == 0 { "#fff3d6" } else { "#ffd166" }
    pen.disc(petals, x - 8.0 + 14.0 * scatter(seed * 11 + bush), y - 4.0, 2.2)
  }
}

pub fn draw_table(pen: Pen, number: Int, is_clean: Bool) {
  pen.oval(shadow, 0, 14, 25, 8)
  for side in [-1.0, 1.0] {
    if is_clean { draw_guest(pen, side, number) } else { draw_fallen_chair(pen, side) }
  }

  pen.line("#3a3048", 3, [(-8.0, 15.0), (0.0, 9.0), (0.0, -6.0), (0.0, 9.0), (8.0, 15.0)])
  pen.oval(if is_clean { "#d6455d" } else { "#553a52" }, 0, -5, 21, 14)
  pen.oval(if is_clean { "#ffffff" } else { "#7d5a74" }, 0, -9, 21, 13)
  pen.words(if is_clean { "#3a3048" } else { "#e9d3df" }, "{number}", 0, -8, 16)
  if not is_clean { pen.line("#ffb3c9", 2.5, [(-12.0, -3.0), (12.0, -15.0)]) }
}

fn draw_guest(pen: Pen, side: F64, number: Int) {
  look = 2 * number + (if side < 0.0 { 0 } else { 1 })
  x = 28.0 * side
  pen.line("#3a3048", 2.5, [(x + 8.0 * side, -8.0), (x + 7.0 * side, 15.0)])
  pen.line("#3a3048", 4, [(x, 4.0), (x - 7.0 * side, 5.0), (x - 7.0 * side, 15.0)])
  shirt = ["#3d7ec2", "#f0b23e", "#8d5bb5", "#e8674a", "#2f9c8b"][look % 5]
  pen.box(shirt, x - 7.0, -14, 14, 20, radius: 6)
  pen.disc(["#3b2a26", "#c9873c", "#e9e4e0", "#6b3b27"][look % 4], x + side, -22, 7)
  pen.disc(["#f6cfae", "#c98f65", "#8d5a3c"][look % 3], x - side, -19.5, 5.8)
}

fn draw_fallen_chair(pen: Pen, side: F64) {
  pen.line("#553a52", 2.5, [(36.0 * side, -2.0), (23.0 * side, 2.0)])
  pen.line("#553a52", 2.5, [(30.0 * side, 0.0), (28.0 * side, -9.0), (22.0 * side, -7.0)])
}

// A swirl in the cream shows where a drain lies under it.
pub fn draw_swirl(pen: Pen) {
  spiral = List.filled_by(36, step => {
    (radius, angle) = (0.7 * F64(step), 0.4 * F64(step))
    (radius * angle.cos(), 0.6 * radius * angle.sin() - 6.0)
  })

  pen.line("#4a234480", 2.5, spiral)
}
