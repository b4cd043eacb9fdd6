// The sky and the houses behind the square. `day` runs from 0 at noon to 1 at sunset.
import browser
import ./color { Color }
import ./layout { Point, between, picture_height, picture_width, square_top }
import ./pen { Pen, scatter }

const street = 292.0

data House { x: F64, width: F64, floors: Int, paint: Int }

// They're low in the middle, so that the cone stands against the sky.
const houses: List<House> = [
  House { x: -6, width: 98, floors: 4, paint: 0xe9a178 },
  House { x: 92, width: 84, floors: 3, paint: 0xf3d9a4 },
  House { x: 176, width: 104, floors: 2, paint: 0xa9c7bb },
  House { x: 280, width: 90, floors: 2, paint: 0xeab8b1 },
  House { x: 370, width: 110, floors: 1, paint: 0xc3c4dd },
  House { x: 480, width: 110, floors: 1, paint: 0xb5cfd8 },
  House { x: 590, width: 96, floors: 2, paint: 0xf3d9a4 },
  House { x: 686, width: 88, floors: 3, paint: 0xdf9a92 },
  House { x: 774, width: 104, floors: 1, paint: 0xa9c7bb },
  House { x: 878, width: 90, floors: 4, paint: 0xeec283 },
]

pub fn draw_town(pen: Pen, day: F64, seconds: F64) {
  dusk = day * day * day
  draw_sky(pen, dusk)
  draw_sun(pen, day, dusk)
  for cloud in 0..4 { draw_cloud(pen, cloud, dusk, seconds) }
  hills = Color(0x9cc3c4).mixed(Color(0x96628c), dusk).css()
  pen.oval(hills, 330, street, 280, 108)
  pen.oval(hills, 650, street, 260, 94)
  for house in houses {
    pen.at(Point { x: house.x, y: street }, () => draw_house(pen, house, dusk))
  }

  pen.box("#4d4660", 0, street, picture_width, picture_height - street)
  pen.box(Color(0xe4d8c8).shaded(0.25 * dusk).css(), 0, street, picture_width, square_top - street)
}

fn draw_sky(pen: Pen, dusk: F64) {
  sky = pen.context.create_linear_gradient(0, 0, 0, street)
  sky.add_color_stop(0, Color(0x62b6e8).mixed(Color(0x503a82), dusk).css())
  sky.add_color_stop(0.75, Color(0xd5f0f7).mixed(Color(0xffa066), dusk).css())
  pen.context.fill_style = sky
  pen.context.fill_rect(0, 0, picture_width, street)
}

fn draw_sun(pen: Pen, day: F64, dusk: F64) {
  (x, y) = (between(610, 826, day), between(46, 214, day * day))
  for radius in [66.0, 46.0] { pen.disc("#fff3c238", x, y, radius) }
  pen.disc(Color(0xfff3b0).mixed(Color(0xff6b45), dusk).css(), x, y, 29)
}

fn draw_cloud(pen: Pen, cloud: Int, dusk: F64, seconds: F64) {
  x = (F64(cloud) * 290.0 + 190.0 + seconds * (3.0 + F64(cloud))) % 1160.0 - 100.0
  y = 40.0 + 75.0 * scatter(cloud + 3)
  white = Color(0xffffff).mixed(Color(0xf5a9a9), dusk).css()
  pen.box(white, x - 48.0, y, 96, 20, radius: 10)
  pen.disc(white, x - 14.0, y, 19)
  pen.disc(white, x + 15.0, y + 3.0, 14)
}

fn draw_house(pen: Pen, house: House, dusk: F64) {
  (width, eaves) = (house.width, -22.0 - 34.0 * F64(house.floors))
  wall = Color(house.paint).shaded(0.42 * dusk)
  pen.box(wall.css(), 0, eaves, width, -eaves)
  pen.box(wall.shaded(0.15).css(), 0, eaves, width, 6)
  pen.box(wall.shaded(0.2).css(), 0, -8, width, 8)
  roof = [(-4.0, eaves), (10.0, eaves - 16.0), (width - 10.0, eaves - 16.0), (width + 4.0, eaves)]
  pen.polygon(Color(0xc2654a).shaded(0.45 * dusk).css(), roof)
  for pane in 0..3 * house.floors {
    x = width * (0.2 + 0.3 * F64(pane % 3))
    y = eaves + 16.0 + 34.0 * F64(pane / 3)
    is_lit = dusk > 0.25 + scatter(house.paint + pane)
    pen.box(wall.shaded(0.25).css(), x - 10.0, y + 1.0, 20, 18, radius: 1)
    pen.box(if is_lit { "#ffe08a" } else { "#5c6482" }, x - 5.5, y, 11, 20, radius: 2)
  }
}
