// The canvas, and the loop that paints it.
import browser
import ./picture/layout { picture_height, picture_width }
import ./picture/pen { Pen }
import ./picture/scene { draw_scene }
import ./rules/game { Game }
import ./rules/plazas { Plaza }

pub view Stage() {
  <canvas id="square" role="img" aria-label="The square" on.mount={await paint(element)}></canvas>
}

fn paint(canvas: HTMLCanvasElement) {
  context = canvas.get_context("2d") else return
  pen = Pen { context }
  loop {
    _ = await Window.next_frame()
    fit(canvas, pen)
    draw_scene(pen, Game(Plaza.piazza.square()))
  }
}

// Gives the canvas one pixel for each of the screen's, and scales the picture to fill it.
fn fit(canvas: HTMLCanvasElement, pen: Pen) {
  width = (F64(canvas.client_width) * window.device_pixel_ratio).to_int_clamped(1, 2400)
  scale = F64(width) / picture_width
  height = (picture_height * scale).to_int_clamped(1, 2400)
  if canvas.width != width or canvas.height != height {
    canvas.width = width
    canvas.height = height
  }

  pen.context.set_transform(scale, 0, 0, scale, 0, 0)
}
