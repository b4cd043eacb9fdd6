// The canvas, and the loop that paints it.
import browser
import ./drop
import ./picture/layout { picture_height, picture_width }
import ./picture/pen { Pen, end_frame }
import ./picture/scene { draw_scene }
import ./picture/tints { tints_after }
import ./hand
import ./hints
import ./keys
import ./notice { Notice }
import ./wording { describe_stone, visit_title }
import ./picture/motion { Motion, Scene }
import ./play

live caption = play.afternoon.visit.map(visit => visit_title(visit, play.game))

live scene = Scene {
  game: play.game_in_view,
  square: if play.is_visiting { play.game_in_view.square } else { drop.drawn_square },
  tints: if play.is_visiting {
    tints_after(play.afternoon.hours()[..play.game_in_view.round])
  } else {
    drop.tints
  },
  caption: @caption,
  is_foreseen: play.game_in_view.round > play.game.round,
  drop: drop.phase,
  marked: hints.marked,
  chosen_stone: keys.chosen_stone,
  cursor: hand.cursor,
  carried: hand.carried,
  preview: if drop.phase == :waiting { play.preview } else { none },
}

pub view Stage() {
  <div class="stage">
    <canvas
      role="img"
      aria-label="{play.chosen.plaza.title}, under a giant ice cream cone{@caption.map(words => ". {words}") else ""}"
      on.pointerdown={hand.press(event)}
      on.pointermove={hand.slide(event)}
      on.pointerup={hand.release(event)}
      on.pointercancel={hand.cancel()}
      on.pointerleave={hand.leave()}
      on.mount={await paint(element)}
    ></canvas>
    <p class="sr-only" role="status">
      if keys.chosen_stone is some(spot) { {describe_stone(play.game, spot)} }
    </p>
    if play.game_in_view.winner() is some(winner) {
      <p class="banner {winner.name}">
        if winner == :sweeper { "The sweeper saves the day" } else { "The cone takes the square" }
      </p>
    } else if not play.is_visiting {
      <Notice/>
    }
  </div>
}

fn paint(canvas: HTMLCanvasElement) {
  context = canvas.get_context("2d") else return
  pen = Pen { context }
  var motion = Motion {}
  var last_frame = await Window.next_frame()
  loop {
    now = await Window.next_frame()
    is_still = Window.matches_media("(prefers-reduced-motion: reduce)")
    motion.advance(@scene, (now - last_frame) / 1000.0, is_still)
    last_frame = now
    fit(canvas, pen)
    draw_scene(pen, @scene, motion)
    end_frame()
  }
}

// Gives the canvas one pixel for each of the screen's, and scales the picture to fill it.
fn fit(canvas: HTMLCanvasElement, pen: Pen) {
  width = (F64(canvas.client_width) * window.device_pixel_ratio).to_int_clamped(1, 2400)
  scale = F64(width) / picture_width
  height = (picture_height * scale).to_int_clamped(1, 2400)
  if canvas.width != width or canvas.height != height {
    canvas.width = width
    canvas.height = height
  }

  pen.context.set_transform(scale, 0, 0, scale, 0, 0)
}
