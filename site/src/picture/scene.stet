// Puts the picture together, from the back to the front.
import browser
import ../rules/boards { Move }
import ../rules/grid { Spot, spot_count }
import ../rules/square { Square, table_number }
import ./cone { draw_aim, draw_cone, draw_falling_scoop, draw_splash, flavor_of }
import ./cream { draw_cream }
import ./furniture { draw_planter, draw_swirl, draw_table }
import ./layout { Point, center_of, picture_height, picture_width }
import ./motion { Motion, Scene }
import ./paving { draw_paving, draw_stone_outline }
import ./pen { Pen }
import ./preview { draw_depths, draw_ghost }
import ./sweeper { Paint, draw_board, draw_cart, draw_sweeper, draw_wanted_board }
import ./town { draw_town }

pub fn draw_scene(pen: Pen, scene: Scene, motion: Motion) {
  game = scene.game
  draw_town(pen, motion.day, motion.seconds)
  draw_paving(pen, scene.square, scene.marked)
  draw_cone(pen, motion.lean, game.round, motion.regrown, motion.seconds)
  pen.at(Point { x: 360, y: 308 }, () => draw_cart(pen, game.boards.in_cart()))
  draw_cream(pen, scene.square, game.boards.standing, motion.depths, motion.tints)
  if scene.preview is some(outcome) {
    draw_ghost(pen, scene.square, outcome, flavor_of(game.round).color(), motion.seconds)
  }

  for spot in 0..spot_count { draw_furniture(pen, scene.square, spot) }
  pen.at(motion.sweeper, () => draw_sweeper(pen, motion.seconds))
  if scene.chosen_stone is some(spot) {
    pen.at(center_of(scene.square, spot), () => draw_stone_outline(pen))
  }

  draw_boards(pen, scene)
  draw_depths(pen, scene.square, scene.preview?.after else scene.square)
  draw_flight(pen, scene, motion)
  if scene.caption is some(words) { draw_caption(pen, words, scene.is_foreseen) }
}

// A frame goes round the whole picture, and is dashed for an hour that may never come.
fn draw_caption(pen: Pen, words: Str, is_foreseen: Bool) {
  (ink, width) = if is_foreseen { ("#5b3fb0", 380.0) } else { ("#7a4a21", 230.0) }
  pen.context.save()
  if is_foreseen { pen.context.set_line_dash([22.0, 24.0]) }
  pen.context.begin_path()
  pen.context.round_rect(4, 4, picture_width - 8.0, picture_height - 8.0, [20.0])
  pen.stroke(ink, 10)
  pen.context.restore()
  pen.box(ink, 0, 0, width, 60, radius: 16)
  pen.words("#ffffff", words, width / 2.0, 32, 30)
}

fn draw_flight(pen: Pen, scene: Scene, motion: Motion) {
  (landing, round) = (center_of(scene.square, scene.game.tilt), scene.game.round)
  match scene.drop {
    :waiting if scene.preview is not none => draw_aim(pen, motion.lean, landing, motion.seconds)
    :falling => draw_falling_scoop(pen, motion.lean, landing, round, motion.fallen)
    :spreading => draw_splash(pen, landing, round, motion.splashed)
    else => {}
  }
}

fn draw_boards(pen: Pen, scene: Scene) {
  boards = scene.game.boards
  if scene.marked is some(line) {
    for gap in line.missing(boards.standing) { draw_wanted_board(pen, scene.square, gap) }
  }

  for gap in boards.standing {
    is_topped = scene.preview is some(outcome) and outcome.crosses(gap)
    paint: Paint = if scene.carried == gap {
      :lifted
    } else if is_topped {
      :topped
    } else {
      :standing
    }

    draw_board(pen, scene.square, gap, paint)
  }

  if scene.cursor is some(gap) and not boards.standing.has(gap) {
    is_allowed = boards.allows(Move { from: scene.carried, to: gap })
    draw_board(pen, scene.square, gap, if is_allowed { :offered } else { :refused })
  }
}

fn draw_furniture(pen: Pen, square: Square, spot: Spot) {
  stone = square[spot]
  center = center_of(square, spot)
  match stone.kind {
    :planter => pen.at(center, () => draw_planter(pen, spot))
    :cafe_table =>
      pen.at(center, () => draw_table(pen, table_number(square, spot), stone.cream == 0))
    :drain if stone.cream > 0 => pen.at(center, () => draw_swirl(pen))
    :paving | :drain => {}
  }
}
