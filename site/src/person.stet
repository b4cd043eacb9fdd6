// What the person at the page may do right now, and doing it. Every control plays through here.
import ./drop
import ./notice
import ./play
import ./rival
import ./rules/boards { Move }
import ./rules/game { Tilt }
import ./sound
import ./wording { excuse }

pub live side_to_play = match play.game.turn() {
  some(side) if drop.phase == :waiting and not play.is_visiting and play.chosen.is_person(side) =>
    some(side)
  else => none
}

// Nothing happens by itself while another hour is shown, so none is shown while something does.
pub live can_look = drop.phase == :waiting and not rival.is_moving

tested claim @can_look or not play.is_visiting

// It's always a person who lets a scoop drop, so that they've seen its final preview.
pub live can_end_turn =
  @side_to_play is not none or (play.game.turn() == :sweeper and @can_look and not play.is_visiting)

pub fn aim(tilt: Tilt) {
  if @side_to_play == :cone and tilt != play.game.tilt { play.change(it => it.aim(tilt)) }
}

pub fn move_board(move: Move) {
  if @side_to_play != :sweeper { return }
  play.change(it => it.move_board(move)) catch refusal { return notice.refuse(excuse(refusal)) }

  sound.knock()
}

pub fn take_back() {
  if @side_to_play == :sweeper { play.change(it => it.put_boards_back()) }
}

pub fn end_turn() {
  if not @can_end_turn { return }
  if play.game.turn() == :sweeper { return drop.begin() }
  play.change(it => it.lock_tilt())
  rival.take_turn()
}

pub fn look_at(round: Int) {
  if @can_look { play.change(it => it.look_at(round)) }
}

pub fn back_to_now() { play.change(it => it.back_to_now()) }

// The page's cone doesn't tilt again, so its sweeper gets another try at the same scoop.
pub fn play_from_here() {
  if play.game_in_view.round >= play.game.round { return }
  play.change(it => it.play_from_here())
  if not play.chosen.is_person(:cone) { play.change(it => it.lock_tilt()) }
  drop.reset()
}
