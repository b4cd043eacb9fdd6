// A game together with its earlier hours, and the other hour that's being looked at, if any.
import json { Json }
import ./boards { Move, Refusal }
import ./game { Choices, Game, Tilt, is_run }
import ./outlook { outlook_of }
import ./square { Square }

pub type Afternoon {
  pub readonly game: Game,
  // The game just before each scoop that has dropped.
  pub readonly played: List<Game> = [],
  pub readonly visit: Game? = none,
  pub readonly has_gone_back: Bool = false,
}
  // Every round so far is kept, and each led to the next, and the last to the game as it stands.
  claim @played.size == @game.round and is_run(@played, @game)
  // Another hour that's shown is an earlier one as it was, or a later one of the present outlook.
  claim if @visit is some(hour) { hour.round != @game.round and @is_hour(hour) }

spec fn Afternoon.is_hour(self, hour: Game) -> Bool {
  if hour.round < @game.round {
    @played.get(hour.round) == hour
  } else {
    outlook_of(@game).hours.get(hour.round - @game.round) == hour
  }
}

pub fn Afternoon.new(take square: Square) -> Afternoon {
  require square.sum(stone => stone.cream) == 0

  Afternoon { game: Game(square) }
}

// The game just before each scoop, from noon until its end, real or foreseen.
pub fn Afternoon.hours(self) -> List<Game> { @played + outlook_of(@game).hours }

// Does nothing if the game ends before this round.
pub fn Afternoon.look_at(edit self, round: Int) {
  claim identical(self, Afternoon { ..old self, visit: @visit })
  claim if 0 <= round < outlook_of(old @game).end.round {
    (@visit else @game).round == round
  } else {
    identical(self, old self)
  }

  hour = @hours().get(round) else return
  @visit = if round == @game.round { none } else { some(hour) }
}

pub fn Afternoon.back_to_now(edit self) {
  claim identical(self, Afternoon { ..old self, visit: none })

  @visit = none
}

// Nothing is played while another hour is shown, and playing leaves the earlier hours alone.
spec fn Afternoon.follows_play(self, before: Afternoon) -> Bool {
  identical(self, Afternoon {
    ..before,
    game: if before.visit is none { @game } else { before.game },
  })
}

pub fn Afternoon.aim(edit self, tilt: Tilt) {
  claim @follows_play(old self)

  if @visit is none { @game.aim(tilt) }
}

pub fn Afternoon.lock_tilt(edit self) {
  claim @follows_play(old self)

  if @visit is none { @game.lock_tilt() }
}

pub fn Afternoon.move_board(edit self, move: Move) {
  claim @follows_play(old self)

  if @visit is not none { fail Refusal.wrong_turn }
  @game.move_board(move)
}

pub fn Afternoon.put_boards_back(edit self) {
  claim @follows_play(old self)

  if @visit is none { @game.put_boards_back() }
}

pub fn Afternoon.drop_scoop(edit self) {
  claim if old @visit is none and old @game.turn() == some(:sweeper) {
    @played == old @played + [old @game] and @has_gone_back == old @has_gone_back
  } else {
    identical(self, old self)
  }

  if @visit is not none or @game.turn() != :sweeper { return }
  @played.push(@game)
  @game.drop_scoop()
}

// Returns to the start of the round that's being looked at. Does nothing unless that's an earlier
// one.
pub fn Afternoon.play_from_here(edit self) {
  claim if old @visit is some(hour) and hour.round < old @game.round {
    @game.is_same_round(hour)
      and @game.tilt == hour.tilt
      and @game.boards.standing == hour.boards.at_start
      and @game.turn() == some(:cone)
      and @played == (old @played)[..hour.round]
      and @visit is none
      and @has_gone_back
  } else {
    identical(self, old self)
  }

  var hour = copy @visit else return
  if hour.round > @game.round { return }
  hour.restart_round()
  @played.truncate(hour.round)
  @game = hour
  @visit = none
  @has_gone_back = true
}

// What's kept of an afternoon. It has no cream, since the rules work that out again.
pub data Diary { played: List<Choices>, present: Choices, has_gone_back: Bool }
Diary is Json

pub fn Afternoon.diary(self) -> Diary {
  Diary {
    played: @played.map(hour => hour.choices()),
    present: @game.choices(),
    has_gone_back: @has_gone_back,
  }
}

// This is the diary of an afternoon that began on this square.
spec fn Diary.is_of(self, afternoon: Afternoon, square: Square) -> Bool {
  afternoon.diary() == self and (afternoon.played.first() else afternoon.game).square == square
}

pub proof fn diary_reads_back(diary: Diary) {
  claim json.try_decode<Diary>(json.encode(diary)) == diary
}

// Plays a diary through on the square where it began. This is none if it breaks the rules.
pub fn Diary.replay(self, square: Square) -> Afternoon? {
  require square.sum(stone => stone.cream) == 0

  // No afternoon's diary is refused, and each gives back that afternoon, at its present hour.
  claim every kept: Afternoon {
    if @is_of(kept, square) { result == Afternoon { ..kept, visit: none } }
  }

  var game = Game(square), played = List<Game>()
  for round, choices in @played {
    invariant game.round == round and played.size == round and is_run(played, game)
    invariant every kept: Afternoon {
      if @is_of(kept, square) {
        played == kept.played[..round] and game.is_same_round(kept.played.get(round) else kept.game)
      }
    }

    game.redo(choices) catch _ { return none }
    if game.turn() != :sweeper { return none }
    played.push(game)
    game.drop_scoop()
  }

  game.redo(@present) catch _ { return none }
  Afternoon { game, played, has_gone_back: @has_gone_back }
}
