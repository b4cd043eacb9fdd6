import random
import ./grid { Gap }
import ./helpers { gap }
import ./plazas { Plaza }

// Tries a few moves, most of them in the scoop's way. Some are refused.
fn sweep(edit afternoon: Afternoon, edit rng: random.Rng) {
  flows = afternoon.game.preview().waves.flatten()
  for _ in 0..rng.below(4) {
    from = afternoon.game.boards.standing.get(rng.below(8))
    to = flows.get(rng.below(flows.size + 5))?.gap()
    afternoon.move_board(Move { from, to }) catch _ { continue }
  }
}

// Plays a round at a random tilt, and returns the game as it was when the scoop dropped.
fn play_round(edit afternoon: Afternoon, edit rng: random.Rng) -> Game {
  afternoon.aim(1 + rng.below(9))
  afternoon.lock_tilt()
  sweep(edit afternoon, edit rng)
  before_the_drop = copy afternoon.game
  afternoon.drop_scoop()
  before_the_drop
}

test "an earlier hour is as it was when its scoop dropped, even once the game is over" (seed: u32) {
  set_time_limit(120s)
  var rng = random.new(seed), afternoon = Afternoon(Plaza.all[seed % 3].square())
  var seen = List<Game>()
  while afternoon.game.winner() is none { seen.push(play_round(edit afternoon, edit rng)) }
  ended = copy afternoon
  for round in -1..=8 {
    afternoon.look_at(round)
    expect afternoon.visit == seen.get(round)
    afternoon.back_to_now()
    expect afternoon == ended
  }
}

test "a later hour is what play then gives" (seed: u32, is_locked: Bool) {
  set_time_limit(120s)
  var rng = random.new(seed), afternoon = Afternoon(Plaza.all[seed % 3].square())
  for _ in 0..seed % 7 { _ = play_round(edit afternoon, edit rng) }
  afternoon.aim(1 + rng.below(9))
  if is_locked {
    afternoon.lock_tilt()
    sweep(edit afternoon, edit rng)
  }

  var game = copy afternoon.game
  tilt = outlook_of(game).tilt
  for round in game.round + 1..8 {
    game.lock_tilt()
    game.drop_scoop()
    game.aim(tilt)
    game.lock_tilt()
    afternoon.look_at(round)
    expect afternoon.visit == if game.winner() is none { some(game) } else { none }
    afternoon.back_to_now()
  }
}

test "nothing can be played until the present hour is chosen again" {
  var afternoon = Afternoon(Plaza.piazza.square())
  afternoon.look_at(3)
  afternoon.aim(1)
  afternoon.lock_tilt()
  afternoon.look_at(0)
  expect afternoon == Afternoon(Plaza.piazza.square())

  afternoon.lock_tilt()
  afternoon.move_board(Move { to: gap("B2", "B3") })
  before = copy afternoon
  afternoon.look_at(3)
  expect afternoon.move_board(Move { to: gap("J2", "J3") }) fails Refusal.wrong_turn
  afternoon.put_boards_back()
  afternoon.drop_scoop()
  afternoon.look_at(0)
  expect afternoon == before
}

test "playing from an earlier hour is the game as that round began, at its scoop's tilt" (
  seed: u32,
) {
  set_time_limit(120s)
  var rng = random.new(seed), afternoon = Afternoon(Plaza.all[seed % 3].square())
  var beginnings = List<Afternoon>()
  while afternoon.game.winner() is none {
    var beginning = copy afternoon
    beginning.aim(play_round(edit afternoon, edit rng).tilt)
    beginnings.push(beginning)
  }

  round = rng.below(beginnings.size)
  afternoon.look_at(round)
  afternoon.play_from_here()
  expect afternoon == Afternoon { ..beginnings[round], has_gone_back: true }
}

test "nobody can play from an hour that's only foreseen" {
  var afternoon = Afternoon(Plaza.piazza.square())
  afternoon.look_at(3)
  afternoon.play_from_here()
  afternoon.back_to_now()
  expect afternoon == Afternoon(Plaza.piazza.square())
}

fn expect_to_replay(afternoon: Afternoon, plaza: Plaza) {
  expect afternoon.diary().replay(plaza.square()) == Afternoon { ..afternoon, visit: none }
}

test "a diary gives back the same afternoon at every step, at its present hour" (seed: u32) {
  set_time_limit(120s)
  plaza = Plaza.all[seed % 3]
  var rng = random.new(seed), afternoon = Afternoon(plaza.square())
  while afternoon.game.winner() is none {
    afternoon.aim(1 + rng.below(9))
    expect_to_replay(afternoon, plaza)
    afternoon.lock_tilt()
    sweep(edit afternoon, edit rng)
    expect_to_replay(afternoon, plaza)
    afternoon.drop_scoop()
  }

  afternoon.look_at(rng.below(afternoon.game.round))
  expect_to_replay(afternoon, plaza)
  afternoon.play_from_here()
  expect_to_replay(afternoon, plaza)
}

// Whether these rounds can be replayed. The last of them is the present one.
fn can_replay(rounds: [Choices], plaza: Plaza = :piazza) -> Bool {
  last = rounds.size - 1
  diary = Diary { played: rounds[..last], present: rounds[last], has_gone_back: false }
  diary.replay(plaza.square()) is not none
}

fn locked(boards: [Gap], tilt: Tilt = 5) -> Choices { Choices { tilt, is_locked: true, boards } }

test "a diary whose boards break the rules is refused" {
  row = "B C D E F G".words().list().map(column => gap("{column}1", "{column}2"))
  expect can_replay([locked(row[..2]), locked(row[..4]), locked(row[..5])])
  expect not can_replay([locked(row[..2]), locked(row[..4]), locked(row)])
  expect not can_replay([locked(row[..3])])
  expect not can_replay([locked(row[..3]), locked(row[..3])])
  expect not can_replay([locked([row[0], row[0]])])
  expect not can_replay([locked([gap("A1", "B1")])])
  expect not can_replay([Choices { ..locked(row[..1]), is_locked: false }])
}

test "a diary is refused if a scoop drops unlocked, after the cone has won or after sunset" {
  expect not can_replay([Choices { ..locked([]), is_locked: false }, locked([])])
  expect can_replay(List.filled(7, locked([], tilt: 7)), plaza: :steps)
  expect not can_replay(List.filled(8, locked([], tilt: 7)), plaza: :steps)
  expect can_replay(List.filled(9, locked([], tilt: 1)))
  expect not can_replay(List.filled(10, locked([], tilt: 1)))
}
