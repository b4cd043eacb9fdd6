// Puts a game in play, whether it's the kept one or a new one, and keeps it as it changes.
import browser
import ./dialogs
import ./drop
import ./hand
import ./kept_game { KeptGame }
import ./keys
import ./notice
import ./play
import ./rival
import ./rules/afternoon { Afternoon }
import ./setup { Setup }
import ./wording { hour }

// Tasks start in the order that they're written, before anything is drawn. This one has to come
// first, so that the stand-in game in play.stet is never kept or seen.
task open_with_the_page { carry_on() }

live to_keep = KeptGame {
  setup: play.chosen,
  diary: play.afternoon.diary(),
  has_rival_tilted: rival.has_tilted,
}

task keep_game {
  restart on @to_keep

  kept_game.keep(@to_keep)
}

// A browser may keep a page alive when it's left, and bring it back as it was for Back or Forward.
task reopen_when_brought_back {
  window.on_pageshow(event => {
    if event.persisted { reopen() }
  })
}

// Does what a reload would, so it also ends what the person was in the middle of as they left.
// Start only replaces the game, since the person hasn't been away: its dialog closes itself, their
// hand is on its button, and the keyboard's stone is still where they put it.
fn reopen() {
  dialogs.close()
  hand.cancel()
  keys.forget_stone()

  // A page that's waiting for Back doesn't hear what's saved meanwhile.
  setup.read_again()
  kept_game.read_again()
  carry_on()
}

// Opens the kept game or, if there's none that can be played, a new one with the last choices.
fn carry_on() {
  if kept_game.latest() is some(kept)
      and kept.diary.replay(kept.setup.plaza.square()) is some(resumed) {
    switch_to(kept.setup, resumed, has_rival_tilted: kept.has_rival_tilted)
  } else {
    switch_to(setup.latest(), Afternoon(setup.latest().plaza.square()))
  }

  if play.game.round > 0 and play.game.winner() is none {
    notice.welcome("Welcome back. It’s {hour(play.game.round)}.")
  }
}

pub fn start(chosen: Setup) {
  switch_to(chosen, Afternoon(chosen.plaza.square()))
  setup.remember(chosen)

  // This tab's game may be just as it was, while another tab's is the one that's kept.
  keep_game.restart()
}

// Every game comes into play here, which ends all that was under way in the one before it.
fn switch_to(chosen: Setup, take next: Afternoon, has_rival_tilted: Bool = false) {
  notice.clear()
  play.load(chosen, next)
  drop.reset()
  rival.resume(has_rival_tilted)
}
