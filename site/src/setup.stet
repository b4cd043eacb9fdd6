// The choices that begin a game, and what the browser remembers between visits.
import json { Json }
import storage
import ./rules/afternoon { Diary }
import ./rules/game { Side }
import ./rules/plazas { Plaza }

pub type Rival = sleepy | sharp | friend

pub data Setup { plaza: Plaza = :piazza, side: Side = :sweeper, rival: Rival = :sleepy }
Setup is Json

pub fn Setup.is_person(self, side: Side) -> Bool { @rival == :friend or @side == side }

data Memory { latest: Setup = Setup {}, wins: List<Setup> = [], is_muted: Bool = false }
Memory is Json

live memory = storage.slot("great-cone", Memory {})

pub fn latest() -> Setup { @memory.value.latest }
pub fn has_won(setup: Setup) -> Bool { @memory.value.wins.has(setup) }
pub fn is_muted() -> Bool { @memory.value.is_muted }

pub fn toggle_sound() { @memory.change(it => it.is_muted = not it.is_muted) }
pub fn remember(setup: Setup) { @memory.change(it => it.latest = setup) }

pub fn record_win(setup: Setup) {
  @memory.change(it => {
    if not it.wins.has(setup) { it.wins.push(setup) }
  })
}

// A game has its own setup, since another tab may have changed the last choices.
pub data KeptGame { setup: Setup, diary: Diary, has_rival_tilted: Bool = false }
KeptGame is Json

const game_key = "great-cone-game"

// It has its own key, so that a game that can't be read costs no stars. It's saved at every move,
// which is too often to be told that the browser won't keep it.
live kept = storage.slot<KeptGame?>(game_key, none, shows_notice: false)

// After a failed save, the slot holds on to that game and takes no other. This is what storage had
// then, by which a game that's been kept since can be told.
var text_at_failure: Text? = none

fn stored_text() -> Text? { Storage.get(:local, game_key) }

pub fn kept_game() -> KeptGame? {
  is_overtaken = @kept.has_failed and stored_text() != @text_at_failure
  if is_overtaken { json.try_decode<KeptGame>(try stored_text()) } else { @kept.value }
}

pub fn keep(take game: KeptGame) {
  @kept.set(game)
  if @kept.has_failed { @text_at_failure = stored_text() }
}

// A page that's waiting for Back doesn't hear what's saved meanwhile.
pub fn read_again() {
  @memory.read_again()
  @kept.read_again()
}
