// The game that the browser keeps between visits.
import json { Json }
import storage
import ./rules/afternoon { Diary }
import ./setup { Setup }

// A game has its own setup, since another tab may have changed the last choices.
pub data KeptGame { setup: Setup, diary: Diary, has_rival_tilted: Bool = false }
KeptGame is Json

const game_key = "great-cone-game"

// It has its own key, so that a game that can't be read costs no stars. It's saved at every move,
// which is too often to be told that the browser won't keep it.
live kept = storage.slot<KeptGame?>(game_key, none, shows_notice: false)

// After a failed save, the slot holds on to that game and takes no other. This is what storage had
// then, by which a game that's been kept since can be told.
var text_at_failure: Text? = none

fn stored_text() -> Text? { Storage.get(:local, game_key) }

pub fn latest() -> KeptGame? {
  is_overtaken = @kept.has_failed and stored_text() != @text_at_failure
  if is_overtaken { json.try_decode<KeptGame>(try stored_text()) } else { @kept.value }
}

pub fn keep(take game: KeptGame) {
  @kept.set(game)
  if @kept.has_failed { @text_at_failure = stored_text() }
}

pub fn read_again() { @kept.read_again() }
