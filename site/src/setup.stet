// The choices that begin a game, and what the browser remembers besides the game: the last choices,
// the stars and the mute setting.
import json { Json }
import storage
import ./rules/game { Side }
import ./rules/plazas { Plaza }

pub type Rival = sleepy | sharp | friend

pub data Setup { plaza: Plaza = :piazza, side: Side = :sweeper, rival: Rival = :sleepy }
Setup is Json

pub fn Setup.is_person(self, side: Side) -> Bool { @rival == :friend or @side == side }

data Memory { latest: Setup = Setup {}, wins: List<Setup> = [], is_muted: Bool = false }
Memory is Json

live memory = storage.slot("great-cone", Memory {})

pub fn latest() -> Setup { @memory.value.latest }
pub fn has_won(setup: Setup) -> Bool { @memory.value.wins.has(setup) }
pub fn is_muted() -> Bool { @memory.value.is_muted }

pub fn toggle_sound() { @memory.change(it => it.is_muted = not it.is_muted) }
pub fn remember(setup: Setup) { @memory.change(it => it.latest = setup) }

pub fn record_win(setup: Setup) {
  @memory.change(it => {
    if not it.wins.has(setup) { it.wins.push(setup) }
  })
}

pub fn read_again() { @memory.read_again() }
