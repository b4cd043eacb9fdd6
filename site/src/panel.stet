// The controls and figures beside the picture.
import ./play
import ./rules/game { dropped_before }

pub view Turn() {
  <section class="turn">
    <button class="primary" aria-disabled={play.side_to_play is none} on.click={play.end_turn()}>
      if play.game.turn() == :cone { "Lock the tilt" } else { "Let it drop" }
    </button>
  </section>
}

pub view Ledger() {
  <dl class="ledger" aria-label="Units of cream">
    <div><dt>"dropped"</dt><dd>"{dropped_before(play.game.round)}"</dd></div>
    <div><dt>"on the square"</dt><dd>"{play.game.on_square()}"</dd></div>
    <div><dt>"down the drains"</dt><dd>"{play.game.drained}"</dd></div>
  </dl>
}
