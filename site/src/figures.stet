// The figures beside the picture: the hour, the tables and the ledger of cream.
import ./play
import ./picture/cone { flavor_of }
import ./rules/game { dropped_before, round_count, scoop_size }
import ./rules/grid { spot_name }
import ./rules/square { clean_count, table_number }
import ./wording { hour }

pub view Day() {
  round = play.game.round

  <section class="day">
    <h2>
      if round == round_count {
        "Sunset"
      } else {
        "It’s {hour(round)} "
        <small>"{(round_count - round).with_noun("scoop", "scoops")} until sunset"</small>
      }
    </h2>
    <ol aria-label="Units in each scoop">
      for scoop in 0..round_count {
        <li
          class.past={scoop < round}
          aria-current={scoop == round}
          style.background-color={flavor_of(scoop).css}
        >
          "{scoop_size(scoop)}"
        </li>
      }
    </ol>
  </section>
}

pub view Tables() {
  square = play.game.square

  <section class="tables">
    <h2>
      "{clean_count(square).with_noun("table", "tables")} clean "
      <small>"the sweeper needs {play.game.tables_needed()}"</small>
    </h2>
    <ol>
      for spot, stone in square key spot {
        if not stone.is_table() { continue }
        is_doomed = play.preview is some(outcome) and outcome.after[spot].cream > 0
        state: Literal = if stone.cream > 0 {
          "spoiled"
        } else if is_doomed {
          "threatened"
        } else {
          "clean"
        }
        number = table_number(square, spot)
        fate = play.outlook.spoiling_round(spot).map(round => hour(round))
        warning = if fate is some(time) { ", would be spoiled at {time}" } else { "" }
        <li aria-label="Table {number} at {spot_name(spot)}, {state}{warning}">
          <b class={state}>"{number}"</b>
          <small>{fate else ""}</small>
        </li>
      }
    </ol>
  </section>
}

pub view Ledger() {
  <dl class="ledger" aria-label="Units of cream">
    <div><dt>"dropped"</dt><dd>"{dropped_before(play.game.round)}"</dd></div>
    <div><dt>"on the square"</dt><dd>"{play.game.on_square()}"</dd></div>
    <div><dt>"down the drains"</dt><dd>"{play.game.drained}"</dd></div>
  </dl>
}
