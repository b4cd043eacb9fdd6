// The figures beside the picture: the tables and the ledger of cream.
import ./play
import ./rules/game { dropped_before }
import ./rules/grid { Spot, spot_name }
import ./rules/square { clean_count, table_number }
import ./wording { hour }

pub view Tables() {
  square = play.game_in_view.square
  doomed = play.preview?.doomed_tables(square) else List<Spot>()

  <section class="tables">
    <h2>
      "{clean_count(square).with_noun("table", "tables")} clean "
      <small>"the sweeper needs {play.game_in_view.tables_needed()}"</small>
    </h2>
    <ol>
      for spot, stone in square key spot {
        if not stone.is_table() { continue }
        state: Literal = if stone.cream > 0 {
          "spoiled"
        } else if doomed.has(Spot(spot)) {
          "threatened"
        } else {
          "clean"
        }
        number = table_number(square, spot)
        fate = if play.is_visiting {
          none
        } else {
          play.outlook.spoiling_round(spot).map(it => hour(it))
        }
        warning = if fate is some(time) { ", would be spoiled at {time}" } else { "" }
        <li aria-label="Table {number} at {spot_name(spot)}, {state}{warning}">
          <b class={state}>"{number}"</b>
          <small>{fate else ""}</small>
        </li>
      }
    </ol>
  </section>
}

pub view Ledger() {
  game = play.game_in_view

  <dl class="ledger" aria-label="Units of cream">
    <div><dt>"dropped"</dt><dd>"{dropped_before(game.round)}"</dd></div>
    <div><dt>"on the square"</dt><dd>"{game.on_square()}"</dd></div>
    <div><dt>"down the drains"</dt><dd>"{game.drained}"</dd></div>
  </dl>
}
