// The rules, as a player needs them.
import widgets/shortcuts
import ./keys
import ./rules/boards { board_count, moves_per_round }
import ./rules/flow { board_height }
import ./rules/game { round_count }
import ./rules/spill { drain_thirst }
import ./stray_press

pub view Help(on.close) {
  <stray_press.Dialog class="help" aria-label="How to play" on.close={on.close()}>
    <h2 tabindex="-1" autofocus>"How to play"</h2>
    <p>
      "{round_count} scoops drop before sunset. The sweeper wins by keeping half the cafe tables "
      "clean until then. One unit of cream on its stone spoils a table for good."
    </p>
    <ol>
      <li><b>"The cone tilts "</b>"to choose where the scoop lands."</li>
      <li>
        <b>"The sweeper stands up to {moves_per_round} boards "</b>
        "in new places, and owns {board_count}. Click a gap to stand one, click a board to lift "
        "it, or drag it. Lifting is free."
      </li>
      <li>
        <b>"The scoop drops, "</b>
        "just as the preview shows. A stone marked 2→4 has 2 units now and will have 4. A red "
        "board is about to be topped."
      </li>
    </ol>
    <h3>"How cream moves"</h3>
    <p>
      "The square slopes down in steps, each one unit high. Over and over, in reading order, each "
      "stone passes a unit to its lowest neighbor, if that’s at least 2 lower, counting the cream. "
      "Ties go down, left, right, then up. The last unit sticks. A board holds back {board_height} "
      "units above its higher stone, and a planter holds back any amount. When all is still, each "
      "drain swallows up to {drain_thirst} from its own stone."
    </p>
    <h3>"Narrowest places"</h3>
    <p>
      "Fill the gold gaps, and cream has no way round to the gold stones. It can still pile up and "
      "go over, so each hint says how soon that could be, if the whole line stood now and the cone "
      "kept pouring in one place. A line that takes several rounds to build may give way sooner."
    </p>
    <h3>"The outlook"</h3>
    <p>
      "This says how the game would end if the cone kept to one tilt and no board moved, and under "
      "each clean table is the hour when it would be spoiled. The sharpest tilt wins soonest or, if "
      "none wins, leaves the fewest tables clean. Ties go to the leftmost. In the cone’s turn the "
      "outlook follows the present tilt, and a button aims at the sharpest. Once the tilt is locked, "
      "this scoop lands there, and the outlook follows the sharpest after that."
    </p>
    <h3>"Other hours"</h3>
    <p>
      "Choose a scoop under the picture to see the square just before it drops: an earlier hour as "
      "it was, or a later one as the outlook foresees it, up to the game’s end. By keyboard, Tab to "
      "the row and use the arrows. You can look whenever no scoop is dropping and your rival on the "
      "page isn’t moving. Looking changes nothing, and nothing can be played until you press "
      <b>"Back to now"</b>", Escape or the present hour."
    </p>
    <p>
      <b>"Play from here "</b>
      "returns to the start of an earlier round, even after the game is over, and forgets that "
      "round’s moves and all later rounds. The cone may then tilt again, but the page’s cone stays "
      "locked where it was. A game that has gone back earns no star, though stars already won stay."
    </p>
    <h3>"Coming back"</h3>
    <p>
      "This browser keeps your game, as it keeps your stars. Reload the page, open it later or "
      "go Back to it, and the game that you last played carries on at its present hour, with its "
      "earlier hours still there. A scoop that was still dropping waits for "<b>"Let it drop"</b>
      " again, and a finished game comes back finished. "<b>"Start"</b>", "<b>"Play again"</b>
      " and "<b>"Swap sides"</b>" each replace the kept game. If none could be kept or read, a new "
      "one begins with your last choices."
    </p>
    <details><summary>"Keys"</summary><shortcuts.Sheet commands={keys.commands}/></details>
    <footer><button class="primary" on.click={on.close()}>"Back to the square"</button></footer>
  </stray_press.Dialog>
}
