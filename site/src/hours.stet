// The row of scoops, in which another hour is chosen.
import widgets/tabs
import ./person
import ./picture/cone { flavor_of }
import ./play
import ./rules/game { round_count, scoop_size }
import ./wording { hour }

const rounds: List<Int> = List.filled_by(round_count, round => round)

pub view Hours() {
  round = play.game.round

  // The end of a game is none of the row's hours, even if it came before sunset.
  selected = if play.game_in_view.winner() is none { play.game_in_view.round } else { round_count }

  // The arrow keys choose an hour while the focus is here, so Escape hands them back to the game.
  <section class="day" on.keydown.escape={Window.focus("turn")}>
    <h2>
      if round == round_count {
        "Sunset"
      } else {
        "It’s {hour(round)} "
        <small>"{(round_count - round).with_noun("scoop", "scoops")} until sunset"</small>
      }
    </h2>
    <tabs.Tabs
      id="hours"
      aria-label="Hours"
      items={rounds}
      selected={selected}
      disabled={rounds.filter(scoop => not person.can_look or scoop >= play.outlook.end.round)}
      on.select={person.look_at(value)}
    >
      view label(scoop) {
        <b class.past={scoop < round} style.background-color={flavor_of(scoop).css}>
          "{scoop_size(scoop)}"
        </b>
        <small class.now={scoop == round and play.game.winner() is none}>{hour(scoop)}</small>
      }
    </tabs.Tabs>
  </section>
}
