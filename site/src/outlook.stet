// The card that says how the game would end, and names the sharpest tilt.
import ./person
import ./play
import ./rules/grid { column_name }
import ./rules/outlook { sharpest_pour }
import ./wording { pour_ending, prospect }

pub view Outlook() {
  if play.game.winner() is not none or play.is_visiting { return }
  <section class="outlook">
    <h2>"Outlook " <small>"supposing no board moves"</small></h2>
    <p class="prospect" class.lost={play.outlook.winning_round() is not none} role="status">
      {prospect(play.game, play.outlook)}
    </p>
    <p class="sharpest">
      if play.game.turn() == :cone {
        <Sharpest/>
      } else if play.outlook.hours.size > 1 {
        <span>"{column_name(play.outlook.tilt)} is the sharpest tilt after this scoop."</span>
      } else {
        <span>"This scoop ends the game."</span>
      }
    </p>
  </section>
}

view Sharpest() {
  live sharpest = sharpest_pour(play.position)

  <span>"The sharpest tilt is {column_name(@sharpest.tilt)}, which {pour_ending(@sharpest)}."</span>
  if person.side_to_play == :cone {
    <button class="small" on.click={person.aim(@sharpest.tilt)}>
      "Aim at {column_name(@sharpest.tilt)}"
    </button>
  }
}
