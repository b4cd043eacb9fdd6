// The dialog in which a game is chosen. Nothing changes until Start is pressed.
import ./play
import ./rules/game { Side }
import ./rules/plazas { Plaza }
import ./session
import ./setup { Rival, Setup, has_won }
import ./stray_press

table side_words(side: Side) -> (Str, Str) {
  :sweeper => ("The sweeper", "Save half the tables")
  :cone    => ("The cone", "Spoil more than half")
}

table rival_words(rival: Rival) -> (Str, Str) {
  :sleepy => ("Sleepy", "A gentle start")
  :sharp  => ("Sharp", "Looks ahead")
  :friend => ("A friend", "Share this screen")
}

pub view NewGame(on.close) {
  var chosen = play.chosen

  <stray_press.Dialog aria-label="New game" on.close={on.close()}>
    <h2>"A new afternoon"</h2>
    <div class="choices" role="group" aria-label="Square">
      for plaza in Plaza.all {
        <button
          aria-label={plaza.title}
          aria-pressed={@chosen.plaza == plaza}
          on.click={@chosen.plaza = plaza}
        >
          <Plan plaza={plaza}/>
          <b>{plaza.title}</b>
          if has_won(Setup { ..@chosen, plaza }) { <span class="won">"★ Won"</span> }
        </button>
      }
    </div>
    <h3>"Your rival"</h3>
    <div class="choices" role="group" aria-label="Your rival">
      for rival in Rival.all {
        <Choice
          words={rival_words(rival)}
          aria-pressed={@chosen.rival == rival}
          on.click={@chosen.rival = rival}
        />
      }
    </div>
    <h3>"You play"</h3>
    <div class="choices" role="group" aria-label="You play">
      for side in [Side.sweeper, Side.cone] {
        <Choice
          words={side_words(side)}
          aria-pressed={@chosen.is_person(side)}
          disabled={@chosen.rival == :friend}
          on.click={@chosen.side = side}
        />
      }
    </div>
    <footer>
      <button on.click={on.close()}>"Cancel"</button>
      <button
        class="primary"
        on.click={
          session.start(@chosen)
          on.close()
        }
      >
        "Start"
      </button>
    </footer>
  </stray_press.Dialog>
}

view Choice(words: (Str, Str), ...button) {
  <button aria-label={words.0} ...><b>{words.0}</b><small>{words.1}</small></button>
}

view Plan(plaza: Plaza) {
  <span class="plan">
    for spot, stone in plaza.square() key spot { <i class="stone-{stone.kind.name}"></i> }
  </span>
}
