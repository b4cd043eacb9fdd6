// The list of the narrowest places, and which of them is marked on the square.
import ./person
import ./play
import ./rules/advice { Suggestion, suggestions }
import ./rules/build { moves_to_build }
import ./rules/grid { Spot }
import ./rules/line { Line }
import ./wording { line_name, line_weakness }

live listed = if play.position.winner() is none {
  suggestions(play.position)
} else {
  List<Suggestion>()
}

// A line is known by its tables, since its gaps may shift as boards are moved.
var picked = List<Spot>()
var is_marking = true

live current = @listed.first_where(it => it.line.tables == @picked) else @listed.first()

pub live marked = if @is_marking and person.side_to_play is not none {
  @current?.line
} else {
  none
}

pub view Hints() {
  if play.game.winner() is not none or play.is_visiting { return }
  <section>
    <header>
      <h2>"Narrowest places"</h2>
      <label><input type="checkbox" role="switch" checked={edit @is_marking}/>"Mark in gold"</label>
    </header>
    if @listed.is_empty() {
      <p>"There’s no time to finish any of the narrowest lines."</p>
    }
    <ul tabindex="-1">
      for i, suggestion in @listed key i { <Hint suggestion={suggestion}/> }
    </ul>
  </section>
}

view Hint(suggestion: Suggestion) {
  line = suggestion.line

  <li
    class="hint"
    class.marked={@marked == line}
    on.pointermove={@picked = copy line.tables}
    on.focusin={@picked = copy line.tables}
  >
    <button class="plain" on.click={@picked = copy line.tables}>
      <b>{line_name(play.game, line)}</b>
      <span class="sr-only">{line.gaps.map(gap => gap.name()).join(", ")}</span>
      <small>{line_weakness(play.game, suggestion)}</small>
    </button>
    if person.side_to_play == :sweeper {
      <Build line={line}/>
    } else if person.side_to_play == :cone and suggestion.siege is some(siege) {
      <button class="small" on.click={person.aim(siege.tilt)}>"Aim"</button>
    }
  </li>
}

// The button says so if there aren't the moves to finish the line in this round.
view Build(line: Line) {
  live moves = moves_to_build(play.game, line)
  live missing = line.missing(play.game.boards.standing).size

  <button
    class="small"
    disabled={@moves.is_empty()}
    on.click={for move in copy @moves { person.move_board(move) }}
  >
    if @missing == 0 {
      "Built"
    } else if 0 < @moves.size < @missing {
      "Build {@moves.size}"
    } else {
      "Build"
    }
  </button>
}
