// The card that says whose turn it is and what the scoop will do, or else how the game ended.
import ./drop
import ./person
import ./picture/cone { flavor_of }
import ./play
import ./rules/game { Side, leftmost_tilt, rightmost_tilt, scoop_size }
import ./rules/grid { column_name, spot_name }
import ./session
import ./setup { Setup }
import ./stray_press
import ./wording { epilogue, forecast, visit_title }

pub view Turn() {
  <section id="turn" class="turn" tabindex="-1">
    if play.is_visiting {
      <Visit/>
    } else if play.game.winner() is some(winner) {
      <Ending winner={winner}/>
    } else {
      <Round/>
    }
  </section>
}

fn prompt() -> (Str, Str) {
  if drop.phase != :waiting {
    return ("Look out below!", "The cream settles, and the drains swallow.")
  }

  match (person.side_to_play, play.game.turn()) {
    (some(:cone), _) => ("Cone, pick your spot", "Drag across the picture to tilt.")
    (some(:sweeper), _) => ("Sweeper, to your boards", "Click between stones to stand or lift one.")
    (_, some(:cone)) => ("The cone is tilting…", "You’ll see the spill before it happens.")
    _ if person.can_end_turn => ("The sweeper is ready", "This is just how your scoop will settle.")
    else => ("The sweeper is running…", "Watch where the boards go.")
  }
}

view Round() {
  (title, hint) = prompt()

  <hgroup><h2 aria-live="polite">{title}</h2><p>{hint}</p></hgroup>
  <Forecast/>
  if person.side_to_play == :cone { <TiltSlider/> } else { <Cart/> }
  <button
    class="primary go"
    aria-disabled={not person.can_end_turn}
    on.click={if not stray_press.is_repeat_click(event) { person.end_turn() }}
  >
    if person.side_to_play == :cone { "Lock the tilt" } else { "Let it drop" }
  </button>
}

view Visit() {
  visit = play.game_in_view
  is_past = visit.round < play.game.round

  <hgroup>
    <h2 aria-live="polite">{visit_title(visit, play.game)}</h2>
    <p>
      if is_past {
        "As it was, just before the scoop dropped."
      } else {
        "If the cone keeps to {column_name(visit.tilt)}, and no board moves."
      }
    </p>
  </hgroup>
  <Forecast/>
  <p id="cost" class="controls cost">
    if is_past {
      "Playing from here forgets this round’s moves and all later rounds. A game that has gone back earns no star."
    }
  </p>
  <div class="ways">
    <button class="primary go" on.click={person.back_to_now()}>"Back to now"</button>
    if is_past {
      <button class="go" aria-describedby="cost" on.click={person.play_from_here()}>
        "Play from here"
      </button>
    }
  </div>
}

view TiltSlider() {
  <stray_press.Slider
    class="controls"
    aria-label="Tilt"
    aria-valuetext={spot_name(play.game.tilt)}
    min={leftmost_tilt}
    max={rightmost_tilt}
    tilt={play.game.tilt}
    on.tilt={person.aim(value)}
  />
}

view Cart() {
  boards = play.game.boards
  moves = boards.moves_left().with_noun("move", "moves")
  has_moved = person.side_to_play == :sweeper and boards.standing != boards.at_start

  <p class="controls cart">
    <span>"{moves} left · {boards.in_cart().with_noun("board", "boards")} in the cart"</span>
    if play.chosen.is_person(:sweeper) {
      <button class="small" disabled={not has_moved} on.click={person.take_back()}>
        "Take back"
      </button>
    }
  </p>
}

view Forecast() {
  outcome = play.preview else return
  game = play.game_in_view
  spoils = not outcome.doomed_tables(game.square).is_empty()

  <p class="forecast" class.spoils={spoils} role="status">
    <b>
      "{scoop_size(game.round)} units of {flavor_of(game.round).name} on {spot_name(game.tilt)}"
    </b>
    <span>{forecast(game, outcome)}</span>
  </p>
}

// This has to end above where Let it drop was. See accident 4 in stray_press.stet.
view Ending(winner: Side) {
  chosen = play.chosen
  other_side: Side = if chosen.side == :cone { :sweeper } else { :cone }

  <h2>
    if chosen.rival == :friend {
      "Well played, both"
    } else if chosen.side == winner {
      "You win!"
      if play.afternoon.has_gone_back { <small>" No star, since you went back."</small> }
    } else {
      "Not this time"
    }
  </h2>
  <p class="forecast epilogue" role="status">{epilogue(play.game)}</p>
  <stray_press.VanishingRow class="ways">
    <button class="primary go" on.click={session.start(chosen)}>"Play again"</button>
    if chosen.rival != :friend {
      <button class="go" on.click={session.start(Setup { ..chosen, side: other_side })}>
        "Swap sides"
      </button>
    }
  </stray_press.VanishingRow>
}
