import icons { Icon }
import widgets/tabs
import ./figures { Ledger, Tables }
import ./help { Help }
import ./hints { Hints }
import ./hours { Hours }
import ./keys
import ./new_game { NewGame }
import ./outlook { Outlook }
import ./picture/pen { Nobody, Onlooker }
import ./play
import ./setup
import ./stage { Stage }
import ./turn { Turn }

with Onlooker = Nobody {}

view Page() {
  var is_choosing = false
  var is_reading_help = false

  // The controls keep the height that they had at a press. If they shrank, as at a game's end, a
  // scrolled page would slide back and bring another button under the pointer.
  var held_height = 0.0

  task close_dialogs {
    restart on play.times_reopened

    @is_choosing = false
    @is_reading_help = false
  }

  <main class="light" on.keydown={keys.press(event)}>
    <header>
      <h1>"The Great Cone Melts"</h1>
      <p>"Can half the cafe tables stay clean until sunset?"</p>
      <button class="small" on.click={@is_choosing = true}>
        <Icon name={icons.ice_cream_cone}/>"New game"
      </button>
      <button class="small" on.click={@is_reading_help = true}>
        <Icon name={icons.book_open}/>"How to play"
      </button>
      <button class="small" on.click={setup.toggle_sound()}>
        if setup.is_muted() {
          <Icon name={icons.volume_x}/>"Unmute"
        } else {
          <Icon name={icons.volume_2}/>"Mute"
        }
      </button>
    </header>
    <div class="afternoon"><tabs.Panel id="hours"><Stage/></tabs.Panel><Hours/></div>
    <aside
      class.unanchored={play.drop != :waiting or play.game.winner() is not none}
      style.min-height="{@held_height}px"
      on.pointerdown={@held_height = event.height}
    >
      <Turn/><Outlook/><Tables/><Hints/><Ledger/>
    </aside>
    if @is_choosing { <NewGame on.close={@is_choosing = false}/> }
    if @is_reading_help { <Help on.close={@is_reading_help = false}/> }
  </main>
}
