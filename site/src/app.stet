import icons { Icon }
import widgets/tabs
import ./dialogs
import ./drop
import ./figures { Ledger, Tables }
import ./help { Help }
import ./hints { Hints }
import ./hours { Hours }
import ./keys
import ./new_game { NewGame }
import ./outlook { Outlook }
import ./picture/layout { picture_height, picture_width }
import ./picture/pen { Nobody, Onlooker }
import ./play
import ./setup
import ./stage { Stage }
import ./stray_press
import ./turn { Turn }

with Onlooker = Nobody {}

view Page() {
  <main
    class="light"
    style.--picture-ratio="{picture_width} / {picture_height}"
    on.keydown={keys.press(event)}
  >
    <header>
      <h1>"The Great Cone Melts"</h1>
      <p>"Can half the cafe tables stay clean until sunset?"</p>
      <button class="small" on.click={dialogs.open(:new_game)}>
        <Icon name={icons.ice_cream_cone}/>"New game"
      </button>
      <button class="small" on.click={dialogs.open(:help)}>
        <Icon name={icons.book_open}/>"How to play"
      </button>
      <button class="small" on.click={setup.toggle_sound()}>
        if setup.is_muted() {
          <Icon name={icons.volume_x}/>"Unmute"
        } else {
          <Icon name={icons.volume_2}/>"Mute"
        }
      </button>
    </header>
    <div class="afternoon"><tabs.Panel id="hours"><Stage/></tabs.Panel><Hours/></div>
    <stray_press.SteadyColumn
      may_be_ending={drop.phase != :waiting or play.game.winner() is not none}
    >
      <Turn/><Outlook/><Tables/><Hints/><Ledger/>
    </stray_press.SteadyColumn>
    if dialogs.shown == :new_game { <NewGame on.close={dialogs.close()}/> }
    if dialogs.shown == :help { <Help on.close={dialogs.close()}/> }
  </main>
}
