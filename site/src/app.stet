import icons { Icon }
import widgets/toasts
import ./figures { Day, Ledger, Tables }
import ./hints { Hints }
import ./new_game { NewGame }
import ./stage { Stage }
import ./turn { Turn }

view Page() {
  var is_choosing = false

  <main class="light">
    <header>
      <h1>"The Great Cone Melts"</h1>
      <button class="small" on.click={@is_choosing = true}>
        <Icon name={icons.ice_cream_cone}/>"New game"
      </button>
    </header>
    <Stage/>
    <aside><Turn/><Hints/><Day/><Tables/><Ledger/></aside>
    if @is_choosing { <NewGame on.close={@is_choosing = false}/> }
    <toasts.ToastList/>
  </main>
}
