// The break, which is also the help.
import widgets/dialog
import widgets/shortcuts
import ../game
import ../keys
import ./opening { Instructions }

pub view Pause() {
  <dialog.Dialog class="pause" aria-label="Paused" on.close={game.open()}>
    <h2>"Back in five minutes"</h2>
    <Instructions/>
    <p>
      "Click a ticket to serve it out of turn. "
      "A taste gives the scale's top slice to the lit customer, once each, for 10 more seconds of "
      "patience. The keys 1 to 9 cut that many slices."
    </p>
    <shortcuts.Sheet commands={keys.listed}/>
    <footer>
      <button on.click={game.prepare(game.day)}>"Give up the day"</button>
      <button class="primary" autofocus on.click={game.open()}>"Back to work"</button>
    </footer>
  </dialog.Dialog>
}
