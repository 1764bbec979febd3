import widgets/shortcuts
import ./advice { advice }
import ./art/foods { Paints }
import ./game
import ./keys
import ./views/case { Case }
import ./views/closing { Closing }
import ./views/counter { Counter }
import ./views/opening { Opening }
import ./views/pause { Pause }
import ./views/scale { Scale }
import ./views/sign { Sign }
import ./views/station { Station }
import ./views/trays { Trays }

view Page() {
  var listener = shortcuts.Listener()

  <main
    class="deli light"
    class.paused={game.phase == :paused}
    on.keydown={
      if game.phase != :serving { return }
      if @listener.press(event, keys.commands) is some(shortcut) { keys.run(shortcut) }
    }
  >
    <Paints/>
    <Sign/>
    if game.phase == :closed {
      <Closing/>
    } else {
      <Counter/>
      if game.phase != :opening { <p class="advice">{advice(game.shop, game.recipient)}</p> }
      <div class="bench">
        if game.phase == :opening {
          <Opening/>
        } else {
          <Case/>
          <Station/>
          <Trays/>
          <Scale/>
        }
      </div>
    }
    if game.phase == :paused { <Pause/> }
  </main>
}
