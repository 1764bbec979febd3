import ./art/foods { Paints }
import ./game
import ./views/case { Case }
import ./views/closing { Closing }
import ./views/counter { Counter }
import ./views/opening { Opening }
import ./views/scale { Scale }
import ./views/sign { Sign }
import ./views/station { Station }
import ./views/trays { Trays }

view Page() {
  <main class="deli light">
    <Paints/>
    <Sign/>
    if game.phase == :closed {
      <Closing/>
    } else {
      <Counter/>
      <div class="bench">
        if game.phase == :opening {
          <Opening/>
        } else {
          <Case/>
          <Station/>
          <Trays/>
          <Scale/>
        }
      </div>
    }
  </main>
}
