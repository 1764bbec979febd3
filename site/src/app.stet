import ./art/foods { Paints }
import ./views/case { Case }
import ./views/counter { Counter }
import ./views/scale { Scale }
import ./views/sign { Sign }
import ./views/station { Station }
import ./views/trays { Trays }

view Page() {
  <main class="deli light">
    <Paints/>
    <Sign/>
    <Counter/>
    <div class="bench">
      <Case/>
      <Station/>
      <Trays/>
      <Scale/>
    </div>
  </main>
}
