import ./art/foods { Paints }
import ./views/case { Case }
import ./views/station { Station }

view Page() {
  <main class="deli light">
    <Paints/>
    <div class="bench">
      <Case/>
      <Station/>
    </div>
  </main>
}
