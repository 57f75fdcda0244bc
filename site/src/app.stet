import ./actions { Actions, Report }
import ./dials { Dials }
import ./tabletop { Tabletop }
import ./turner { Turner }

view Page() {
  <main class="dark">
    <div class="stage">
      <Tabletop/>
      <Report/>
    </div>
    <aside>
      <h1>"The Inky Die"</h1>
      <Turner/>
      <Dials/>
      <Actions/>
    </aside>
  </main>
}
