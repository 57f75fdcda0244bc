import ./actions { Actions, Report }
import ./tabletop { Tabletop }

view Page() {
  <main class="dark">
    <div class="stage">
      <Tabletop/>
      <Report/>
    </div>
    <aside>
      <h1>"The Inky Die"</h1>
      <Actions/>
    </aside>
  </main>
}
