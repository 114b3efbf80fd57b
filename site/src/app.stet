// A game about holding a microphone boom over a love scene.
import ./game
import ./views/meters { Meters }
import ./views/script { Script }
import ./views/verdict { VerdictCard }
import ./views/stage { Stage }
import ./views/toolbar { Toolbar }

view Page() {
  <div class="page dark">
    <header>
      <h1>"Just Out of Shot"</h1>
    </header>
    <main>
      <section class="floor">
        <Toolbar/>
        <Stage/>
        <Meters/>
      </section>
      <aside>
        if game.report is some(report) { <VerdictCard report={report}/> }
        <Script/>
      </aside>
    </main>
  </div>
}
