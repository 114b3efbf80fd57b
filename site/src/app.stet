// A game about holding a microphone boom over a love scene.
import ./game
import ./views/meters { Meters }
import ./views/script { Script }
import ./views/verdict { VerdictCard }
import ./views/stage { Stage }
import ./views/timeline { Dips, Timeline }
import ./views/toolbar { Toolbar }

view Page() {
  <div class="page dark">
    <header>
      <h1>"Just Out of Shot"</h1>
    </header>
    <main>
      <section class="floor">
        <Toolbar/>
        <Stage/>
        <Meters/>
        <Timeline/>
      </section>
      <aside>
        if game.report is some(report) { <VerdictCard report={report}/> }
        if game.report is not none { <Dips/> }
        <Script/>
      </aside>
    </main>
  </div>
}
