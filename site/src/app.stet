// A game about holding a microphone boom over a love scene.
import ./views/meters { Meters }
import ./views/stage { Stage }
import ./views/toolbar { Toolbar }

view Page() {
  <div class="page dark">
    <header>
      <h1>"Just Out of Shot"</h1>
    </header>
    <main>
      <section class="floor">
        <Toolbar/>
        <Stage/>
        <Meters/>
      </section>
    </main>
  </div>
}
