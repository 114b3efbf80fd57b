// A game about holding a microphone boom over a love scene.
import icons { Icon }
import widgets/tabs

import ./game
import ./headphones
import ./views/call_sheet { CallSheet }
import ./views/meters { Meters }
import ./views/script { Script }
import ./views/verdict { VerdictCard }
import ./views/stage { Stage }
import ./views/timeline { Dips, Timeline }
import ./views/toolbar { Toolbar }

view Page() {
  <div class="page dark">
    <header>
      <h1>"Just Out of Shot"</h1>
      <CallSheet/>
      <SoundSwitch/>
    </header>
    <main>
      <tabs.Panel id="scenes" class="scene">
        <section class="floor">
          <Toolbar/>
          <Stage/>
          <Meters/>
          <Timeline/>
        </section>
        <aside>
          if game.report is some(report) { <VerdictCard report={report}/> }
          if game.report is not none { <Dips/> }
          <Script/>
        </aside>
      </tabs.Panel>
    </main>
  </div>
}

view SoundSwitch() {
  if headphones.is_unavailable {
    <p class="no-sound" role="status">"This browser can't make the sound, so go by the meters."</p>
  } else {
    <button class="ghost" on.click={headphones.toggle_mute()}>
      <Icon name={if headphones.is_muted { icons.volume_x } else { icons.headphones }}/>
      if headphones.is_muted { "Sound is off" } else { "Sound is on" }
    </button>
  }
}
