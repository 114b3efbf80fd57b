// A game about holding a microphone boom over a love scene.
import icons { Icon }
import widgets/tabs

import ./commands
import ./headphones
import ./taps
import ./views/call_sheet { CallSheet }
import ./views/column { Column }
import ./views/grip { Grip }
import ./views/help { Help }
import ./views/meters { Meters }
import ./views/stage { Stage }
import ./views/timeline { Timeline }
import ./views/toolbar { Toolbar }

view Page() {
  <div class="page dark" on.keydown={commands.press(event)} on.mount={taps.listen()}>
    <header>
      <h1>"Just Out of Shot"</h1>
      <CallSheet/>
      <div class="switches"><SoundSwitch/><Help/></div>
    </header>
    <main>
      <tabs.Panel id="scenes" class="scene">
        <section class="floor">
          <Toolbar/>
          <Stage/>
          <Meters/>
          <Timeline/>
          <Grip/>
        </section>
        <Column/>
      </tabs.Panel>
    </main>
  </div>
}

view SoundSwitch() {
  live label = if headphones.is_muted { "Sound is off" } else { "Sound is on" }

  if headphones.trouble is some(trouble) {
    <p class="sound-notice" role="status">{trouble.notice}</p>
  }
  <button
    class="ghost"
    class.unused={headphones.trouble == :unsupported}
    aria-label={@label}
    on.click={headphones.toggle_mute()}
  >
    <Icon name={if headphones.is_muted { icons.volume_x } else { icons.headphones }}/>
    <span>{@label}</span>
  </button>
}
