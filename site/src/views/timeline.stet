// The scene from end to end, with a bar for each syllable. A faint bar is what was said, and the
// bright one inside it is how much of that was caught.
import icons { Icon }

import ../game
import ../rules/clock { tick_at, timecode }
import ../rules/hearing { Percent }
import ../rules/scene { Line }
import ../rules/speech { Syllable }

pub view Timeline() {
  live is_playback = game.phase == :playback
  live position = max(0, game.tick)

  // The tick that's showing counts as played, so that a whole take reaches its full time.
  live elapsed = timecode(@position + 1)

  <div class="timeline">
    <button
      class="icon"
      aria-label={if game.is_playing_back { "Pause" } else { "Play" }}
      disabled={not @is_playback}
      on.click={game.play_or_pause()}
    >
      <Icon name={if game.is_playing_back { icons.pause } else { icons.play }}/>
    </button>
    <div class="tape">
      <svg viewBox="0 -100 {game.scene.ticks} 200" preserveAspectRatio="none" aria-hidden="true">
        for dip in game.dips key dip.start {
          <rect class="dip" x={dip.start} y="-100" width={dip.end - dip.start} height="200"/>
        }
        for index, line in game.scene.lines key index { <Waveform index={index} line={line}/> }
        <path class="playhead" d="M{@position}-100v200"/>
      </svg>

      // A slider rounds. With half a tick's margin, it rounds to the tick under the pointer.
      if @is_playback {
        <input
          type="range"
          aria-label="Playback position"
          aria-valuetext={@elapsed}
          min="0"
          max={game.scene.ticks}
          value={@position}
          style.margin-left="{50.0 / F64(game.scene.ticks)}%"
          on.input={game.seek(value)}
          on.keydown={press_key(event)}
        />
      }
    </div>
    <span class="timecode">"{@elapsed} / {timecode(game.scene.ticks)}"</span>
    <label>
      <input
        type="checkbox"
        role="switch"
        checked={game.is_skipping}
        on.change={game.toggle_skipping()}
      />
      "Skip waits"
    </label>
  </div>
}

// A step of one tick would be lost in a playback that's running.
fn press_key(event: KeyEvent) {
  if event.ctrl or event.alt or event.meta { return }
  step = if game.is_playing_back { 10 } else { 1 }
  match event.key {
    "ArrowLeft" | "ArrowDown" => game.seek(game.tick - step)
    "ArrowRight" | "ArrowUp" => game.seek(game.tick + step)
    else => return
  }

  event.prevent_default()
}

view Waveform(index: Size, line: Line) {
  live said = line.speech.syllables.map(syllable => bar(syllable, 100)).join("")
  live grade = game.line_grades.get(index)?.grade

  <path class="said {line.role.name}" d={@said}/>
  if game.has_recording {
    <path class="caught {@grade?.name else line.role.name}" d={caught_bars(index, line)}/>
  }
}

fn caught_bars(index: Size, line: Line) -> Text {
  caught = game.take_of(index) else return ""
  line.speech.syllables
    .filter_map(it => caught.sample_at(middle(it)).map(sample => bar(it, sample.clarity(line))))
    .join("")
}

fn middle(syllable: Syllable) -> Size { tick_at(syllable.start + syllable.length / 2.0) }

fn bar(syllable: Syllable, clarity: Percent) -> Text {
  height = (F64(clarity) * syllable.force * 0.8).round()
  "M{middle(syllable)} {-height}V{height}"
}
