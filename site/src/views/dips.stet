// Every dip of the take, each of which plays it back.
import ../game
import ../rules/clock { seconds_at, timecode }
import ../rules/recording { Dip }

pub view Dips() {
  if game.dips.is_empty() { return }
  <div class="dips" role="group" aria-label="Dips into the frame">
    for dip in game.dips key dip.start {
      <button
        class="small"
        aria-label={describe(dip)}
        disabled={game.phase != :playback}
        on.click={game.play_dip(dip)}
      >
        "{dip.intruder.label} {timecode(dip.start)}"
      </button>
    }
  </div>
}

fn describe(dip: Dip) -> Text {
  length = max(0.1, seconds_at(dip.end - dip.start))
  "{dip.intruder.label} in shot at {timecode(dip.start)}, {length.to_fixed(1)} s"
}
