// Runs the synthesizer on the browser's audio thread, and keeps it in step with the picture.
import browser
import sound

import ./game
import ./sound/mix { Mix, mix_of }
import ./sound/mixer { Mixer }

pub var is_muted = false
pub var is_unavailable = false

// A browser allows sound only after a click or a key press, so this is made at the first.
var context: AudioContext? = none

pub fn toggle_mute() { @is_muted = not @is_muted }

pub fn plug_in() {
  if @context is some(context) {
    resume(context)
  } else if window.supports("AudioContext") {
    @context = AudioContext()
  } else {
    @is_unavailable = true
  }
}

// A phone suspends the sound for a call. If it won't resume now, the next press tries again.
action resume(audio: AudioContext) {
  restart if running

  if audio.state != :running {
    await audio.resume() catch _ {}
  }
}

task play {
  run while @context is not none
  restart on game.title

  audio = @context else return
  (scene, rate) = (game.scene, audio.sample_rate)
  var (node, mixer) = await sound.keep(audio, () => Mixer(scene, rate), Mixer.fill) else {
    @is_unavailable = true
    return
  }

  node.connect(audio.destination)
  loop {
    _ = await Window.next_frame()
    mix = if @is_muted { Mix {} } else { mix_of(game.session) }
    await mixer.run((edit it) => it.follow(mix))
  }
}
