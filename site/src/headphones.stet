// Runs the synthesizer on the browser's audio thread, and keeps it in step with the picture.
import browser
import sound

import ./game
import ./sound/mix { Mix, mix_of }
import ./sound/mixer { Mixer }

pub table Trouble | notice: Str {
  unsupported     | "This browser can't make the sound, so go by the meters."
  not_loaded      | "The sound didn't load. Rehearse, roll or play to try again."
}

pub var is_muted = false
pub var trouble: Trouble? = none

// A browser allows sound only after a click or a key press, so this is made at the first.
var context: AudioContext? = none

pub fn toggle_mute() { @is_muted = not @is_muted }

pub fn plug_in() {
  if @context is some(context) {
    if @trouble != :not_loaded { return resume(context) }

    // A context remembers that a download failed, so trying again takes a new one.
    discard(context)
  }

  if window.supports("AudioContext") {
    @context = AudioContext()
    play.restart()
  } else {
    @trouble = :unsupported
  }
}

action discard(audio: AudioContext) {
  overlap if running

  await audio.close() catch _ {}
}

// A phone suspends the sound for a call. If it won't resume now, the next press tries again.
action resume(audio: AudioContext) {
  restart if running

  if audio.state != :running {
    await audio.resume() catch _ {}
  }
}

task play {
  run while @context is not none
  restart on game.title

  audio = @context else return
  (scene, rate) = (game.scene, audio.sample_rate)
  var (node, mixer) = await sound.keep(audio, () => Mixer(scene, rate), Mixer.fill) else {
    // With no https, a browser has no audio thread to load it on.
    @trouble = if audio.supports("audioWorklet") { :not_loaded } else { :unsupported }
    return
  }

  @trouble = none
  node.connect(audio.destination)
  loop {
    _ = await Window.next_frame()
    mix = if @is_muted { Mix {} } else { mix_of(game.session) }
    await mixer.run((edit it) => it.follow(mix))
  }
}
