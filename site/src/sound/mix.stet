// What the page tells the synthesizer at each frame.
import ../rules/hearing { Delivery, Percent }
import ../rules/recording { Sample }
import ../rules/scene { Role, Scene }
import ../rules/session { Session }

// How one actor reaches the microphone.
pub data Channel { level: Percent = 0, brightness: Percent = 0 }

pub data Mix {
  tick: Int = 0,
  jumps: Int = 0,
  first: Channel = Channel {},
  second: Channel = Channel {},
  rumble: Percent = 0,
  is_audible: Bool = false,
  has_slate: Bool = false,
  action_tick: Int = 0,
}

pub fn mix_of(session: Session) -> Mix {
  // The sound is that of the session's sample. In playback, that's the one that was recorded.
  claim result.tick == session.tick() and result.jumps == session.playhead.jumps
  claim if session.sample() is some(sample) { is_heard_in(result, session.scene(), sample) }

  // The player hears a rehearsal, a take and its playback, and silence at any other time, or
  // where the edit has a passage missing. The phases are spelled out so as to check `is_acted`.
  claim result.is_audible
    == (session.phase is :rehearsal | :slate | :rolling
      or (session.phase == :playback
        and not session.playhead.is_paused
        and session.sample() is not none))
  claim result.has_slate == (session.phase == :slate) and result.action_tick == session.action_tick

  (scene, tick, jumps) = (session.scene(), session.tick(), session.playhead.jumps)
  sample = session.sample() else return Mix { tick, jumps, action_tick: session.action_tick }
  Mix {
    tick,
    jumps,
    first: channel(sample, :first, delivery_at(scene, :first, tick)),
    second: channel(sample, :second, delivery_at(scene, :second, tick)),
    rumble: sample.rumble,
    is_audible: session.phase.is_acted() or session.is_playing_back(),
    has_slate: session.phase == :slate,
    action_tick: session.action_tick,
  }
}

spec fn is_heard_in(mix: Mix, scene: Scene, sample: Sample) -> Bool {
  mix.rumble == sample.rumble
    and mix.first.level == sample.first.level(delivery_at(scene, :first, mix.tick))
    and mix.second.level == sample.second.level(delivery_at(scene, :second, mix.tick))
    and mix.first.brightness == sample.first.brightness()
    and mix.second.brightness == sample.second.brightness()
}

// How an actor says the line that they're on, or else their next one.
fn delivery_at(scene: Scene, role: Role, tick: Int) -> Delivery {
  // So a line is heard with the reach that it's graded by, if its speaker's earlier ones are over.
  claim every i, line in scene.lines {
    if line.role == role
        and line.start <= tick < line.end
        and scene.lines[..i].all(earlier => earlier.role != role or earlier.end <= line.start) {
      result == line.delivery
    }
  }

  scene.lines.first_where(line => line.role == role and tick < line.end)?.delivery else :murmur
}

fn channel(sample: Sample, role: Role, delivery: Delivery) -> Channel {
  placement = sample.placement(role)
  Channel { level: placement.level(delivery), brightness: placement.brightness() }
}
