// The work on one scene: rehearsing it, shooting takes and playing the last one back.
import ./boom { Boom, Controls }
import ./clock { ticks_a_second }
import ./recording { Sample, Take }
import ./scene { Scene }

// The slate counts down to a take, and `wrap` is the moment after "Cut!".
pub type Phase = ready | rehearsal | slate | rolling | wrap | playback

pub const slate_ticks = 3 * ticks_a_second
const rehearsal_lead_ticks = ticks_a_second
const wrap_ticks = 80

// While the crew waits, the actors go on breathing in a loop that's this long.
const waiting_ticks = 3600 * ticks_a_second

pub type Session {
  pub readonly phase: Phase = :ready,

  // The scene's clock, which is negative before "Action!".
  pub readonly tick: Int = -waiting_ticks,
  pub readonly recording: Take,
  pub readonly take_number: Int = 0,
  pub readonly is_paused: Bool = false,
  boom: Boom,
  wrap_left: Int = 0,
}
  claim if @phase == :slate { @tick < 0 }
  claim if @phase == :rolling { @tick == @recording.samples.size - 1 }
  claim if @phase is :rolling | :wrap | :playback { 0 <= @tick < @recording.samples.size }
  claim @recording.scene.ticks > 0

  // A take is never out of the player's reach: the crew only waits if there's none to play back.
  claim if @phase == :ready { @recording.samples.is_empty() }

  // While it rolls, the latest sample is the boom as it really is.
  claim if @phase == :rolling {
    identical(@recording.samples[@tick].pose, @boom.pose())
      and @recording.samples[@tick].rumble == @boom.rumble()
  }

pub fn Session.new(take scene: Scene, controls: Controls) -> Session {
  require scene.ticks > 0
  claim identical(result.recording.scene, scene) and result.recording.samples.is_empty()

  Session { recording: Take(scene), boom: Boom(controls) }
}

pub fn Session.is_shooting(self) -> Bool { @phase is :slate | :rolling }
pub fn Session.has_finished_take(self) -> Bool { @phase is :wrap | :playback }

// What's to be seen and heard now. Until "Cut!" that comes from the boom as it is, and afterward
// it's just what was recorded at this tick.
pub fn Session.sample(self) -> Sample {
  claim recording.is_faithful(@recording.scene, @tick, result)
  claim if @phase is :rolling | :wrap | :playback { identical(result, @recording.samples[@tick]) }
  claim if @phase is not (:wrap | :playback) {
    identical(result.pose, @boom.pose()) and result.rumble == @boom.rumble()
  }

  match @phase {
    :rolling | :wrap | :playback => @recording.samples[@tick]
    :ready | :rehearsal | :slate =>
      recording.sample(@recording.scene, @tick, @boom.pose(), @boom.rumble())
  }
}

pub fn Session.rehearse(edit self) {
  claim identical(@recording, old @recording)
  claim if old @phase is :slate | :rolling {
    identical(self, old self)
  } else {
    @phase == :rehearsal
  }

  if @is_shooting() { return }
  @phase = :rehearsal
  @tick = -rehearsal_lead_ticks
}

pub fn Session.roll(edit self) {
  // A take that's under way can't be wiped, and the last one is kept until "Action!".
  claim if old @phase is :slate | :rolling { identical(self, old self) } else { @phase == :slate }
  claim identical(@recording, old @recording)

  if @is_shooting() { return }
  @phase = :slate
  @tick = -slate_ticks
  @take_number += 1
}

// Stops whatever the actors are doing. A take that never got past the slate doesn't count.
pub fn Session.cut(edit self) {
  claim identical(@recording, old @recording)
  claim @phase is not (:rehearsal | :slate | :rolling)

  // There's a take to report on just if anything has been recorded.
  claim @has_finished_take() == not @recording.samples.is_empty()
  claim @take_number == old @take_number - if old @phase == :slate { 1 } else { 0 }

  match @phase {
    :rolling => {
      @phase = :wrap
      @wrap_left = wrap_ticks
    }
    :slate | :rehearsal => @stand_by()
    :ready | :wrap | :playback => {}
  }
}

// Everything stops. If there's a take, it's wound back and waits to be played.
pub fn Session.stand_by(edit self) {
  claim identical(@recording, old @recording)
  claim @phase == :ready or (@phase == :playback and @is_paused and @tick == 0)

  if @phase == :slate { @take_number -= 1 }
  if @recording.samples.is_empty() {
    @phase = :ready
    @tick = -waiting_ticks
  } else {
    @phase = :playback
    @tick = 0
    @is_paused = true
  }
}

pub fn Session.advance(edit self, controls: Controls) {
  // Nothing that's done in a rehearsal, before "Action!" or after "Cut!" gets into a take.
  claim if not (old @phase == :rolling or @phase == :rolling) {
    identical(@recording, old @recording)
  }

  claim if @phase == :rolling { old @phase is :slate | :rolling }

  // What's been recorded is never changed or lost, until "Action!" starts a new take of the scene.
  claim if old @phase == :slate and @phase == :rolling {
    @recording.samples.size == 1 and identical(@recording.scene, old @recording.scene)
  } else {
    @recording.goes_on_from(old @recording)
  }

  // A take runs a tick at a time to the end of its scene, even if it's spoiled, and then it's over.
  claim if old @phase == :rolling and not old @recording.is_complete() {
    @phase == :rolling and @tick == old @tick + 1
  }

  claim if old @phase == :rolling and old @recording.is_complete() { @phase == :wrap }

  // Playback starts at the first tick and skips none, so it passes through every dip.
  claim if old @phase != :playback and @phase == :playback { @tick == 0 }
  claim if old @phase == :wrap and @phase == :playback { not @is_paused }
  claim if old @phase == :playback and not old @is_paused {
    @phase == :playback and @tick == min(old @tick + 1, @recording.samples.size - 1)
  }

  claim if old @phase == :playback and old @is_paused {
    @phase == :playback and @is_paused and @tick == old @tick
  }

  @boom.advance(controls)
  match @phase {
    :ready => @tick = if @tick < -1 { @tick + 1 } else { -waiting_ticks }
    :rehearsal => if @tick + 1 < @recording.scene.ticks { @tick += 1 } else { @cut() }
    :slate if @tick < -1 => @tick += 1
    :rolling if @recording.is_complete() => {
      @phase = :wrap
      @wrap_left = wrap_ticks
    }
    :slate | :rolling => {
      if @phase == :slate { @recording = Take(@recording.scene) }
      @recording.record(@boom.pose(), @boom.rumble())
      @phase = :rolling
      @tick += 1
    }
    :wrap if @wrap_left > 0 => @wrap_left -= 1
    :wrap => {
      @phase = :playback
      @tick = 0
      @is_paused = false
    }
    :playback if @is_paused => {}
    :playback => if @is_at_end() { @is_paused = true } else { @tick += 1 }
  }
}

// Moves on from one frame to the next, given the controls at each tick between them. `drawn` is the
// tick that the last frame showed, which a seek may have left since.
pub fn Session.advance_frame(edit self, drawn: Int, ticks: [Controls]) {
  // However slow the screen, playback never passes the start of a dip without drawing it.
  spec resumed = if old @phase == :playback { old @tick } else { 0 }
  spec first_unseen = if old @phase == :playback and resumed == drawn {
    resumed + 1
  } else {
    resumed
  }

  claim if @phase == :playback {
    every tick in first_unseen..@tick { not @recording.has_new_intruder_at(tick) }
  }

  // Nothing else holds it back.
  claim if old @phase == :playback and not old @is_paused {
    @tick == min(old @tick + ticks.size, @recording.samples.size - 1)
      or (@tick >= first_unseen and @recording.has_new_intruder_at(@tick))
  }

  // A take gets every tick at any frame rate, and keeps those that it has.
  claim if old @phase == :rolling and @phase == :rolling { @tick == old @tick + ticks.size }
  claim if old @phase != :slate { @recording.goes_on_from(old @recording) }

  // A frame ends early at a dip. The sound then falls back into step with the picture.
  if @tick != drawn and @is_at_dip() { return }
  for passed, controls in ticks {
    invariant if @phase == :playback {
      every tick in first_unseen..=@tick { not @recording.has_new_intruder_at(tick) }
    }

    invariant if old @phase == :playback and not old @is_paused {
      @phase == :playback
        and @tick == min(old @tick + passed, @recording.samples.size - 1)
        and (not @is_paused or @is_at_end())
    }

    invariant if old @phase != :slate {
      @phase != :slate
        and @recording.goes_on_from(old @recording)
        and (@phase != :rolling or (old @phase == :rolling and @tick == old @tick + passed))
    }

    @advance(controls)
    if @is_at_dip() { return }
  }
}

fn Session.is_at_dip(self) -> Bool {
  @phase == :playback and @recording.has_new_intruder_at(@tick)
}

fn Session.is_at_end(self) -> Bool { @tick + 1 >= @recording.samples.size }

// Playing from the end starts again.
pub fn Session.play_or_pause(edit self) {
  claim identical(self, Session { ..old self, tick: @tick, is_paused: @is_paused })
  claim if @phase == :playback { @is_paused != old @is_paused } else { identical(self, old self) }
  claim @tick
    == if @phase == :playback and old @is_paused and old @is_at_end() { 0 } else { old @tick }

  if @phase != :playback { return }
  if @is_paused and @is_at_end() { @tick = 0 }
  @is_paused = not @is_paused
}

pub fn Session.seek(edit self, tick: Int) {
  claim identical(self, Session { ..old self, tick: @tick })
  claim if @phase != :playback { @tick == old @tick }
  claim if @phase == :playback and 0 <= tick < @recording.samples.size { @tick == tick }

  if @phase == :playback { @tick = tick.clamp(0, @recording.samples.size - 1) }
}
