// Choosing a take or the edit, and playing it back.
part of session

// Plays a kept take from its start. None can be chosen while shooting.
pub fn Session.play_take(edit self, number: Int) {
  claim identical(@rushes, old @rushes)
  claim if old @is_shooting() or not (1 <= number <= @rushes.takes.size) {
    identical(self, old self)
  } else {
    @take_number == number and not @is_edit_chosen and @is_playing_from(@recording.start)
  }

  if @is_shooting() or not (1 <= number <= @rushes.takes.size) { return }
  @recording = @rushes.takes[number - 1]
  @take_number = number
  @is_edit_chosen = false
  @playhead = @playhead.playing_from(Reel.of_take(@recording, @is_skipping), @recording.start)
  @phase = :playback
}

// A scene has an edit once it has a take, and it's chosen in the same way.
pub fn Session.play_edit(edit self) {
  claim identical(@rushes, old @rushes)
  claim if old @is_shooting() or @rushes.takes.is_empty() {
    identical(self, old self)
  } else {
    @is_edit_chosen and @is_playing_from(0) and @reel().end_tick() == @scene().ticks
  }

  if @is_shooting() or @rushes.takes.is_empty() { return }
  @playhead = @playhead.playing_from(Reel.of_edit(@scene(), @is_skipping), 0)
  @is_edit_chosen = true
  @phase = :playback
}

// Playing from the end starts again.
pub fn Session.play_or_pause(edit self) {
  claim identical(self, Session { ..old self, playhead: @playhead })
  claim if @phase != :playback {
    identical(self, old self)
  } else if old @playhead.is_paused {
    @is_playing_from(if old @is_at_end() { @reel().first_tick() } else { old @tick() })
  } else {
    @playhead.is_paused and @tick() == old @tick()
  }

  if @phase != :playback { return }
  if not @playhead.is_paused { return @pause_at(@tick()) }
  @play_from(if @is_at_end() { @reel().first_tick() } else { @tick() })
}

pub fn Session.seek(edit self, tick: Int) {
  claim identical(self, Session { ..old self, playhead: @playhead })
  claim if @phase != :playback { identical(self, old self) }
  claim if old @playhead.is_paused or not @is_skipping {
    @playhead.is_paused == old @playhead.is_paused
  }

  // While it's paused, even a wait can be seen.
  claim if @phase == :playback and @reel().has_tick(tick) {
    if old @playhead.is_paused { @tick() == tick } else { @is_playing_from(tick) }
  }

  if @phase != :playback { return }
  nearest = tick.clamp(@reel().first_tick(), @reel().end_tick() - 1)
  if @playhead.is_paused { @pause_at(nearest) } else { @play_from(nearest) }
}

fn Session.play_from(edit self, tick: Int) {
  proved require @reel().has_tick(tick)

  @playhead = @playhead.playing_from(@reel(), tick)
}

fn Session.pause_at(edit self, tick: Int) {
  proved require @reel().has_tick(tick)

  @playhead = @playhead.paused_at(tick)
}

fn Session.is_at_end(self) -> Bool { @reel().ends_at(@tick()) }

spec fn Session.is_playing_from(self, from: Int) -> Bool {
  @phase == :playback and @playhead.is_playing_from(@reel(), from)
}

fn Session.advance_wrap(edit self) {
  proved require @phase == :wrap

  if @wrap_left > 0 {
    @wrap_left -= 1
  } else {
    @play_from(@recording.start)
    @phase = :playback
  }
}

// A playback that comes on by itself misses nothing but a wait. After a rehearsal, it's wound back.
pub proof fn playback_starts_at_its_start(before: Session, controls: Controls) {
  spec after = before.advanced(controls)

  require before.phase != :playback and after.phase == :playback

  claim if before.phase == :rehearsal {
    after.tick() == after.reel().first_tick()
  } else {
    after.is_playing_from(after.reel().first_tick()) and not after.playhead.is_paused
  }
}

fn Session.advance_playback(edit self) {
  proved require @phase == :playback

  if @playhead.is_paused { return }
  if @is_at_end() { @pause_at(@tick()) } else { @play_from(@tick() + 1) }
}

// Playback skips only waits, so it passes through every dip.
pub proof fn playback_runs_a_tick_at_a_time(before: Session, controls: Controls) {
  require before.phase == :playback

  spec after = before.advanced(controls)
  claim if before.playhead.is_paused or before.is_at_end() {
    after.phase == :playback and after.playhead.is_paused and after.tick() == before.tick()
  } else {
    after.is_playing_from(before.tick() + 1)
  }
}

pub fn Session.set_skipping(edit self, is_on: Bool) {
  // The switch moves nothing but a playback that's running. The takes and the edit stay as they
  // are.
  claim identical(self, Session { ..old self, is_skipping: is_on, playhead: @playhead })
  claim if old @is_playing_back() {
    @is_playing_from(old @tick())
  } else {
    @playhead == old @playhead
  }

  if @is_playing_back() {
    @playhead = @playhead.playing_from(Reel { ..@reel(), is_skipping: is_on }, @tick())
  }

  @is_skipping = is_on
}

// Whichever way the switch is set, a tick records and keeps the same. The grades, the verdicts, the
// bests and the edit are all worked out from that.
pub proof fn skipping_changes_no_take(session: Session, is_on: Bool, controls: Controls) {
  spec (plain, flipped) = (session.advanced(controls), session.switched(is_on).advanced(controls))
  claim identical(plain.recording, flipped.recording) and identical(plain.rushes, flipped.rushes)
  claim plain.phase == flipped.phase
    and (plain.phase == :playback or plain.tick() == flipped.tick())
}

fn Session.switched(self, is_on: Bool) -> Session {
  var next = self
  next.set_skipping(is_on)
  next
}
