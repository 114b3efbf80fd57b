// Rehearsing, counting down and rolling a take.
part of session

const slate_ticks = 3 * ticks_a_second
const rehearsal_lead_ticks = ticks_a_second
const wrap_ticks = 80

// Both of these start from a line's passage, and do nothing if the scene has no such line.
pub fn Session.rehearse(edit self, line: Size = 0) {
  claim identical(@recording, old @recording) and identical(@rushes, old @rushes)
  claim if old @phase is :slate | :rolling or not @scene().has_passage(line) {
    identical(self, old self)
  } else {
    @phase == :rehearsal and @tick() == @scene().passage_start(line) - 60
  }

  if @is_shooting() or not @scene().has_passage(line) { return }
  @acted_tick = @scene().passage_start(line) - rehearsal_lead_ticks
  @phase = :rehearsal
}

pub fn Session.roll(edit self, line: Size = 0) {
  // A take that's under way can't be wiped, and the last one stays chosen until "Action!".
  claim if old @phase is :slate | :rolling or not @scene().has_passage(line) {
    identical(self, old self)
  } else {
    @phase == :slate
      and @action_tick == @scene().passage_start(line)
      and @tick() == @action_tick - 180
  }

  claim identical(@recording, old @recording) and identical(@rushes, old @rushes)

  if @is_shooting() or not @scene().has_passage(line) { return }
  @action_tick = @scene().passage_start(line)
  @acted_tick = @action_tick - slate_ticks
  @phase = :slate
}

// Stops whatever the actors are doing. A take that never got past the slate doesn't count.
pub fn Session.cut(edit self) {
  claim identical(@recording, old @recording)
  claim not @phase.is_acted()

  // There's a take to report on just if anything has been recorded.
  claim @has_finished_take() == not @recording.samples.is_empty()
  claim @take_number == old @take_number and @rushes.goes_on_from(old @rushes)
  claim @slate_number() == old @slate_number() + if old @phase == :rolling { 1 } else { 0 }

  match @phase {
    :rolling => @wrap()
    :slate | :rehearsal => @stand_by()
    :ready | :wrap | :playback => {}
  }
}

fn Session.wrap(edit self) {
  proved require @phase == :rolling

  @rushes.keep(@recording)
  @phase = :wrap
  @wrap_left = wrap_ticks
}

// Everything stops. If there's a take, it's wound back and waits to be played.
pub fn Session.stand_by(edit self) {
  claim identical(@recording, old @recording) and @rushes.goes_on_from(old @rushes)
  claim @phase == :ready
    or (@phase == :playback and @playhead.is_paused and @tick() == @reel().first_tick())

  if @phase == :rolling { @wrap() }
  if @recording.samples.is_empty() {
    @phase = :ready
    @acted_tick = -waiting_ticks
  } else {
    @pause_at(@reel().first_tick())
    @phase = :playback
  }
}

fn Session.advance_waiting(edit self) {
  proved require @phase == :ready

  @acted_tick = if @acted_tick < -1 { @acted_tick + 1 } else { -waiting_ticks }
}

fn Session.advance_rehearsal(edit self) {
  proved require @phase == :rehearsal

  if @acted_tick + 1 < @scene().ticks { @acted_tick += 1 } else { @stand_by() }
}

fn Session.advance_slate(edit self, boom: Boom) {
  proved require @phase == :slate

  if @acted_tick + 1 < @action_tick { @acted_tick += 1 } else { @start_take(boom) }
}

fn Session.start_take(edit self, boom: Boom) {
  proved require @phase == :slate

  @recording = Take(@scene(), start: @action_tick)
  @recording.record(boom.pose(), boom.rumble())
  @boom = boom
  @acted_tick = @action_tick
  @take_number = @rushes.takes.size + 1
  @is_edit_chosen = false
  @phase = :rolling
}

// Nothing is recorded until "Action!". That starts a new take, which is then the one that's chosen.
pub proof fn a_countdown_leads_to_a_new_take(before: Session, controls: Controls) {
  require before.phase == :slate

  spec after = before.advanced(controls)
  claim after.tick() == before.tick() + 1 and after.action_tick == before.action_tick
  claim identical(after.rushes, before.rushes)
  claim if after.phase == :rolling {
    after.recording.samples.size == 1
      and after.recording.start == before.action_tick
      and not after.is_edit_chosen
  } else {
    after.phase == :slate
      and identical(after.recording, before.recording)
      and after.is_edit_chosen == before.is_edit_chosen
  }
}

fn Session.advance_take(edit self, boom: Boom) {
  proved require @phase == :rolling

  if @recording.is_complete() { return @wrap() }
  @recording.record(boom.pose(), boom.rumble())
  @boom = boom
  @acted_tick += 1
}

// A take is only added to, a tick at a time, even if it's spoiled. At the scene's end it's kept.
pub proof fn a_take_runs_to_the_end_of_its_scene(before: Session, controls: Controls) {
  require before.phase == :rolling

  spec after = before.advanced(controls)
  claim after.recording.goes_on_from(before.recording) and not after.is_edit_chosen
  claim if before.recording.is_complete() {
    after.phase == :wrap and after.take_number == before.take_number == after.rushes.takes.size
  } else {
    after.phase == :rolling
      and after.tick() == before.tick() + 1
      and identical(after.rushes, before.rushes)
  }
}
