// The work on one scene: rehearsing it, shooting takes, and playing back those and the edit.
import ./boom { Boom, Controls }
import ./clock { ticks_a_second }
import ./playhead { Playhead }
import ./recording { Sample, Take }
import ./reel { Reel }
import ./rushes { Rushes }
import ./scene { Scene }

// The slate counts down to a take, and `wrap` is the moment after "Cut!".
pub type Phase = ready | rehearsal | slate | rolling | wrap | playback

// The actors are performing, whether or not it's being recorded.
pub fn Phase.is_acted(self) -> Bool { self is :rehearsal | :slate | :rolling }

pub const slate_ticks = 3 * ticks_a_second
const rehearsal_lead_ticks = ticks_a_second
const wrap_ticks = 80

// While the crew waits, the actors go on breathing in a loop that's this long.
const waiting_ticks = 3600 * ticks_a_second

pub type Session {
  pub readonly phase: Phase = :ready,

  // The actors' clock, which is negative before the scene starts. Playback goes by the playhead.
  acted_tick: Int = -waiting_ticks,

  // The tick that the slate counts down to.
  pub readonly action_tick: Size = 0,
  pub readonly rushes: Rushes,

  // The take that's rolling, or else the one that's chosen, and its number.
  pub readonly recording: Take,
  pub readonly take_number: Size = 0,

  // The edit has been chosen in that take's place.
  pub readonly is_edit_chosen: Bool = false,

  // The "Skip waits" switch.
  pub readonly is_skipping: Bool = false,
  pub readonly playhead: Playhead = Playhead(),
  boom: Boom,
  wrap_left: Int = 0,
}
  claim if @phase == :slate { @tick() < @action_tick < @scene().ticks }
  claim if @phase == :rolling { @tick() == @recording.end() - 1 }
  claim if @phase is :rolling | :wrap | :playback { @reel().has_tick(@tick()) }
  claim if @is_playing_back() { not @reel().skips(@tick()) }
  claim @scene().ticks > 0 and identical(@recording.scene, @scene())

  // Every take is kept as soon as it stops rolling, and it's a kept one that's played back.
  claim if @phase == :rolling {
    @take_number == @rushes.takes.size + 1
  } else if @rushes.takes.is_empty() {
    @take_number == 0 and @recording.samples.is_empty()
  } else {
    1 <= @take_number <= @rushes.takes.size
      and identical(@recording, @rushes.takes[@take_number - 1])
  }

  claim if @is_edit_chosen {
    @phase is :rehearsal | :slate | :playback and @take_number > 0
  }

  // A take is never out of the player's reach: the crew only waits if there's none to play back.
  claim if @phase == :ready { @recording.samples.is_empty() }

  // While it rolls, the latest sample is the boom as it really is.
  claim if @phase == :rolling {
    identical(@recording.samples[@tick() - @recording.start].pose, @boom.pose())
      and @recording.samples[@tick() - @recording.start].rumble == @boom.rumble()
  }

pub fn Session.new(take scene: Scene, controls: Controls) -> Session {
  require scene.ticks > 0
  claim identical(result.scene(), scene) and result.recording.samples.is_empty()

  Session { rushes: Rushes(scene), recording: Take(scene), boom: Boom(controls) }
}

pub fn Session.scene(self) -> read Scene { @rushes.scene }

// The tick of the scene that's showing.
pub fn Session.tick(self) -> Int {
  if @phase == :playback { @playhead.tick } else { @acted_tick }
}

pub fn Session.is_shooting(self) -> Bool { @phase is :slate | :rolling }
pub fn Session.has_finished_take(self) -> Bool { @phase is :wrap | :playback }

// The number of the take that's being shot, or else of the next one.
pub fn Session.slate_number(self) -> Int { @rushes.takes.size + 1 }

// The take that's rolling or chosen, or the edit, as it would be played back.
pub fn Session.reel(self) -> Reel {
  claim identical(result.scene, @scene()) and result.is_skipping == @is_skipping
  claim if result.recording is some(it) {
    not @is_edit_chosen and identical(it, @recording)
  } else {
    @is_edit_chosen
  }

  if @is_edit_chosen { return Reel.of_edit(@scene(), @is_skipping) }
  Reel.of_take(@recording, @is_skipping)
}

pub fn Session.is_playing_back(self) -> Bool { @phase == :playback and not @playhead.is_paused }
pub fn Session.is_showing_edit(self) -> Bool { @phase == :playback and @is_edit_chosen }

// The line that's being spoken, or else the next one. A countdown may show the end of earlier
// lines, but the player has to get ready for the one that's rolled from.
pub fn Session.cue(self) -> Size? {
  spec lines = @scene().lines
  claim every index, line in lines {
    if @phase == :slate
        and @action_tick == @scene().passage_start(index)
        and @action_tick < line.end
        and lines[..index].all(earlier => earlier.end <= @action_tick) {
      result == index
    }
  }

  @scene().cue_at(if @phase == :slate { @action_tick } else { @tick() })
}

// What's to be seen and heard now. Until "Cut!" that comes from the boom as it is, and afterward
// it's just what was recorded at this tick. It's none where the edit has a passage missing.
pub fn Session.sample(self) -> Sample? {
  claim if result is some(it) { recording.is_faithful(@scene(), @tick(), it) }
  claim if @is_showing_edit() {
    identical(result, @rushes.edit_at(@tick())) and result?.intruder is none
  } else if @phase is :rolling | :wrap | :playback {
    result is some(it) and identical(it, @recording.samples[@tick() - @recording.start])
  }

  claim if @phase is not (:wrap | :playback) {
    result is some(it) and identical(it.pose, @boom.pose()) and it.rumble == @boom.rumble()
  }

  match @phase {
    :playback if @is_edit_chosen => @rushes.edit_at(@tick())
    :rolling | :wrap | :playback => @recording.samples[@tick() - @recording.start]
    :ready | :rehearsal | :slate =>
      recording.sample(@scene(), @tick(), @boom.pose(), @boom.rumble())
  }
}

// Both of these start from a line's passage, and do nothing if the scene has no such line.
pub fn Session.rehearse(edit self, line: Size = 0) {
  claim identical(@recording, old @recording) and identical(@rushes, old @rushes)
  claim if old @phase is :slate | :rolling or not @scene().has_passage(line) {
    identical(self, old self)
  } else {
    @phase == :rehearsal and @tick() == @scene().passage_start(line) - 60
  }

  if @is_shooting() or not @scene().has_passage(line) { return }
  @acted_tick = @scene().passage_start(line) - rehearsal_lead_ticks
  @phase = :rehearsal
}

pub fn Session.roll(edit self, line: Size = 0) {
  // A take that's under way can't be wiped, and the last one stays chosen until "Action!".
  claim if old @phase is :slate | :rolling or not @scene().has_passage(line) {
    identical(self, old self)
  } else {
    @phase == :slate
      and @action_tick == @scene().passage_start(line)
      and @tick() == @action_tick - 180
  }

  claim identical(@recording, old @recording) and identical(@rushes, old @rushes)

  if @is_shooting() or not @scene().has_passage(line) { return }
  @action_tick = @scene().passage_start(line)
  @acted_tick = @action_tick - slate_ticks
  @phase = :slate
}

// Stops whatever the actors are doing. A take that never got past the slate doesn't count.
pub fn Session.cut(edit self) {
  claim identical(@recording, old @recording)
  claim not @phase.is_acted()

  // There's a take to report on just if anything has been recorded.
  claim @has_finished_take() == not @recording.samples.is_empty()
  claim @take_number == old @take_number and @rushes.goes_on_from(old @rushes)
  claim @slate_number() == old @slate_number() + if old @phase == :rolling { 1 } else { 0 }

  match @phase {
    :rolling => @wrap()
    :slate | :rehearsal => @stand_by()
    :ready | :wrap | :playback => {}
  }
}

fn Session.wrap(edit self) {
  proved require @phase == :rolling

  @rushes.keep(@recording)
  @phase = :wrap
  @wrap_left = wrap_ticks
}

// Everything stops. If there's a take, it's wound back and waits to be played.
pub fn Session.stand_by(edit self) {
  claim identical(@recording, old @recording) and @rushes.goes_on_from(old @rushes)
  claim @phase == :ready
    or (@phase == :playback and @playhead.is_paused and @tick() == @reel().first_tick())

  if @phase == :rolling { @wrap() }
  if @recording.samples.is_empty() {
    @phase = :ready
    @acted_tick = -waiting_ticks
  } else {
    @pause_at(@reel().first_tick())
    @phase = :playback
  }
}

// Plays a kept take from its start. None can be chosen while shooting.
pub fn Session.play_take(edit self, number: Int) {
  claim identical(@rushes, old @rushes)
  claim if old @is_shooting() or not (1 <= number <= @rushes.takes.size) {
    identical(self, old self)
  } else {
    @take_number == number and not @is_edit_chosen and @is_playing_from(@recording.start)
  }

  if @is_shooting() or not (1 <= number <= @rushes.takes.size) { return }
  @recording = @rushes.takes[number - 1]
  @take_number = number
  @is_edit_chosen = false
  @playhead = @playhead.playing_from(Reel.of_take(@recording, @is_skipping), @recording.start)
  @phase = :playback
}

// A scene has an edit once it has a take, and it's chosen in the same way.
pub fn Session.play_edit(edit self) {
  claim identical(@rushes, old @rushes)
  claim if old @is_shooting() or @rushes.takes.is_empty() {
    identical(self, old self)
  } else {
    @is_edit_chosen and @is_playing_from(0) and @reel().end_tick() == @scene().ticks
  }

  if @is_shooting() or @rushes.takes.is_empty() { return }
  @playhead = @playhead.playing_from(Reel.of_edit(@scene(), @is_skipping), 0)
  @is_edit_chosen = true
  @phase = :playback
}

spec fn Session.is_playing_from(self, from: Int) -> Bool {
  @phase == :playback and @playhead.is_playing_from(@reel(), from)
}

pub fn Session.set_skipping(edit self, is_on: Bool) {
  // The switch moves nothing but a playback that's running. The takes and the edit stay as they
  // are.
  claim identical(self, Session { ..old self, is_skipping: is_on, playhead: @playhead })
  claim if old @is_playing_back() {
    @is_playing_from(old @tick())
  } else {
    @playhead == old @playhead
  }

  if @is_playing_back() {
    @playhead = @playhead.playing_from(Reel { ..@reel(), is_skipping: is_on }, @tick())
  }

  @is_skipping = is_on
}

// Moves on by one tick. What's promised of each phase follows its own step, as a `proof fn`.
pub fn Session.advance(edit self, controls: Controls) {
  // Nothing that's done in a rehearsal or after "Cut!" gets into a take, or changes what's chosen.
  claim if old @phase is not (:slate | :rolling) {
    @phase != :rolling
      and identical(@recording, old @recording)
      and identical(@rushes, old @rushes)
      and @is_edit_chosen == old @is_edit_chosen
  }

  claim @rushes.goes_on_from(old @rushes) and @is_skipping == old @is_skipping

  // A take's latest sample is always the boom as it is, so a step that records moves both at once.
  var boom = @boom
  boom.advance(controls)
  match @phase {
    :ready => @advance_waiting()
    :rehearsal => @advance_rehearsal()
    :slate => @advance_slate(boom)
    :rolling => @advance_take(boom)
    :wrap => @advance_wrap()
    :playback => @advance_playback()
  }

  @boom = boom
}

// The session a tick later, for the proofs to compare with.
fn Session.advanced(self, controls: Controls) -> Session {
  var next = self
  next.advance(controls)
  next
}

fn Session.advance_waiting(edit self) {
  proved require @phase == :ready

  @acted_tick = if @acted_tick < -1 { @acted_tick + 1 } else { -waiting_ticks }
}

fn Session.advance_rehearsal(edit self) {
  proved require @phase == :rehearsal

  if @acted_tick + 1 < @scene().ticks { @acted_tick += 1 } else { @stand_by() }
}

fn Session.advance_slate(edit self, boom: Boom) {
  proved require @phase == :slate

  if @acted_tick + 1 < @action_tick { @acted_tick += 1 } else { @start_take(boom) }
}

fn Session.start_take(edit self, boom: Boom) {
  proved require @phase == :slate

  @recording = Take(@scene(), start: @action_tick)
  @recording.record(boom.pose(), boom.rumble())
  @boom = boom
  @acted_tick = @action_tick
  @take_number = @rushes.takes.size + 1
  @is_edit_chosen = false
  @phase = :rolling
}

// Nothing is recorded until "Action!". That starts a new take, which is then the one that's chosen.
pub proof fn a_countdown_leads_to_a_new_take(before: Session, controls: Controls) {
  require before.phase == :slate

  spec after = before.advanced(controls)
  claim after.tick() == before.tick() + 1 and after.action_tick == before.action_tick
  claim identical(after.rushes, before.rushes)
  claim if after.phase == :rolling {
    after.recording.samples.size == 1
      and after.recording.start == before.action_tick
      and not after.is_edit_chosen
  } else {
    after.phase == :slate
      and identical(after.recording, before.recording)
      and after.is_edit_chosen == before.is_edit_chosen
  }
}

fn Session.advance_take(edit self, boom: Boom) {
  proved require @phase == :rolling

  if @recording.is_complete() { return @wrap() }
  @recording.record(boom.pose(), boom.rumble())
  @boom = boom
  @acted_tick += 1
}

// A take is only added to, a tick at a time, even if it's spoiled. At the scene's end it's kept.
pub proof fn a_take_runs_to_the_end_of_its_scene(before: Session, controls: Controls) {
  require before.phase == :rolling

  spec after = before.advanced(controls)
  claim after.recording.goes_on_from(before.recording) and not after.is_edit_chosen
  claim if before.recording.is_complete() {
    after.phase == :wrap and after.take_number == before.take_number == after.rushes.takes.size
  } else {
    after.phase == :rolling
      and after.tick() == before.tick() + 1
      and identical(after.rushes, before.rushes)
  }
}

fn Session.advance_wrap(edit self) {
  proved require @phase == :wrap

  if @wrap_left > 0 {
    @wrap_left -= 1
  } else {
    @play_from(@recording.start)
    @phase = :playback
  }
}

// A playback that comes on by itself misses nothing but a wait. After a rehearsal, it's wound back.
pub proof fn playback_starts_at_its_start(before: Session, controls: Controls) {
  spec after = before.advanced(controls)

  require before.phase != :playback and after.phase == :playback

  claim if before.phase == :rehearsal {
    after.tick() == after.reel().first_tick()
  } else {
    after.is_playing_from(after.reel().first_tick()) and not after.playhead.is_paused
  }
}

fn Session.advance_playback(edit self) {
  proved require @phase == :playback

  if @playhead.is_paused { return }
  if @is_at_end() { @pause_at(@tick()) } else { @play_from(@tick() + 1) }
}

// Playback skips only waits, so it passes through every dip.
pub proof fn playback_runs_a_tick_at_a_time(before: Session, controls: Controls) {
  require before.phase == :playback

  spec after = before.advanced(controls)
  claim if before.playhead.is_paused or before.is_at_end() {
    after.phase == :playback and after.playhead.is_paused and after.tick() == before.tick()
  } else {
    after.is_playing_from(before.tick() + 1)
  }
}

// Which picture a frame shows.
pub data Position { phase: Phase, take_number: Size, is_edit_chosen: Bool, tick: Int }

pub fn Session.position(self) -> Position {
  Position {
    phase: @phase,
    take_number: @take_number,
    is_edit_chosen: @is_edit_chosen,
    tick: @tick(),
  }
}

// Moves on from one frame to the next, given the controls at each tick between them. `drawn` is
// what the last frame showed, which a seek or the choice of a take may have left since.
pub fn Session.advance_frame(edit self, drawn: Position, ticks: [Controls]) {
  // However slow the screen, playback never passes the start of a dip without drawing it.
  spec resumed = if old @phase == :playback { old @tick() } else { 0 }
  spec first_unseen = if old @phase == :playback and old @position() == drawn {
    resumed + 1
  } else {
    resumed
  }

  claim if @phase == :playback and not @is_edit_chosen {
    every tick in first_unseen..@tick() { not @recording.has_new_intruder_at(tick) }
  }

  // Nothing else holds it back.
  claim if old @is_playing_back() {
    @has_played(old self, ticks.size)
      or (not @is_edit_chosen
        and @tick() >= first_unseen
        and @recording.has_new_intruder_at(@tick()))
  }

  // A take gets every tick at any frame rate, and keeps those that it has.
  claim if old @phase == :rolling and @phase == :rolling { @tick() == old @tick() + ticks.size }
  claim if old @phase != :slate { @recording.goes_on_from(old @recording) }
  claim @rushes.goes_on_from(old @rushes)

  // A frame ends early at a dip. The sound then falls back into step with the picture.
  if @position() != drawn and @is_at_dip() { return }
  for passed, controls in ticks {
    invariant if @phase == :playback and not @is_edit_chosen {
      every tick in first_unseen..=@tick() { not @recording.has_new_intruder_at(tick) }
    }

    invariant if old @is_playing_back() {
      identical(self, Session { ..old self, playhead: @playhead, boom: @boom })
        and @has_played(old self, passed)
        and (not @playhead.is_paused or @is_at_end())
    }

    invariant if old @phase != :slate {
      @phase != :slate
        and @recording.goes_on_from(old @recording)
        and (@phase != :rolling or (old @phase == :rolling and @tick() == old @tick() + passed))
    }

    spec before = @tick()
    @advance(controls)
    proof if old @is_playing_back() { a_wait_counts_for_nothing(old self, before, @tick()) }

    if @is_at_dip() { return }
  }
}

// Playback has gone on from `start` by this many ticks, not counting those that it skips, or else
// by fewer to its end.
spec fn Session.has_played(self, start: Session, count: Int) -> Bool {
  if not start.is_skipping {
    return @tick() == min(start.tick() + count, @reel().end_tick() - 1)
  }

  played = start.played_up_to(@tick())
  start.tick() <= @tick() and (played == count or (played < count and @is_at_end()))
}

// How many of the ticks after this one, up to and with `last`, aren't skipped.
spec fn Session.played_up_to(self, last: Int) -> Int {
  range_list(@tick() + 1, last + 1)
    .count(tick => 0 <= tick < @reel().end_tick() and not @reel().skips(tick))
}

proof fn a_wait_counts_for_nothing(start: Session, from: Int, to: Int) {
  require 0 <= start.tick() <= from <= to < start.reel().end_tick()
  require every tick in from + 1..to { start.reel().skips(tick) }
  claim start.played_up_to(to)
    == start.played_up_to(from) + if from == to or start.reel().skips(to) { 0 } else { 1 }

  if from < to { a_wait_counts_for_nothing(start, from, to - 1) }
}

fn Session.is_at_dip(self) -> Bool {
  @phase == :playback and not @is_edit_chosen and @recording.has_new_intruder_at(@tick())
}

fn Session.is_at_end(self) -> Bool { @reel().ends_at(@tick()) }

// Playing from the end starts again.
pub fn Session.play_or_pause(edit self) {
  claim identical(self, Session { ..old self, playhead: @playhead })
  claim if @phase != :playback {
    identical(self, old self)
  } else if old @playhead.is_paused {
    @is_playing_from(if old @is_at_end() { @reel().first_tick() } else { old @tick() })
  } else {
    @playhead.is_paused and @tick() == old @tick()
  }

  if @phase != :playback { return }
  if not @playhead.is_paused { return @pause_at(@tick()) }
  @play_from(if @is_at_end() { @reel().first_tick() } else { @tick() })
}

pub fn Session.seek(edit self, tick: Int) {
  claim identical(self, Session { ..old self, playhead: @playhead })
  claim if @phase != :playback { identical(self, old self) }
  claim if old @playhead.is_paused or not @is_skipping {
    @playhead.is_paused == old @playhead.is_paused
  }

  // While it's paused, even a wait can be seen.
  claim if @phase == :playback and @reel().has_tick(tick) {
    if old @playhead.is_paused { @tick() == tick } else { @is_playing_from(tick) }
  }

  if @phase != :playback { return }
  nearest = tick.clamp(@reel().first_tick(), @reel().end_tick() - 1)
  if @playhead.is_paused { @pause_at(nearest) } else { @play_from(nearest) }
}

fn Session.play_from(edit self, tick: Int) {
  proved require @reel().has_tick(tick)

  @playhead = @playhead.playing_from(@reel(), tick)
}

fn Session.pause_at(edit self, tick: Int) {
  proved require @reel().has_tick(tick)

  @playhead = @playhead.paused_at(tick)
}

// Whichever way the switch is set, a tick records and keeps the same. The grades, the verdicts, the
// bests and the edit are all worked out from that.
pub proof fn skipping_changes_no_take(session: Session, is_on: Bool, controls: Controls) {
  spec (plain, flipped) = (session.advanced(controls), session.switched(is_on).advanced(controls))
  claim identical(plain.recording, flipped.recording) and identical(plain.rushes, flipped.rushes)
  claim plain.phase == flipped.phase
    and (plain.phase == :playback or plain.tick() == flipped.tick())
}

fn Session.switched(self, is_on: Bool) -> Session {
  var next = self
  next.set_skipping(is_on)
  next
}
