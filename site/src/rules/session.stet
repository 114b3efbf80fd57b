// The work on one scene: rehearsing it, shooting takes, and playing back those and the edit.
// This file has its state and its clock. The parts have what's done to it.
import ./boom { Boom, Controls }
import ./clock { ticks_a_second }
import ./playhead { Playhead }
import ./recording { Sample, Take }
import ./reel { Reel }
import ./rushes { Rushes }
import ./scene { Scene }

part session/shooting, session/playback, session/pacing

// The slate counts down to a take, and `wrap` is the moment after "Cut!".
pub type Phase = ready | rehearsal | slate | rolling | wrap | playback

// The actors are performing, whether or not it's being recorded.
pub fn Phase.is_acted(self) -> Bool { self is :rehearsal | :slate | :rolling }

// While the crew waits, the actors go on breathing in a loop that's this long.
const waiting_ticks = 3600 * ticks_a_second

pub type Session {
  pub readonly phase: Phase = :ready,

  // The actors' clock, which is negative before the scene starts. Playback goes by the playhead.
  acted_tick: Int = -waiting_ticks,

  // The tick that the slate counts down to.
  pub readonly action_tick: Size = 0,
  pub readonly rushes: Rushes,

  // The take that's rolling, or else the one that's chosen, and its number.
  pub readonly recording: Take,
  pub readonly take_number: Size = 0,

  // The edit has been chosen in that take's place.
  pub readonly is_edit_chosen: Bool = false,

  // The "Skip waits" switch.
  pub readonly is_skipping: Bool = false,
  pub readonly playhead: Playhead = Playhead(),
  boom: Boom,
  wrap_left: Int = 0,
}
  claim if @phase == :slate { @tick() < @action_tick < @scene().ticks }
  claim if @phase == :rolling { @tick() == @recording.end() - 1 }
  claim if @phase is :rolling | :wrap | :playback { @reel().has_tick(@tick()) }
  claim @scene().ticks > 0 and identical(@recording.scene, @scene())

  // Whatever sets playback running, or flips the switch, has to jump over the wait that it's in.
  claim if @is_playing_back() { not @reel().skips(@tick()) }

  // Every take is kept as soon as it stops rolling, and it's a kept one that's played back.
  claim if @phase == :rolling {
    @take_number == @rushes.takes.size + 1
  } else if @rushes.takes.is_empty() {
    @take_number == 0 and @recording.samples.is_empty()
  } else {
    1 <= @take_number <= @rushes.takes.size
      and identical(@recording, @rushes.takes[@take_number - 1])
  }

  claim if @is_edit_chosen {
    @phase is :rehearsal | :slate | :playback and @take_number > 0
  }

  // A take is never out of the player's reach: the crew only waits if there's none to play back.
  claim if @phase == :ready { @recording.samples.is_empty() }

  // While it rolls, the latest sample is the boom as it really is.
  claim if @phase == :rolling {
    identical(@recording.samples[@tick() - @recording.start].pose, @boom.pose())
      and @recording.samples[@tick() - @recording.start].rumble == @boom.rumble()
  }

pub fn Session.new(take scene: Scene, controls: Controls) -> Session {
  require scene.ticks > 0
  claim identical(result.scene(), scene) and result.recording.samples.is_empty()

  Session { rushes: Rushes(scene), recording: Take(scene), boom: Boom(controls) }
}

pub fn Session.scene(self) -> read Scene { @rushes.scene }

// The tick of the scene that's showing.
pub fn Session.tick(self) -> Int {
  if @phase == :playback { @playhead.tick } else { @acted_tick }
}

pub fn Session.is_shooting(self) -> Bool { @phase is :slate | :rolling }
pub fn Session.has_finished_take(self) -> Bool { @phase is :wrap | :playback }

// The number of the take that's being shot, or else of the next one.
pub fn Session.slate_number(self) -> Int { @rushes.takes.size + 1 }

// The take that's rolling or chosen, or the edit, as it would be played back.
pub fn Session.reel(self) -> Reel {
  claim identical(result.scene, @scene()) and result.is_skipping == @is_skipping
  claim if result.recording is some(it) {
    not @is_edit_chosen and identical(it, @recording)
  } else {
    @is_edit_chosen
  }

  if @is_edit_chosen { return Reel.of_edit(@scene(), @is_skipping) }
  Reel.of_take(@recording, @is_skipping)
}

pub fn Session.is_playing_back(self) -> Bool { @phase == :playback and not @playhead.is_paused }
pub fn Session.is_showing_edit(self) -> Bool { @phase == :playback and @is_edit_chosen }

// The line that's being spoken, or else the next one. A countdown may show the end of earlier
// lines, but the player has to get ready for the one that's rolled from.
pub fn Session.cue(self) -> Size? {
  spec lines = @scene().lines
  claim every index, line in lines {
    if @phase == :slate
        and @action_tick == @scene().passage_start(index)
        and @action_tick < line.end
        and lines[..index].all(earlier => earlier.end <= @action_tick) {
      result == index
    }
  }

  @scene().cue_at(if @phase == :slate { @action_tick } else { @tick() })
}

// What's to be seen and heard now. Until "Cut!" that comes from the boom as it is, and afterward
// it's just what was recorded at this tick. It's none where the edit has a passage missing.
pub fn Session.sample(self) -> Sample? {
  claim if result is some(it) { recording.is_faithful(@scene(), @tick(), it) }
  claim if @is_showing_edit() {
    identical(result, @rushes.edit_at(@tick())) and result?.intruder is none
  } else if @phase is :rolling | :wrap | :playback {
    result is some(it) and identical(it, @recording.samples[@tick() - @recording.start])
  }

  claim if @phase is not (:wrap | :playback) {
    result is some(it) and identical(it.pose, @boom.pose()) and it.rumble == @boom.rumble()
  }

  match @phase {
    :playback if @is_edit_chosen => @rushes.edit_at(@tick())
    :rolling | :wrap | :playback => @recording.samples[@tick() - @recording.start]
    :ready | :rehearsal | :slate =>
      recording.sample(@scene(), @tick(), @boom.pose(), @boom.rumble())
  }
}

// Moves on by one tick. What's promised of each phase follows its own step, as a `proof fn`.
pub fn Session.advance(edit self, controls: Controls) {
  // Nothing that's done in a rehearsal or after "Cut!" gets into a take, or changes what's chosen.
  claim if old @phase is not (:slate | :rolling) {
    @phase != :rolling
      and identical(@recording, old @recording)
      and identical(@rushes, old @rushes)
      and @is_edit_chosen == old @is_edit_chosen
  }

  claim @rushes.goes_on_from(old @rushes) and @is_skipping == old @is_skipping

  // A take's latest sample is always the boom as it is, so a step that records moves both at once.
  var boom = @boom
  boom.advance(controls)
  match @phase {
    :ready => @advance_waiting()
    :rehearsal => @advance_rehearsal()
    :slate => @advance_slate(boom)
    :rolling => @advance_take(boom)
    :wrap => @advance_wrap()
    :playback => @advance_playback()
  }

  @boom = boom
}

// The session a tick later, for the proofs to compare with.
fn Session.advanced(self, controls: Controls) -> Session {
  var next = self
  next.advance(controls)
  next
}
