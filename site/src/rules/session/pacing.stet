// Fits the ticks to the frames that the screen draws.
part of session

// Which picture a frame shows.
pub data Position { phase: Phase, take_number: Size, is_edit_chosen: Bool, tick: Int }

pub fn Session.position(self) -> Position {
  Position {
    phase: @phase,
    take_number: @take_number,
    is_edit_chosen: @is_edit_chosen,
    tick: @tick(),
  }
}

// Moves on from one frame to the next, given the controls at each tick between them. `drawn` is
// what the last frame showed, which a seek or the choice of a take may have left since.
pub fn Session.advance_frame(edit self, drawn: Position, ticks: [Controls]) {
  // However slow the screen, playback never passes the start of a dip without drawing it.
  spec resumed = if old @phase == :playback { old @tick() } else { 0 }
  spec first_unseen = if old @phase == :playback and old @position() == drawn {
    resumed + 1
  } else {
    resumed
  }

  claim if @phase == :playback and not @is_edit_chosen {
    every tick in first_unseen..@tick() { not @recording.has_new_intruder_at(tick) }
  }

  // Nothing else holds it back.
  claim if old @is_playing_back() {
    @has_played(old self, ticks.size)
      or (not @is_edit_chosen
        and @tick() >= first_unseen
        and @recording.has_new_intruder_at(@tick()))
  }

  // A take gets every tick at any frame rate, and keeps those that it has.
  claim if old @phase == :rolling and @phase == :rolling { @tick() == old @tick() + ticks.size }
  claim if old @phase != :slate { @recording.goes_on_from(old @recording) }
  claim @rushes.goes_on_from(old @rushes)

  // A frame ends early at a dip. The sound then falls back into step with the picture.
  if @position() != drawn and @is_at_dip() { return }
  for passed, controls in ticks {
    invariant if @phase == :playback and not @is_edit_chosen {
      every tick in first_unseen..=@tick() { not @recording.has_new_intruder_at(tick) }
    }

    invariant if old @is_playing_back() {
      identical(self, Session { ..old self, playhead: @playhead, boom: @boom })
        and @has_played(old self, passed)
        and (not @playhead.is_paused or @is_at_end())
    }

    invariant if old @phase != :slate {
      @phase != :slate
        and @recording.goes_on_from(old @recording)
        and (@phase != :rolling or (old @phase == :rolling and @tick() == old @tick() + passed))
    }

    spec before = @tick()
    @advance(controls)
    proof if old @is_playing_back() { a_wait_counts_for_nothing(old self, before, @tick()) }

    if @is_at_dip() { return }
  }
}

// Playback has gone on from `start` by this many ticks, not counting those that it skips, or else
// by fewer to its end.
spec fn Session.has_played(self, start: Session, count: Int) -> Bool {
  if not start.is_skipping {
    return @tick() == min(start.tick() + count, @reel().end_tick() - 1)
  }

  played = start.played_up_to(@tick())
  start.tick() <= @tick() and (played == count or (played < count and @is_at_end()))
}

// How many of the ticks after this one, up to and with `last`, aren't skipped.
spec fn Session.played_up_to(self, last: Int) -> Int {
  range_list(@tick() + 1, last + 1)
    .count(tick => 0 <= tick < @reel().end_tick() and not @reel().skips(tick))
}

proof fn a_wait_counts_for_nothing(start: Session, from: Int, to: Int) {
  require 0 <= start.tick() <= from <= to < start.reel().end_tick()
  require every tick in from + 1..to { start.reel().skips(tick) }
  claim start.played_up_to(to)
    == start.played_up_to(from) + if from == to or start.reel().skips(to) { 0 } else { 1 }

  if from < to { a_wait_counts_for_nothing(start, from, to - 1) }
}

fn Session.is_at_dip(self) -> Bool {
  @phase == :playback and not @is_edit_chosen and @recording.has_new_intruder_at(@tick())
}
