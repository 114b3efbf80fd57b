// Where playback has got to in a reel, and whether it's running.
import ./reel { Reel }

pub type Playhead {
  pub readonly tick: Int = 0,
  pub readonly is_paused: Bool = true,

  // How many waits have been jumped over, by which the sound knows to jump too.
  pub readonly jumps: Int = 0,
}

pub fn Playhead.new() -> Playhead { Playhead {} }

pub fn Playhead.paused_at(self, tick: Int) -> Playhead {
  Playhead { ..self, tick, is_paused: true }
}

// This is the only way to get a playhead that's running, so one never runs in a skipped wait.
pub fn Playhead.playing_from(self, reel: Reel, from: Int) -> Playhead {
  proved require reel.has_tick(from)
  claim result.is_playing_from(reel, from)
  claim result.jumps == @jumps + if reel.skips(from) { 1 } else { 0 }

  // There's always something to play.
  claim if from == reel.first_tick() { not result.is_paused }

  if not reel.skips(from) { return Playhead { ..self, tick: from, is_paused: false } }
  prove any line in reel.scene.lines {
    line.start < reel.end_tick()
      and reel.first_tick() < line.end
      and not reel.skips(max(line.start, reel.first_tick()))
  }

  var tick = from
  while reel.skips(tick) and not reel.ends_at(tick) { tick += 1 }
  Playhead { tick, is_paused: reel.skips(tick), jumps: @jumps + 1 }
}

// It's at the first tick from `from` on that isn't skipped. If there's none, it has stopped at the
// end.
pub spec fn Playhead.is_playing_from(self, reel: Reel, from: Int) -> Bool {
  from <= @tick < reel.end_tick()
    and (every tick in from..@tick { reel.skips(tick) })
    and @is_paused == reel.skips(@tick)
    and (not @is_paused or reel.ends_at(@tick))
}
