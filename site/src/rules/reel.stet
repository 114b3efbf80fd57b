// What playback runs through, and which ticks of that it skips.
import ./recording { Take }
import ./scene { Scene }

// The edit has no recording of its own. It runs through the whole scene, and never has a dip.
pub data Reel { scene: read Scene, recording: read Take?, is_skipping: Bool }

pub fn Reel.of_take(it: Take, is_skipping: Bool) -> Reel {
  Reel { scene: it.scene, recording: it, is_skipping }
}

pub fn Reel.of_edit(scene: Scene, is_skipping: Bool) -> Reel {
  Reel { scene, recording: none, is_skipping }
}

// Playback runs from the first of these up to the second.
pub fn Reel.first_tick(self) -> Size { @recording?.start else 0 }
pub fn Reel.end_tick(self) -> Size { @recording?.end() else @scene.ticks }

pub fn Reel.ends_at(self, tick: Int) -> Bool { tick + 1 >= @end_tick() }

pub spec fn Reel.has_tick(self, tick: Int) -> Bool { @first_tick() <= tick < @end_tick() }

// Whether playback jumps over a tick. It has to present every dip, so it plays one even in a wait.
pub fn Reel.skips(self, tick: Int) -> Bool {
  spec is_wait = @scene.is_wait(tick, @first_tick(), @end_tick())
  spec is_dip = @recording is some(shot)
    and shot.sample_at(tick) is some(it)
    and recording.is_in_shot(shot.scene, tick, it.pose)

  // No part of a line is ever lost, and nor is any part of a take's dips.
  claim if result and @has_tick(tick) {
    every line in @scene.lines { not line.is_spoken_at(tick) }
  }

  claim if result { not is_dip }

  // Any other tick of a wait is skipped, if the switch is on.
  claim if result { @is_skipping and is_wait }
  claim if @is_skipping and is_wait and not result { is_dip }

  @is_skipping
    and @scene.is_wait(tick, @first_tick(), @end_tick())
    and @recording?.sample_at(tick)?.intruder is none
}
