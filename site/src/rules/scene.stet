// Everything that's planned for a scene: who says what, and how the actors, the camera and the lamp
// move.
import ./actor { Actor }
import ./clock { seconds_at, tick_at }
import ./geometry { Frame, Point }
import ./hearing { Delivery, Placement, placement }
import ./pose { Pose }
import ./speech { Speech, Syllable, speak }
import ./track { Track }

pub type Role = first | second

// It's spoken from the tick `start` up to the tick `end`.
pub data Line { role: Role, text: Text, delivery: Delivery, speech: Speech, start: Size, end: Size }
  where start < end

pub fn line(role: Role, seconds: F64, text: Str, delivery: Delivery = :murmur) -> Line {
  speech = speak(text, seconds)
  Line { role, text, delivery, speech, start: tick_at(seconds), end: tick_at(speech.end) }
}

pub fn Line.is_spoken_at(self, tick: Int) -> Bool { @start <= tick < @end }

pub data Scene {
  cast: [Actor; 2],
  lines: List<Line>,
  camera: Track<Frame>,
  lamp: Track<Point>,
  ticks: Size,
}

pub fn Scene.actor(self, role: Role) -> read Actor { @cast[Int(role)] }

pub fn Scene.frame_at(self, tick: Int) -> Frame {
  now = @camera.at(seconds_at(tick))
  now.from + (now.to - now.from) * now.progress()
}

pub fn Scene.lamp_at(self, tick: Int) -> Point {
  now = @lamp.at(seconds_at(tick))
  now.from + (now.to - now.from) * now.progress()
}

// Where the microphone is from an actor, as they stand at that tick.
pub fn Scene.placement(self, role: Role, tick: Int, pose: Pose) -> Placement {
  placement(pose.microphone(), @actor(role).mouth(seconds_at(tick)))
}

// The line that's being spoken, or else the next one. After the last, it's none.
pub fn Scene.cue_at(self, tick: Int) -> Size? { @lines.find_where(line => tick < line.end) }

// A line's passage runs from the end of the previous line up to its own end. The first starts with
// the scene, and the last ends with it.
pub fn Scene.passage_start(self, index: Size) -> Size {
  if index == 0 { 0 } else { @lines[index - 1].end }
}

pub fn Scene.passage_end(self, index: Size) -> Size {
  if index + 1 == @lines.size { @ticks } else { @lines[index].end }
}

// The line whose passage a tick is in.
pub fn Scene.passage_at(self, tick: Int) -> Size? {
  claim (result is none) == @lines.is_empty()
  claim if result is some(index) {
    index < @lines.size
      and if 0 <= tick < @ticks { @passage_start(index) <= tick < @passage_end(index) }
  }

  if @lines.is_empty() { return none }
  @cue_at(tick) else (@lines.size - 1)
}

pub fn Scene.has_passage(self, index: Size) -> Bool {
  (index == 0 or index < @lines.size) and @passage_start(index) < @ticks
}

// The passages follow one another from the scene's start to its end, and each can be started from.
pub proof fn passages_fill_the_scene(scene: Scene, index: Size) {
  require index < scene.lines.size
  claim scene.passage_start(0) == 0 and scene.passage_end(scene.lines.size - 1) == scene.ticks
  claim if index + 1 < scene.lines.size {
    scene.passage_end(index) == scene.lines[index].end == scene.passage_start(index + 1)
  }

  claim if scene.lines.all(line => line.end < scene.ticks) { scene.has_passage(index) }
}

// This many ticks on each side of a line aren't part of a wait.
const line_margin = 15

// Whether a tick is in a wait, for a playback that runs from `start` up to `end`. Only the lines
// that it has some of count, and one that has none has no waits.
pub fn Scene.is_wait(self, tick: Int, start: Int, end: Int) -> Bool {
  spec had = @lines.filter(line => line.start < end and start < line.end)
  claim result
    == (not had.is_empty()
      and every line in had { tick < line.start - 15 or tick >= line.end + 15 })

  var has_line = false
  for line in @lines {
    if line.end <= start or end <= line.start { continue }
    if line.start - line_margin <= tick < line.end + line_margin { return false }
    has_line = true
  }

  has_line
}

pub fn Scene.syllable_at(self, role: Role, tick: Int) -> Syllable? {
  spoken = try @lines.first_where(line => line.role == role and line.is_spoken_at(tick))
  spoken.speech.syllable_at(seconds_at(tick))
}
