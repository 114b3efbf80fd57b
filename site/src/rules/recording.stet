// The record of a take, with a sample for each tick. Playback, the grades and the verdict are all
// read from it.
import ./hearing { Percent, Placement }
import ./pose { Pose }
import ./scene { Line, Role, Scene }
import ./shadow
import ./shot { Intruder }

// The boom at one tick, and what the microphone and the camera made of it.
pub data Sample {
  pose: Pose,
  rumble: Percent,
  first: Placement,
  second: Placement,
  intruder: Intruder?,
}

pub fn Sample.placement(self, role: Role) -> Placement {
  claim result == if role == :first { @first } else { @second }

  match role {
    :first => @first
    :second => @second
  }
}

pub fn Sample.clarity(self, line: Line) -> Percent {
  // A line is judged by its own speaker and delivery, and by the rumble of that tick.
  claim if line.role == :first { result == @first.clarity(line.delivery, @rumble) }
  claim if line.role == :second { result == @second.clarity(line.delivery, @rumble) }

  @placement(line.role).clarity(line.delivery, @rumble)
}

pub fn sample(scene: Scene, tick: Int, pose: Pose, rumble: Percent) -> Sample {
  claim is_faithful(scene, tick, result)
  claim identical(result.pose, pose) and result.rumble == rumble

  pole = pose.silhouette()
  Sample {
    pose,
    rumble,
    first: scene.placement(:first, tick, pose),
    second: scene.placement(:second, tick, pose),
    intruder: shot.intruder(scene.frame_at(tick), pole, shadow.cast(scene.lamp_at(tick), pole)),
  }
}

// The camera can see the pole or its shadow at this tick.
pub spec fn is_in_shot(scene: Scene, tick: Int, pose: Pose) -> Bool {
  shot.is_seen(scene.frame_at(tick), pose.silhouette())
    or shot.is_seen(scene.frame_at(tick), shadow.cast(scene.lamp_at(tick), pose.silhouette()))
}

// The sample says only what follows from where the boom really was.
pub spec fn is_faithful(scene: Scene, tick: Int, it: Sample) -> Bool {
  (it.intruder is not none) == is_in_shot(scene, tick, it.pose)
    and (it.intruder == :pole) == shot.is_seen(scene.frame_at(tick), it.pose.silhouette())
    and it.first == scene.placement(:first, tick, it.pose)
    and it.second == scene.placement(:second, tick, it.pose)
}

// The first sample is of the scene's tick `start`.
pub type Take {
  pub readonly scene: Scene,
  pub readonly start: Size,
  pub readonly samples: List<Sample>,
}
  claim @start + @samples.size <= @scene.ticks
  claim every i in 0..@samples.size { is_faithful(@scene, @start + i, @samples[i]) }

pub fn Take.new(take scene: Scene, start: Size = 0) -> Take {
  proved require start <= scene.ticks
  claim identical(result.scene, scene) and result.start == start and result.samples.is_empty()

  Take { scene, start, samples: [] }
}

// The tick after the last that was recorded.
pub fn Take.end(self) -> Size { @start + @samples.size }

pub fn Take.is_pickup(self) -> Bool { @start > 0 }

// The line that a pickup was rolled from. A take that started with the scene has none.
pub fn Take.pickup_line(self) -> Size? {
  if @is_pickup() { @scene.passage_at(@start) } else { none }
}

// It has run to the end of the scene.
pub fn Take.is_complete(self) -> Bool {
  claim result == (@start + @samples.size >= @scene.ticks)

  @end() == @scene.ticks
}

// What was caught at a tick of the scene, if the take was rolling then.
pub fn Take.sample_at(self, tick: Int) -> Sample? {
  claim (result is not none) == (@start <= tick < @end())
  claim if result is some(it) {
    identical(it, @samples[tick - @start]) and is_faithful(@scene, tick, it)
  }

  if @start <= tick < @end() { @samples[tick - @start] } else { none }
}

// It's the same take, with nothing changed but perhaps more ticks at its end.
pub spec fn Take.goes_on_from(self, earlier: Take) -> Bool {
  identical(@scene, earlier.scene)
    and @start == earlier.start
    and earlier.samples.size <= @samples.size
    and every i, it in earlier.samples { identical(@samples[i], it) }
}

// Adds the next tick, unless the scene is over.
pub fn Take.record(edit self, pose: Pose, rumble: Percent) {
  claim @end() == min(old @end() + 1, @scene.ticks)
  claim @goes_on_from(old self)
  claim if not old @is_complete() {
    identical(@samples[old @samples.size].pose, pose)
      and @samples[old @samples.size].rumble == rumble
  }

  if @is_complete() { return }
  @samples.push(sample(@scene, @end(), pose, rumble))
}

pub fn Take.is_spoiled(self) -> Bool {
  claim result == any i in 0..@samples.size { is_in_shot(@scene, @start + i, @samples[i].pose) }

  @samples.any(it => it.intruder is not none)
}

// It recorded all of a line's passage, with no dip anywhere in that.
pub fn Take.covers(self, index: Size) -> Bool {
  proved require index < @scene.lines.size
  claim result == every tick in @scene.passage_start(index)..@scene.passage_end(index) {
    @start <= tick < @end() and not is_in_shot(@scene, tick, @samples[tick - @start].pose)
  }

  for tick in @scene.passage_start(index)..@scene.passage_end(index) {
    it = @sample_at(tick) else return false
    if it.intruder is not none { return false }
  }

  true
}

// An unbroken stay in the frame, from the tick `start` up to the tick `end`.
pub data Dip { intruder: Intruder, start: Size, end: Size }

// A dip starts at this tick, or passes from the shadow to the pole or back.
pub fn Take.has_new_intruder_at(self, tick: Int) -> Bool {
  intruder = @sample_at(tick)?.intruder else return false
  @sample_at(tick - 1)?.intruder != intruder
}

pub fn Take.dips(self) -> List<Dip> {
  // Every tick in a dip is spoiled, and no spoiled tick is left out.
  claim every dip in result {
    @start <= dip.start < dip.end <= @end()
      and every tick in dip.start..dip.end { @samples[tick - @start].intruder is not none }
  }

  claim result.sum(dip => dip.end - dip.start) == @samples.count(it => it.intruder is not none)

  // An unbroken stay is listed once, so there's a clean tick between any two.
  claim every i in 1..result.size { result[i - 1].end < result[i].start }

  // It's blamed on the pole if that was in at any moment, and otherwise on the shadow.
  claim every dip in result {
    (dip.intruder == :pole)
      == any tick in dip.start..dip.end { @samples[tick - @start].intruder == :pole }
  }

  claim every dip in result { @has_new_intruder_at(dip.start) }

  var dips = List<Dip>()
  for i, it in @samples {
    intruder = it.intruder else continue
    tick = @start + i
    if dips.last()?.end == tick {
      edit dip = dips[dips.size - 1]
      dip.end += 1
      if intruder == :pole { dip.intruder = :pole }
    } else {
      dips.push(Dip { intruder, start: tick, end: tick + 1 })
    }
  }

  dips
}
