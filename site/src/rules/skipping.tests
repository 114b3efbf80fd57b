// Which ticks playback plays with "Skip waits" on.
import ../scenes/terrace
import ./boom { Controls }
import ./fixtures { aimed_at, every_line }
import ./grading
import ./scene { Line, Scene }
import ./session { Session }

// Shoots a take of The Terrace with the switch on, and waits for its playback to start.
fn shot(controls: Controls, line: Size = 0, last_tick: Int = 2099) -> Session {
  var session = Session(terrace.scene(), controls)
  session.set_skipping(true)
  session.roll(line: line)
  while session.tick() < last_tick { session.advance(controls) }
  session.cut()
  while session.phase != :playback { session.advance(controls) }
  session
}

// Plays on until it stops, and gives each run of ticks as its first and the one after its last.
fn watch(edit session: Session) -> List<(Int, Int)> {
  var runs = List<(Int, Int)>()
  while not session.playhead.is_paused {
    if runs.last()?.1 != session.tick() { runs.push((session.tick(), session.tick())) }
    runs[runs.size - 1].1 += 1
    session.advance(Controls())
  }

  runs
}

test "a whole take records every tick, and plays back without its waits" {
  var session = shot(aimed_at(350.0, 105.0))
  report = grading.report(session.recording)
  expect session.recording.samples.size == 2100 and report.verdict == :clean(0)
  expect report.line_grades.map(each => Int(each.score)) == [80, 22, 87, 5, 34, 6, 6, 5]
  expect watch(edit session) == every_line and session.tick() == 2099
  session.play_or_pause()
  expect watch(edit session) == every_line
  session.play_take(1)
  expect session.tick() == 81
}

test "a pause shows any tick, and the switch works in the middle of playback" {
  var session = shot(aimed_at(350.0, 105.0))
  session.play_or_pause()
  session.seek(300)
  session.advance(Controls())
  session.set_skipping(true)
  expect session.tick() == 300
  session.play_or_pause()
  for tick in 333..540 {
    expect session.tick() == tick
    if tick == 400 { session.set_skipping(false) }
    session.advance(Controls())
  }

  session.set_skipping(true)
  expect (session.tick(), session.playhead.is_paused) == (585, false)
}

test "seeking into a wait while playing skips the rest of it, and the last leads to the end" {
  var session = shot(aimed_at(350.0, 105.0))
  session.seek(300)
  expect (session.tick(), session.playhead.is_paused) == (333, false)
  session.seek(2000)
  expect (session.tick(), session.playhead.is_paused) == (2099, true)
  session.seek(2000)
  session.play_or_pause()
  expect (session.tick(), session.playhead.is_paused) == (2099, true)
}

test "a pickup counts only its own lines, and the edit counts them all" {
  var session = shot(aimed_at(470.0, 115.0), line: 6)
  expect watch(edit session) == [(1557, 1688), (1761, 1912)] and session.tick() == 2099
  expect session.rushes.edit_report().verdict == :unfinished(2, 8)
  session.play_edit()
  expect watch(edit session) == every_line and session.tick() == 2099
  session.play_edit()
  while not session.playhead.is_paused {
    expect (session.sample() is none) == (session.tick() < 1481)
    session.advance(Controls())
  }
}

test "a take that's cut short keeps what it has of its lines, or else plays whole" {
  (last_tick, runs) = each<(Int, List<(Int, Int)>)>(
    (449, [(81, 269), (333, 450)]),
    (49, [(0, 50)]),
    (0, [(0, 1)]),
    (95, [(0, 96)]),
    (96, [(81, 97)]),
    (260, [(81, 261)]),
    (269, [(81, 269)]),
    (347, [(81, 269)]),
    (348, [(81, 269), (333, 349)]),
  )
  var session = shot(aimed_at(350.0, 105.0), last_tick: last_tick)
  expect watch(edit session) == runs and session.tick() == last_tick
}

test "a dip in a wait is played, but doesn't hold up the edit" {
  // The boom dips before the first line, between the two, and after the second.
  var session = Session(terrace.scene(), aimed_at(350.0, 105.0))
  session.set_skipping(true)
  session.roll()
  while session.phase != :playback {
    is_low = [0, 265, 520].any(start => start <= session.tick() < start + 15)
    session.advance(aimed_at(350.0, if is_low { 160.0 } else { 105.0 }))
    if session.tick() == 590 { session.cut() }
  }

  dips = session.recording.dips().map(dip => (Int(dip.start), Int(dip.end)))
  expect dips.size == 3 and 0 < dips[0].0 and 269 < dips[1].0 and 525 < dips[2].0
  expect watch(edit session) == [dips[0], (81, 269), dips[1], (333, 525), dips[2]]
  session.play_edit()
  expect watch(edit session) == every_line
}

// Three short lines, with gaps on both sides of two margins' length.
fn short_scene(gaps: [u8; 4]) -> Scene {
  said = terrace.scene().lines[0]
  var lines = List<Line>(), tick = 0
  for gap in gaps[..3] {
    tick += Int(gap % 50) + 5
    lines.push(Line { ..said, start: tick - 5, end: tick })
  }

  Scene { ..terrace.scene(), lines, ticks: tick + Int(gaps[3] % 50) + 1 }
}

// The ticks that README.md says are played, with those of the dips.
fn modeled_ticks(session: Session) -> List<Int> {
  (it, is_edit) = (session.recording, session.is_edit_chosen)
  (first, size) = if is_edit { (0, it.scene.ticks) } else { (it.start, it.samples.size) }
  had = List.filled_by(size, i => first + i)
  lines = it.scene.lines.filter(line => had.any(tick => line.start <= tick < line.end))
  if lines.is_empty() { return had }
  var kept = Set<Int>()
  for line in lines {
    for tick in line.start - 15..line.end + 15 { kept.add(tick) }
  }

  for dip in it.dips() {
    for tick in dip.start..dip.end {
      if not is_edit { kept.add(tick) }
    }
  }

  had.filter(tick => kept.has(tick))
}

test "playback matches a slow model, and draws every dip at any frame rate" (
  gaps: [u8; 4],
  line: u8,
  length: u8,
  dip: u8,
  is_edit: Bool,
  frame: u8,
) {
  var session = Session(short_scene(gaps), aimed_at(350.0, 105.0))
  session.set_skipping(true)
  session.roll(line: line % 3)
  while session.phase != :playback {
    is_low = 0 <= session.tick() - Int(dip) + 30 < 15
    session.advance(aimed_at(350.0, if is_low { 160.0 } else { 105.0 }))
    if session.recording.samples.size > length { session.cut() }
  }

  if is_edit { session.play_edit() }
  var slow = copy session, drawn = Set.of([session.tick()])
  played = watch(edit session).flat_map(((from, end)) => List.filled_by(end - from, i => from + i))
  expect played == modeled_ticks(session) and session.tick() == session.reel().end_tick() - 1

  while not slow.playhead.is_paused {
    slow.advance_frame(slow.position(), List.filled(frame % 15 + 1, Controls()))
    drawn.add(slow.tick())
  }

  expect drawn.all(tick => played.has(tick) or tick == session.tick())
  expect is_edit or slow.recording.dips().all(it => drawn.has(it.start))
}

type Step = roll(u8) | rehearse(u8) | cut | choose_edit | wait(ticks: u8, dips: Bool)

test "however the switch is flipped, the same is shot and rehearsed" (
  gaps: [u8; 4],
  steps: List<(Step, Bool)>,
) {
  var pair = List.filled(2, Session(short_scene(gaps), Controls()))
  for (step, is_on) in steps {
    pair[1].set_skipping(is_on)
    for edit session in pair {
      match step {
        :roll(line) => session.roll(line: line % 3)
        :rehearse(line) => session.rehearse(line: line % 3)
        :cut => session.cut()
        :choose_edit => session.play_edit()
        :wait(ticks, dips) => for _ in 0..ticks {
          session.advance(aimed_at(350.0, if dips { 160.0 } else { 105.0 }))
        }
      }
    }

    expect pair[0].rushes == pair[1].rushes and pair[0].recording == pair[1].recording
    expect pair[0].phase == pair[1].phase
    expect pair[0].phase == :playback or pair[0].tick() == pair[1].tick()
  }
}
