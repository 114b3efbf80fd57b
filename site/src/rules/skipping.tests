// The numbered cases are those of the ticket that asked for "Skip waits".
import ../scenes/terrace
import ./boom { Controls }
import ./geometry { point }
import ./grading
import ./session { Session }

fn at(x: F64, y: F64) -> Controls {
  var controls = Controls()
  controls.aim_at(point(x, y))
  controls
}

// Shoots a take of The Terrace with the switch on, and waits for its playback to start.
fn shot(controls: Controls, line: Size = 0, last_tick: Int = 2099) -> Session {
  var session = Session(terrace.scene(), controls)
  session.set_skipping(true)
  session.roll(line: line)
  while session.tick < last_tick { session.advance(controls) }
  session.cut()
  while session.phase != :playback { session.advance(controls) }
  session
}

// Plays on until it stops, and gives each run of ticks as its first and the one after its last.
fn watch(edit session: Session) -> List<(Int, Int)> {
  var runs = List<(Int, Int)>()
  while not session.is_paused {
    if runs.last()?.1 != session.tick { runs.push((session.tick, session.tick)) }
    runs[runs.size - 1].1 += 1
    session.advance(Controls())
  }

  runs
}

const every_line: List<(Int, Int)> = [
  (81, 269),
  (333, 525),
  (585, 742),
  (801, 988),
  (1065, 1240),
  (1317, 1496),
  (1557, 1688),
  (1761, 1912),
]

test "case 1: a whole take is shot as before, and plays back without its waits" {
  var session = shot(at(350.0, 105.0))
  report = grading.report(session.recording)
  expect session.recording.samples.size == 2100 and report.verdict == :clean(0)
  expect report.marks.map(mark => Int(mark.score)) == [80, 22, 87, 5, 34, 6, 6, 5]
  expect watch(edit session) == every_line and session.tick == 2099
  session.play_or_pause()
  expect watch(edit session) == every_line
  session.play_take(1)
  expect session.tick == 81
}

test "case 2: a pause shows any tick, and the switch works in the middle of playback" {
  var session = shot(at(350.0, 105.0))
  session.play_or_pause()
  session.seek(300)
  session.advance(Controls())
  session.set_skipping(true)
  expect session.tick == 300
  session.play_or_pause()
  for tick in 333..540 {
    expect session.tick == tick
    if tick == 400 { session.set_skipping(false) }
    session.advance(Controls())
  }

  session.set_skipping(true)
  expect (session.tick, session.is_paused) == (585, false)
}

test "seeking into a wait while playing skips the rest of it, and the last leads to the end" {
  var session = shot(at(350.0, 105.0))
  session.seek(300)
  expect (session.tick, session.is_paused) == (333, false)
  session.seek(2000)
  expect (session.tick, session.is_paused) == (2099, true)
  session.seek(2000)
  session.play_or_pause()
  expect (session.tick, session.is_paused) == (2099, true)
}

test "cases 3 and 4: a pickup counts only its own lines, and the edit counts them all" {
  var session = shot(at(470.0, 115.0), line: 6)
  expect watch(edit session) == [(1557, 1688), (1761, 1912)] and session.tick == 2099
  expect session.rushes.edit_report().verdict == :unfinished(2, 8)
  session.play_edit()
  expect watch(edit session) == every_line and session.tick == 2099
  session.play_edit()
  while not session.is_paused {
    expect (session.sample() is none) == (session.tick < 1481)
    session.advance(Controls())
  }
}

test "case 5: a take that's cut short keeps what it has of its lines, or else plays whole" {
  (last_tick, runs) = each<(Int, List<(Int, Int)>)>(
    (449, [(81, 269), (333, 450)]),
    (49, [(0, 50)]),
    (0, [(0, 1)]),
    (95, [(0, 96)]),
    (96, [(81, 97)]),
    (260, [(81, 261)]),
    (269, [(81, 269)]),
    (347, [(81, 269)]),
    (348, [(81, 269), (333, 349)]),
  )
  var session = shot(at(350.0, 105.0), last_tick: last_tick)
  expect watch(edit session) == runs and session.tick == last_tick
}

test "a dip in a wait is played, but doesn't hold up the edit" {
  // The boom dips before the first line, between the two, and after the second.
  var session = Session(terrace.scene(), at(350.0, 105.0))
  session.set_skipping(true)
  session.roll()
  while session.phase != :playback {
    is_low = [0, 265, 520].any(start => start <= session.tick < start + 15)
    session.advance(at(350.0, if is_low { 160.0 } else { 105.0 }))
    if session.tick == 590 { session.cut() }
  }

  dips = session.recording.dips().map(dip => (Int(dip.start), Int(dip.end)))
  expect dips.size == 3 and 0 < dips[0].0 and 269 < dips[1].0 and 525 < dips[2].0
  expect watch(edit session) == [dips[0], (81, 269), dips[1], (333, 525), dips[2]]
  session.play_edit()
  expect watch(edit session) == every_line
}
