import ../scenes/program { Title }
import ../scenes/terrace
import ./fixtures { aimed_at }
import ./grading

fn short_session() -> Session { Session(Scene { ..terrace.scene(), ticks: 100 }, Controls()) }

fn Session.run(edit self, ticks: Int, controls: Controls = Controls()) {
  for _ in 0..ticks { @advance(controls) }
}

const in_the_frame = aimed_at(345.0, 200.0)

test "a take runs from the slate to playback, and records each tick once" {
  var session = short_session()
  session.roll()
  session.run(179)
  expect session.phase == :slate
  session.run(100)
  expect session.phase == :rolling and session.recording.is_complete()
  session.run(82)
  expect (session.phase, session.tick(), session.playhead.is_paused) == (:playback, 0, false)
  session.run(500)
  expect (session.tick(), session.playhead.is_paused) == (99, true)
  session.play_or_pause()
  expect (session.tick(), session.playhead.is_paused) == (0, false)
}

test "a dip in rehearsal or under the slate doesn't spoil the take" {
  var session = short_session()
  session.rehearse()
  session.run(150, controls: in_the_frame)
  expect session.sample()?.intruder == :pole
  session.roll()
  session.run(20, controls: in_the_frame)
  session.run(270)
  expect session.phase == :wrap and not session.recording.is_spoiled()
}

test "rolling twice is one take, and one that's cut at the slate doesn't count" {
  var session = short_session()
  session.roll()
  session.run(200)
  session.roll()
  session.rehearse()
  expect (session.phase, session.take_number) == (:rolling, 1)
  session.cut()
  session.roll()
  session.cut()
  expect (session.phase, session.take_number) == (:playback, 1)
  expect session.playhead.is_paused and session.recording.samples.size == 21
}

test "a countdown that's cut before any take leaves the crew waiting" {
  var session = short_session()
  session.roll()
  session.cut()
  expect (session.phase, session.take_number) == (:ready, 0)
}

test "a dip that's over within a frame of the start is drawn, and again on a replay" {
  // The boom is lifted out of the frame just too late for "Action!".
  var session = short_session()
  session.roll()
  session.run(160, controls: in_the_frame)
  session.run(120)
  expect session.recording.dips() is [dip] and dip.start == 0 and dip.end < 15

  frame = List.filled(15, Controls())
  while session.phase != :playback { session.advance_frame(session.position(), frame) }
  expect session.sample()?.intruder == :pole
  while not session.playhead.is_paused { session.advance_frame(session.position(), frame) }
  drawn = session.position()
  session.play_or_pause()
  session.advance_frame(drawn, frame)
  expect session.sample()?.intruder == :pole
  session.advance_frame(session.position(), frame)
  expect session.tick() == 15
}

test "a dip at a take's first tick is drawn when it's chosen in place of one that waits there" {
  var session = short_session()
  session.roll()
  session.run(160, controls: in_the_frame)
  session.run(120)
  session.cut()
  session.roll()
  session.run(280)
  session.stand_by()
  drawn = session.position()
  session.play_take(1)
  session.advance_frame(drawn, List.filled(15, Controls()))
  expect session.sample()?.intruder == :pole
}

test "each take is kept, and any can be chosen except while shooting" {
  var session = short_session()
  for ticks in [200, 230] {
    session.roll()
    session.run(100)
    session.play_take(1)
    session.run(ticks - 100)
    session.play_take(1)
    session.cut()
  }

  expect session.rushes.takes.map(it => it.samples.size) == [21, 51] and session.take_number == 2
  session.play_take(1)
  session.run(500)
  expect (session.take_number, session.tick(), session.slate_number()) == (1, 20, 3)
}

test "a pickup records nothing of its countdown, and plays back from where it began" {
  // The eighth line's passage starts at tick 1673.
  var session = Session(terrace.scene(), aimed_at(470.0, 200.0))
  session.roll(line: 7)
  expect session.tick() == 1493 and session.sample()?.intruder == :pole
  session.run(179)
  expect session.phase == :slate
  session.run(427)
  expect (session.phase, session.tick(), session.recording.samples.size) == (:rolling, 2099, 427)
  session.run(82)
  expect (session.phase, session.tick()) == (:playback, 1673)

  report = grading.report(session.recording)
  expect report.verdict == :pickup and report.line_grades[7].score > 0
  expect report.line_grades[..7]
    == List.filled(7, grading.LineGrade { score: 0, grade: :lost, fault: :absent })

  session.seek(0)
  expect session.tick() == 1673
  session.run(500)
  session.play_or_pause()
  expect session.tick() == 1673
}

test "all through a countdown, the cue is the line that's rolled from" (title: Title) {
  scene = title.scene()
  for line in 0..scene.lines.size {
    var session = Session(scene, Controls())
    session.roll(line: line)
    while session.phase == :slate {
      expect session.cue() == line
      session.run(1)
    }

    expect session.cue() == line
  }
}

test "a rehearsal's lead-in still cues the line that's being spoken" {
  var session = Session(terrace.scene(), Controls())
  session.rehearse(line: 3)
  expect session.cue() == 2
}

test "a dip spoils a pickup, and is listed at the scene's own ticks" {
  var session = Session(terrace.scene(), in_the_frame)
  session.roll(line: 1)
  session.run(189, controls: in_the_frame)
  session.cut()
  expect grading.report(session.recording).verdict == :spoiled
  expect session.recording.dips() == [recording.Dip { intruder: :pole, start: 254, end: 264 }]
}

test "a rehearsal starts a second before its passage, and nothing starts from beyond the script" {
  var session = Session(terrace.scene(), Controls())
  session.roll(line: 8)
  session.rehearse(line: 8)
  expect session.phase == :ready
  session.rehearse(line: 3)
  expect (session.phase, session.tick()) == (:rehearsal, 667)
}

test "the edit plays from end to end whichever take was last, until a new one is rolled" {
  var session = Session(terrace.scene(), in_the_frame)
  session.play_edit()
  expect session.phase == :ready
  session.roll(line: 1)
  session.run(189, controls: in_the_frame)
  session.play_edit()
  expect session.phase == :rolling
  session.cut()

  // The take's dip isn't in the edit, so it doesn't hold it up.
  session.play_edit()
  session.advance_frame(session.position(), List.filled(300, Controls()))
  expect session.tick() == 300 and session.sample() is none
  session.run(2000)
  expect (session.tick(), session.playhead.is_paused) == (2099, true)

  session.rehearse(line: 7)
  session.cut()
  expect session.is_showing_edit() and session.tick() == 0
  session.roll()
  session.run(180)
  expect not session.is_edit_chosen and session.take_number == 2
}

type Step =
  | rehearse(u8)
  | roll(u8)
  | cut
  | pause
  | choose(u8)
  | choose_edit
  | seek(Int)
  | skip(Bool)
  | wait(ticks: u8, dips: Bool)

test "whatever the player does, there's something to show and a grade for each line" (
  steps: List<Step>,
) {
  // The scene has eight lines, each of which is twelve ticks long.
  said = terrace.scene().lines[0]
  lines = List.filled_by(8, i => scene.Line { ..said, start: 12 * i, end: 12 * i + 12 })
  var session = Session(Scene { ..terrace.scene(), lines, ticks: 100 }, Controls())
  for step in steps {
    match step {
      :rehearse(line) => session.rehearse(line: line % 9)
      :roll(line) => session.roll(line: line % 9)
      :choose_edit => session.play_edit()
      :cut => session.cut()
      :pause => session.play_or_pause()
      :choose(number) => session.play_take(number % 4)
      :seek(tick) => session.seek(tick)
      :skip(is_on) => session.set_skipping(is_on)
      :wait(ticks, dips) =>
        session.run(ticks, controls: if dips { in_the_frame } else { Controls() })
    }

    expect match session.sample() {
      some(it) => it.pose.mount.x.is_finite()
      none =>
        session.is_showing_edit() and session.rushes.edit_report().verdict is :unfinished(_, _)
    }

    expect session.rushes.edit_report().line_grades.size == 8
    expect grading.report(session.recording).line_grades.size == 8
  }
}
