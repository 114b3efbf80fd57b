import ../scenes/terrace
import ./fixtures { parked_take }
import ./geometry { point }
import ./hearing { Placement }
import ./pose { Pose }
import ./scene { Scene }

const on_mic = Placement { distance: 40, off_axis: 0, off_face: 90 }
const far = Placement { ..on_mic, distance: 112 }
const sideways = Placement { ..on_mic, off_axis: 90 }

fn mounted_at(x: F64, y: F64) -> Pose { Pose { mount: point(x, y) } }

// The first actor is heard from `first`, and the second not at all well.
fn samples(count: Size, first: Placement, rumble: Percent = 0) -> List<Sample> {
  pose = mounted_at(0.0, 0.0)
  List.filled(count, Sample { pose, rumble, first, second: sideways, intruder: none })
}

fn from_the_top(samples: [Sample]) -> Footage { Footage { start: 0, samples } }

// This is spoken from tick 10 up to tick 30.
fn short_line() -> Line {
  Line { ..scene.line(:first, 0.0, "Oh."), start: 10, end: 30 }
}

fn graded(heard: [Sample]) -> LineGrade { from_the_top(heard).line_grade(short_line()) }

test "a line is graded on its own ticks and its own speaker" {
  heard = samples(10, sideways) + samples(20, on_mic) + samples(10, sideways)
  expect graded(heard) == LineGrade { score: 100, grade: :crisp, fault: none }
  expect from_the_top(heard).line_grade(Line { ..short_line(), role: :second }).score == 20
}

test "a line's grade names what hurt the line most" {
  expect graded(samples(30, far)) == LineGrade { score: 50, grade: :muddy, fault: :distance }
  expect graded(samples(30, sideways)) == LineGrade { score: 20, grade: :lost, fault: :aim }
  expect graded(samples(30, on_mic, rumble: 40))
    == LineGrade { score: 70, grade: :clear, fault: :rumble }
  expect graded(samples(20, on_mic)) == LineGrade { score: 50, grade: :muddy, fault: :cut }
}

test "of several faults, the worst is named" {
  // The level is 50 from far away. Aim gives 68 at 45 degrees, and a rumble of 40 or 80 leaves 70
  // or 40.
  expect graded(samples(30, Placement { ..far, off_axis: 45 }, rumble: 40)).fault == :distance
  expect graded(samples(30, Placement { ..far, off_axis: 90 }, rumble: 80)).fault == :aim
  expect graded(samples(30, Placement { ..far, off_axis: 45 }, rumble: 80)).fault == :rumble
}

test "a line that was lost anyway isn't blamed on a cut at its last tick" {
  expect graded(samples(29, sideways)) == LineGrade { score: 19, grade: :lost, fault: :aim }
}

test "the grades change at 45, 68 and 85" {
  expect [Grade.of(44), Grade.of(45), Grade.of(67)] == [:lost, :muddy, :muddy]
  expect [Grade.of(68), Grade.of(84), Grade.of(85)] == [:clear, :clear, :crisp]
}

test "each word is graded on its own" {
  line = scene.line(:first, 0.0, "No. Yes.")
  heard = samples(30, sideways) + samples(60, on_mic)
  expect line.speech.words.map(word => from_the_top(heard).word_grade(line, word))
    == [:lost, :crisp]

  // "No." lasts 17 ticks, so catching only its first 8 gives (8 * 100 + 9 * 20) / 17, which is 57.
  fading = samples(8, on_mic) + samples(60, sideways)
  expect from_the_top(fading).word_grade(line, line.speech.words[0]) == :muddy
}

test "a take that's cut at once still grades every line, and isn't spoiled" {
  result = report(parked_take(mounted_at(300.0, 60.0), until: 0))
  expect result.line_grades == List.filled(8, LineGrade { score: 0, grade: :lost, fault: :cut })
  expect result.verdict == :cut_short
}

test "hopeless sound doesn't spoil a take" {
  expect report(parked_take(mounted_at(160.0, 30.0))).verdict == :clean(0)
}

test "a spoiled take's lines are graded like any other's" {
  result = report(parked_take(mounted_at(310.0, 135.0)))
  expect result.verdict == :spoiled and result.line_grades[0].grade != :lost
}

test "an interruption's grade is never stamped on the line that it interrupts" {
  // The microphone points straight down at Anton's mouth from 57 cm, and is far from Vera.
  (speech, interruption) =
    (Line { ..short_line(), end: 60 }, Line { ..short_line(), role: :second })
  var it = Take(Scene { ..terrace.scene(), lines: [speech, interruption] })
  for _ in 0..59 {
    it.record(mounted_at(265.0, 100.0), 0)
    expect grades_so_far(it) == []
  }

  it.record(mounted_at(265.0, 100.0), 0)
  expect grades_so_far(it).map(each => each.grade) == [:crisp, :lost]
}

test "a pickup grades its lines and their words as a whole take does" {
  (whole, line) = (parked_take(mounted_at(470.0, 100.0), until: 1000), terrace.scene().lines[3])
  pickup = parked_take(mounted_at(470.0, 100.0), from: 727, until: 1000)
  expect grade_in(pickup, line) == grade_in(whole, line) and grade_in(pickup, line).score > 20
  expect grades_so_far(pickup).map(each => each.fault == :absent) == [true, true, true, false]
  expect word_grades(pickup, line) == word_grades(whole, line)
}
