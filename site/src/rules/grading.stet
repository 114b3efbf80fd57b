// Grades each line of a take by how clearly it was caught, and gives the verdict on the whole.
import ./clock { tick_at }
import ./hearing { Percent, steadiness }
import ./recording { Sample, Take }
import ./scene { Line }
import ./speech { Word }

pub table Grade | label: Str {
  lost          | "Lost"
  muddy         | "Muddy"
  clear         | "Clear"
  crisp         | "Crisp"
}

pub table Grade.of(score: Percent) -> Grade {
  85..=100 => :crisp
  68..=84  => :clear
  45..=67  => :muddy
  else     => :lost
}

// The grades and their stars are those that README.md gives.
pub proof fn grades_follow_the_score(score: Percent) {
  claim (Grade.of(score) == :crisp) == (score >= 85)
  claim (Grade.of(score) == :clear) == (68 <= score < 85)
  claim (Grade.of(score) == :muddy) == (45 <= score < 68)
  claim [Int(Grade.crisp), Int(Grade.clear), Int(Grade.muddy), Int(Grade.lost)] == [3, 2, 1, 0]
}

// What hurt a line most.
pub table Fault | label: Str {
  distance      | "too far away"
  aim           | "off mic"
  rumble        | "pole rumble"
  cut           | "cut before its end"
  absent        | "not in this take"
  uncovered     | "no clean take"
}

// How one line came out: its score, the grade that this earns, and why it isn't better.
pub data LineGrade { score: Percent, grade: Grade, fault: Fault? }

// What the grades need of a take: its samples, and the scene's tick at which they start, which is
// after 0 in a pickup. Other files pass the whole take, so they can't get the two out of step.
data Footage { start: Size, samples: [Sample] }

fn footage_of(it: Take) -> Footage { Footage { start: it.start, samples: it.samples } }

spec fn Footage.end(self) -> Int { @start + @samples.size }

// The samples of the ticks from `start` up to `end`, as far as the take got.
fn Footage.recorded(self, start: Size, end: Size) -> [Sample] {
  proved require @start <= start
  claim result.size == max(0, min(end, @end()) - start)
  claim every i in 0..result.size { identical(result[i], @samples[start - @start + i]) }

  @samples[min(start - @start, @samples.size)..min(max(start, end) - @start, @samples.size)]
}

// The average clarity over some ticks of a line. Those that weren't recorded count as silence.
fn Footage.score(self, line: Line, start: Size, end: Size) -> Percent {
  proved require @start <= start
  require start < end

  @recorded(start, end).sum(it => it.clarity(line)) / (end - start)
}

// A line's grade in a take. One from before a pickup began isn't in it.
pub fn grade_in(it: Take, line: Line) -> LineGrade {
  claim result
    == if line.start < it.start {
      LineGrade { score: 0, grade: :lost, fault: :absent }
    } else {
      Footage { start: it.start, samples: it.samples }.line_grade(line)
    }

  if line.start < it.start { return LineGrade { score: 0, grade: :lost, fault: :absent } }
  footage_of(it).line_grade(line)
}

fn Footage.line_grade(self, line: Line) -> LineGrade {
  proved require @start <= line.start
  spec heard = @recorded(line.start, line.end)
  claim result.score == heard.sum(it => it.clarity(line)) / (line.end - line.start)
  claim result.grade == Grade.of(result.score)

  // A line that was never recorded earns nothing, and one that was caught well all the way
  // through is never less than crisp.
  claim if @end() <= line.start { result.grade == :lost }
  claim if @end() >= line.end and every it in heard { it.clarity(line) >= 85 } {
    result.grade == :crisp
  }

  // Every line that isn't crisp is given a reason, and it's never one that did no harm.
  claim (result.fault is none) == (result.grade == :crisp)
  claim result.fault is none | some(:distance | :aim | :rumble | :cut)
  claim if result.fault == :cut { @end() < line.end }
  claim if @end() <= line.start { result.fault == :cut }
  claim if result.fault == :distance {
    any it in heard { it.placement(line.role).level(line.delivery) < 100 }
  }

  claim if result.fault == :rumble {
    any it in heard { it.rumble > 0 }
  }

  claim if result.fault == :aim {
    any it in heard { it.placement(line.role).brightness() < 100 }
  }

  // Of several, it's the one that cost the most.
  claim if result.fault is some(fault) {
    every other: Fault { cost(other, heard, line) <= cost(fault, heard, line) }
  }

  average = @score(line, line.start, line.end)
  grade = Grade.of(average)

  proof a_faultless_line_is_crisp(heard, line)
  LineGrade {
    score: average,
    grade,
    fault: if grade == :crisp { none } else { worst_fault(@recorded(line.start, line.end), line) },
  }
}

// What a fault would take from a line if it were the only one, out of 100 for each tick.
spec fn cost(fault: Fault, heard: [Sample], line: Line) -> Int {
  match fault {
    :distance => 100 * heard.size - heard.sum(it => it.placement(line.role).level(line.delivery))
    :aim => 100 * heard.size - heard.sum(it => it.placement(line.role).brightness())
    :rumble => 100 * heard.size - heard.sum(it => steadiness(it.rumble))
    :cut => 100 * (line.end - line.start - heard.size)
    :absent | :uncovered => 0
  }
}

// So a line that isn't crisp has a fault that cost it something.
proof fn a_faultless_line_is_crisp(heard: [Sample], line: Line) {
  claim if every fault: Fault { cost(fault, heard, line) <= 0 } {
    heard.sum(it => it.clarity(line)) >= 85 * (line.end - line.start)
  }
}

// The grades to stamp on a take that's still rolling. They're in the script's order, and stop at
// the first line that isn't over.
pub fn grades_so_far(it: Take) -> List<LineGrade> {
  spec lines = it.scene.lines
  claim result.size <= lines.size
  claim every i, stamp in result { lines[i].end <= it.end() and stamp == grade_in(it, lines[i]) }

  claim if result.size < lines.size { it.end() < lines[result.size].end }

  finished = it.scene.lines.find_where(line => it.end() < line.end) else it.scene.lines.size
  it.scene.lines[..finished].map(line => grade_in(it, line))
}

// A line never gets two grades: the grade that's stamped during a take is the one in its report,
// however the take goes on.
pub proof fn a_stamp_is_final(so_far: Take, finished: Take) {
  require finished.goes_on_from(so_far)
  claim every i, stamp in grades_so_far(so_far) { stamp == report(finished).line_grades[i] }
}

fn worst_fault(heard: [Sample], line: Line) -> Fault {
  level = heard.sum(it => it.placement(line.role).level(line.delivery))
  brightness = heard.sum(it => it.placement(line.role).brightness())
  quiet = heard.sum(it => steadiness(it.rumble))
  missed = line.end - line.start - heard.size
  if 100 * missed > 100 * heard.size - min(quiet, min(level, brightness)) { return :cut }
  if quiet < min(level, brightness) { return :rumble }
  if brightness < level { :aim } else { :distance }
}

// How well each word came through, for showing where a line went wrong.
pub fn word_grades(it: Take, line: Line) -> List<Grade> {
  line.speech.words.map(word => footage_of(it).word_grade(line, word))
}

fn Footage.word_grade(self, line: Line, word: Word) -> Grade {
  start = tick_at(word.start)
  if start < @start { return :lost }
  Grade.of(@score(line, start, max(start + 1, tick_at(word.end))))
}

pub type Stars = Int where 0 <= it <= 3

// Only an edit can be unfinished, and a finished one is clean.
pub type Verdict =
  | spoiled
  | cut_short
  | pickup
  | unfinished(covered: Size, lines: Size)
  | clean(stars: Stars)

// `line_grades` has one for each line of the scene, in the script's order.
pub data Report { line_grades: List<LineGrade>, verdict: Verdict }

pub fn report(it: Take) -> Report {
  // Every scripted line gets exactly one grade, which is its own, however the take went.
  claim result.line_grades.size == it.scene.lines.size
  claim every i, line in it.scene.lines { result.line_grades[i] == grade_in(it, line) }

  // A take is spoiled if the pole or its shadow was in the frame, and by nothing else.
  claim (result.verdict == :spoiled) == any i in 0..it.samples.size {
    recording.is_in_shot(it.scene, it.start + i, it.samples[i].pose)
  }

  // Any other that began partway through the scene is a pickup, however far it ran.
  claim (result.verdict == :pickup) == (it.start > 0 and not it.is_spoiled())

  // Every other whole take is clean, and has just the stars that its worst line earns.
  claim (result.verdict is :clean(_))
    == (it.start == 0 and it.is_complete() and not it.is_spoiled())
  claim if result.verdict is :clean(stars) { is_worst_grade(stars, result.line_grades) }

  line_grades = it.scene.lines.map(line => grade_in(it, line))
  if it.is_spoiled() { return Report { line_grades, verdict: :spoiled } }
  if it.is_pickup() { return Report { line_grades, verdict: :pickup } }
  if not it.is_complete() { return Report { line_grades, verdict: :cut_short } }
  stars = stars_for(line_grades)
  Report { line_grades, verdict: :clean(stars) }
}

// A take is as good as its worst line: three stars for crisp, down to none for lost.
pub fn stars_for(line_grades: [LineGrade]) -> Stars {
  claim is_worst_grade(result, line_grades)

  line_grades.map(each => Int(each.grade)).min() else 3
}

pub spec fn is_worst_grade(stars: Int, line_grades: [LineGrade]) -> Bool {
  line_grades.all(each => Int(each.grade) >= stars)
    and (stars == 3 or line_grades.any(each => Int(each.grade) == stars))
}

// The average of the lines' scores.
pub fn Report.score(self) -> Percent {
  claim if @line_grades.size > 0 {
    0 <= @line_grades.sum(each => each.score) - result * @line_grades.size < @line_grades.size
  }

  @line_grades.sum(each => each.score) / max(1, @line_grades.size)
}
