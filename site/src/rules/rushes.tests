import ../scenes/terrace
import ./boom { Boom, Twist }
import ./fixtures { aimed_at, parked_take }
import ./geometry { point }
import ./grading { Stars, Verdict }
import ./pose { Pose }
import ./recording { Dip }
import ./scene { Line }

fn resting_at(x: F64, y: F64, twist: Twist) -> Pose { Boom(aimed_at(x, y, twist: twist)).pose() }

fn rushes_of(takes: [Take]) -> Rushes {
  var rushes = Rushes(takes[0].scene)
  for it in takes { rushes.keep(it) }
  rushes
}

fn scores(report: Report) -> List<Int> { report.line_grades.map(each => Int(each.score)) }

// The number of each line's take, or 0.
fn Rushes.numbers(self) -> List<Int> {
  @sources.map(source => source.map(index => index + 1) else 0)
}

fn Rushes.rating(self) -> (Verdict, Int) { (@edit_report().verdict, @edit_report().score()) }

test "the edit takes each line from the best take that covers it" {
  set_time_limit(120s)
  var rushes =
    rushes_of([parked_take(resting_at(350.0, 105.0, -2)), parked_take(resting_at(385.0, 105.0, 2))])
  expect rushes.takes.map(it => scores(grading.report(it)))
    == [[80, 22, 87, 5, 34, 6, 6, 5], [12, 83, 24, 43, 65, 37, 56, 33]]
  expect rushes.numbers() == [1, 2, 1, 2, 2, 2, 2, 2] and rushes.rating() == (:clean(0), 60)

  rushes.keep(parked_take(resting_at(470.0, 120.0, 2)))
  expect scores(grading.report(rushes.takes[2])) == [5, 9, 7, 68, 13, 100, 47, 88]
  expect rushes.takes[2].dips() == [Dip { intruder: :pole, start: 891, end: 1183 }]
  expect scores(rushes.edit_report()) == [80, 83, 87, 43, 65, 100, 56, 88]
  expect rushes.numbers() == [1, 2, 1, 2, 2, 3, 2, 3] and rushes.rating() == (:clean(0), 75)
  for tick in 0..2100 {
    expect rushes.edit_at(tick) is some(it) and it.intruder is none
  }

  rushes.keep(parked_take(resting_at(470.0, 115.0, 2), from: 727, until: 973))
  expect scores(grading.report(rushes.takes[3])) == [0, 0, 0, 68, 0, 0, 0, 0]
  expect rushes.numbers() == [1, 2, 1, 4, 2, 3, 2, 3] and rushes.rating() == (:clean(1), 78)

  rushes.keep(parked_take(resting_at(470.0, 115.0, -2), from: 1481))
  expect scores(grading.report(rushes.takes[4]))[6..] == [95, 40]
  rushes.keep(parked_take(resting_at(350.0, 105.0, -2)))
  expect rushes.numbers() == [1, 2, 1, 4, 2, 3, 5, 3] and rushes.rating() == (:clean(1), 83)
}

test "the passages that a dip touches are missing" {
  rushes = rushes_of([parked_take(resting_at(470.0, 120.0, 2))])
  report = rushes.edit_report()
  expect report.verdict == :unfinished(6, 8)
  expect report.line_grades[3..5]
    == List.filled(2, LineGrade { score: 0, grade: :lost, fault: :uncovered })
  for tick in 0..2100 {
    expect (rushes.edit_at(tick) is none) == (727 <= tick < 1225)
  }
}

test "the last passage runs to the scene's last tick" {
  (until, covered) = each((2000, 0), (2099, 0), (2100, 1))
  rushes = rushes_of([parked_take(resting_at(470.0, 100.0, 2), from: 1673, until: until)])
  expect rushes.edit_report().verdict == :unfinished(covered, 8)
}

test "a dip between two lines is in the second one's passage" {
  (start, end, numbers) = each(
    (270, 330, [1, 0, 1, 1, 1, 1, 1, 1]),
    (253, 254, [0, 1, 1, 1, 1, 1, 1, 1]),
    (254, 255, [1, 0, 1, 1, 1, 1, 1, 1]),
  )
  var it = Take(terrace.scene())
  for tick in 0..2100 {
    it.record(resting_at(350.0, if start <= tick < end { 160.0 } else { 105.0 }, -2), 0)
  }

  expect it.dips() == [Dip { intruder: :pole, start, end }]
  expect rushes_of([it]).numbers() == numbers
}

// Three lines, whose passages are each four ticks long.
fn tiny_scene() -> Scene {
  said = terrace.scene().lines[0]
  lines = [(1, 4), (6, 8), (9, 11)].map(((start, end)) => Line { ..said, start, end })
  Scene { ..terrace.scene(), lines, ticks: 12 }
}

// Few places make for many ties, and each take has its own flex, so that it can be told apart.
data Plan { from: u8, length: u8, place: u8, dip: u8 }

fn Plan.shoot(self, scene: Scene, number: Int) -> Take {
  var it = Take(scene, start: @from % 3 * 4)
  for _ in 0..=@length % 16 {
    y = if it.end() == @dip % 24 { 160.0 } else { 100.0 }
    it.record(
      Pose { mount: point(265.0 + 30.0 * F64(@place % 3), y), flex: F64(number % 50) / 10.0 },
      0,
    )
  }

  it
}

test "the edit matches a slow model, which looks through all the takes again" (plans: List<Plan>) {
  var rushes = Rushes(tiny_scene())
  for number, plan in plans { rushes.keep(plan.shoot(rushes.scene, number)) }
  for line in 0..3 {
    (from, until) = (line * 4, line * 4 + 4)
    ranked = rushes.takes
      .filter(it => it.start <= from and until <= it.start + it.samples.size)
      .filter(it => it.dips().all(dip => dip.end <= from or until <= dip.start))
      .sorted_by(it => -grading.report(it).line_grades[line].score)
    best = ranked.first()
    expect rushes.edit_report().line_grades[line]
      == (best.map(it => grading.report(it).line_grades[line])
        else LineGrade { score: 0, grade: :lost, fault: :uncovered })
    for tick in from..until {
      expect rushes.edit_at(tick) == best.map(it => it.samples[tick - it.start])
    }
  }
}
