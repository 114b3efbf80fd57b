import ./grading { Grade, LineGrade, Verdict }

fn report(verdict: Verdict, score: Percent) -> Report {
  Report { line_grades: [LineGrade { score, grade: Grade.of(score), fault: none }], verdict }
}

test "more stars beat a higher score, and a higher score settles a tie" {
  var bests = Bests {}
  bests.note("terrace", report(:clean(1), 80))
  bests.note("terrace", report(:clean(2), 70))
  bests.note("terrace", report(:clean(1), 90))
  bests.note("terrace", report(:spoiled, 100))
  expect bests.scenes.get("terrace") == Best { stars: 2, score: 70 }
  bests.note("terrace", report(:clean(2), 75))
  bests.note("terrace", report(:clean(2), 72))
  expect bests.scenes.get("terrace") == Best { stars: 2, score: 75 } and bests.scenes.size == 1
}
