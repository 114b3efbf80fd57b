// Every take that's been shot of a scene, and the edit that's cut together from them.
import ./grading { LineGrade, Report, grade_in }
import ./recording { Sample, Take }
import ./scene { Line, Scene }

// The takes are in the order that they were shot, so take 1 is the first. For each line, `sources`
// has the index of the take that the edit uses for its passage.
pub type Rushes {
  pub readonly scene: Scene,
  pub readonly takes: List<Take>,
  pub readonly sources: List<Size?>,
}
  claim every it in @takes { identical(it.scene, @scene) and not it.samples.is_empty() }
  claim @sources.size == @scene.lines.size
  claim every line, source in @sources { is_best_source(source, @takes, line, @scene.lines[line]) }

// It's the covering take with the highest score for the line, and the earliest on a tie. It's none
// only if no take covers the passage.
spec fn is_best_source(source: Size?, takes: [Take], line: Size, said: Line) -> Bool {
  best = source else return every it in takes { not it.covers(line) }
  best < takes.size and takes[best].covers(line) and every index, it in takes {
    if it.covers(line) {
      score_of(it, said) < score_of(takes[best], said)
        or (score_of(it, said) == score_of(takes[best], said) and index >= best)
    }
  }
}

fn score_of(it: Take, line: Line) -> Int { grade_in(it, line).score }

pub fn Rushes.new(take scene: Scene) -> Rushes {
  claim identical(result.scene, scene) and result.takes.is_empty()

  sources = List<Size?>.filled(scene.lines.size, none)
  Rushes { scene, takes: [], sources }
}

// Every earlier take is still there, under the same number and just as it was.
pub spec fn Rushes.goes_on_from(self, earlier: Rushes) -> Bool {
  identical(@scene, earlier.scene)
    and earlier.takes.size <= @takes.size
    and every index, it in earlier.takes { identical(@takes[index], it) }
}

pub fn Rushes.keep(edit self, take it: Take) {
  proved require identical(it.scene, @scene) and not it.samples.is_empty()
  claim @goes_on_from(old self)
  claim @takes.size == old @takes.size + 1 and identical(@takes[old @takes.size], it)

  @sources = List.filled_by(@sources.size, line => {
    if @is_bettered_by(it, line) { some(@takes.size) } else { @sources[line] }
  })

  @takes.push(it)
}

fn Rushes.is_bettered_by(self, it: Take, line: Size) -> Bool {
  proved require identical(it.scene, @scene) and line < @sources.size

  if not it.covers(line) { return false }
  source = @sources[line] else return true
  score_of(it, @scene.lines[line]) > score_of(@takes[source], @scene.lines[line])
}

// What the edit plays at a tick. It's none for the "Scene missing" card.
pub fn Rushes.edit_at(self, tick: Int) -> Sample? {
  // It's just what the passage's own take caught at that moment, and never has a dip.
  claim if 0 <= tick < @scene.ticks and @scene.passage_at(tick) is some(line) {
    match @sources[line] {
      some(source) => result is some(it)
        and identical(it, @takes[source].samples[tick - @takes[source].start])
        and it.intruder is none
        and not recording.is_in_shot(@scene, tick, it.pose)
      none => result is none
    }
  }

  claim if result is some(it) { recording.is_faithful(@scene, tick, it) }

  source = try @sources[try @scene.passage_at(tick)]
  @takes[source].sample_at(tick)
}

fn Rushes.edit_grade(self, line: Size) -> LineGrade {
  source = @sources[line] else return LineGrade { score: 0, grade: :lost, fault: :uncovered }
  grade_in(@takes[source], @scene.lines[line])
}

pub fn Rushes.edit_report(self) -> Report {
  // Every line gets exactly one grade, which is the one that it has in its passage's take.
  claim result.line_grades.size == @scene.lines.size
  claim every line, source in @sources {
    result.line_grades[line] == match source {
      some(index) => grading.report(@takes[index]).line_grades[line]
      none => LineGrade { score: 0, grade: :lost, fault: :uncovered }
    }
  }

  // It's finished just when every passage is covered, and then has stars as a clean take does.
  claim match result.verdict {
    :clean(stars) => @sources.all(source => source is not none)
      and grading.is_worst_grade(stars, result.line_grades)
    :unfinished(covered, lines) =>
      covered == @sources.count(source => source is not none) and covered < lines == @sources.size
    else => false
  }

  line_grades = List.filled_by(@sources.size, line => @edit_grade(line))
  covered = @sources.count(source => source is not none)
  if covered < line_grades.size {
    return Report { line_grades, verdict: :unfinished(covered, line_grades.size) }
  }

  stars = grading.stars_for(line_grades)
  Report { line_grades, verdict: :clean(stars) }
}

// Shooting more never costs the edit a passage, or lowers any line's score in it.
pub proof fn more_takes_never_hurt_the_edit(earlier: Rushes, later: Rushes, line: Size) {
  require later.goes_on_from(earlier) and line < earlier.scene.lines.size
  claim later.edit_report().line_grades[line].score >= earlier.edit_report().line_grades[line].score
  claim if earlier.sources[line] is not none { later.sources[line] is not none }
}
