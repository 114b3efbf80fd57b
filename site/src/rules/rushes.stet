// Every take that's been shot of a scene, and the edit that's cut together from them.
import ./grading { Mark, Report, mark_in }
import ./recording { Sample, Take }
import ./scene { Line, Scene }

// The takes are in the order that they were shot, so take 1 is the first. For each line, `sources`
// has the index of the take that the edit uses for its passage.
pub type Rushes {
  pub readonly scene: Scene,
  pub readonly takes: List<Take>,
  pub readonly sources: List<Size?>,
}
  claim every it in @takes { identical(it.scene, @scene) and not it.samples.is_empty() }
  claim @sources.size == @scene.lines.size
  claim every line, source in @sources { is_best_source(source, @takes, line, @scene.lines[line]) }

// It's the covering take with the highest score for the line, and the earliest on a tie. It's none
// only if no take covers the passage.
spec fn is_best_source(source: Size?, takes: [Take], line: Size, said: Line) -> Bool {
  best = source else return every it in takes { not it.covers(line) }
  best < takes.size and takes[best].covers(line) and every index, it in takes {
    if it.covers(line) {
      score_of(it, said) < score_of(takes[best], said)
        or (score_of(it, said) == score_of(takes[best], said) and index >= best)
    }
  }
}

fn score_of(it: Take, line: Line) -> Int { mark_in(it, line).score }

pub fn Rushes.new(take scene: Scene) -> Rushes {
  claim identical(result.scene, scene) and result.takes.is_empty()

  sources = List<Size?>.filled(scene.lines.size, none)
  Rushes { scene, takes: [], sources }
}

// Every earlier take is still there, under the same number and just as it was.
pub spec fn Rushes.goes_on_from(self, earlier: Rushes) -> Bool {
  identical(@scene, earlier.scene)
    and earlier.takes.size <= @takes.size
    and every index, it in earlier.takes { identical(@takes[index], it) }
}

pub fn Rushes.keep(edit self, take it: Take) {
  proved require identical(it.scene, @scene) and not it.samples.is_empty()
  claim @goes_on_from(old self)
  claim @takes.size == old @takes.size + 1 and identical(@takes[old @takes.size], it)

  @sources = List.filled_by(@sources.size, line => {
    if @is_bettered_by(it, line) { some(@takes.size) } else { @sources[line] }
  })

  @takes.push(it)
}

fn Rushes.is_bettered_by(self, it: Take, line: Size) -> Bool {
  proved require identical(it.scene, @scene) and line < @sources.size

  if not it.covers(line) { return false }
  source = @sources[line] else return true
  score_of(it, @scene.lines[line]) > score_of(@takes[source], @scene.lines[line])
}

// What the edit plays at a tick. It's none for the "Scene missing" card.
pub fn Rushes.edit_at(self, tick: Int) -> Sample? {
  // It's just what the passage's own take caught at that moment, and never has a dip.
  claim if 0 <= tick < @scene.ticks and @scene.passage_at(tick) is some(line) {
    match @sources[line] {
      some(source) => result is some(it)
        and identical(it, @takes[source].samples[tick - @takes[source].start])
        and it.intruder is none
        and not recording.is_in_shot(@scene, tick, it.pose)
      none => result is none
    }
  }

  claim if result is some(it) { recording.is_faithful(@scene, tick, it) }

  source = try @sources[try @scene.passage_at(tick)]
  @takes[source].sample_at(tick)
}

fn Rushes.edit_mark(self, line: Size) -> Mark {
  source = @sources[line] else return Mark { score: 0, grade: :lost, fault: :uncovered }
  mark_in(@takes[source], @scene.lines[line])
}

pub fn Rushes.edit_report(self) -> Report {
  // Every line gets exactly one grade, which is the one that it has in its passage's take.
  claim result.marks.size == @scene.lines.size
  claim every line, source in @sources {
    result.marks[line] == match source {
      some(index) => grading.report(@takes[index]).marks[line]
      none => Mark { score: 0, grade: :lost, fault: :uncovered }
    }
  }

  // It's finished just when every passage is covered, and then has stars as a clean take does.
  claim match result.verdict {
    :clean(stars) =>
      @sources.all(source => source is not none) and grading.is_worst_grade(stars, result.marks)
    :unfinished(covered, lines) =>
      covered == @sources.count(source => source is not none) and covered < lines == @sources.size
    else => false
  }

  marks = List.filled_by(@sources.size, line => @edit_mark(line))
  covered = @sources.count(source => source is not none)
  if covered < marks.size {
    return Report { marks, verdict: :unfinished(covered, marks.size) }
  }

  stars = grading.stars_for(marks)
  Report { marks, verdict: :clean(stars) }
}

// Shooting more never costs the edit a passage, or lowers any line's score in it.
pub proof fn more_takes_never_hurt_the_edit(earlier: Rushes, later: Rushes, line: Size) {
  require later.goes_on_from(earlier) and line < earlier.scene.lines.size
  claim later.edit_report().marks[line].score >= earlier.edit_report().marks[line].score
  claim if earlier.sources[line] is not none { later.sources[line] is not none }
}
