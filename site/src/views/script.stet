// The scene's lines, which collect their grades as a take goes by.
import ../game
import ../rules/grading { Grade, Mark }
import ../rules/scene { Line }

pub view Script() {
  <ol class="script" aria-label="Script">
    for index, line in game.scene.lines key index {
      <Row index={index} line={line}/>
    }
  </ol>
}

view Row(index: Size, line: Line) {
  live is_current = game.phase != :ready and game.cue_index == index
  live mark = game.marks.get(index)

  <li class={line.role.name} aria-current={@is_current}>
    <div class="heading">
      <strong>{game.scene.actor(line.role).name}</strong>
      <i>{line.delivery.direction}</i>
      if @mark is some(mark) { <Stamp mark={mark}/> }
    </div>
    <p>
      if @mark is none { {line.text} } else { <GradedWords line={line}/> }
    </p>
  </li>
}

view Stamp(mark: Mark) {
  if mark.fault is some(fault) { <small class="fault">{fault.label}</small> }
  <span class="grade {mark.grade.name}">"{mark.grade.label} {mark.score}"</span>
}

// The words that were missed are faded, as they were for the ear.
pub view GradedWords(line: Line) {
  live grades: List<Grade> =
    line.speech.words.map(word => grading.word_grade(game.session.recording.samples, line, word))

  for index, word in line.speech.words key index {
    <span class="word {@grades[index].name}">"{word.text} "</span>
  }
}
