// The scene's lines, which collect their grades as a take goes by.
import icons { Icon }

import ../game
import ../rules/grading { LineGrade }
import ../rules/scene { Line }

pub view Script() {
  <ol class="script" aria-label="Script">
    for index, line in game.scene.lines key index {
      <Row index={index} line={line}/>
    }
  </ol>
}

view Row(index: Size, line: Line) {
  live is_current = game.phase != :ready and game.cue_index == index
  live line_grade = game.line_grades.get(index)

  <li class={line.role.name} aria-current={@is_current}>
    <div class="heading">
      <span class="count">{index + 1}</span>
      <strong>{game.scene.actor(line.role).name}</strong>
      <i>{line.delivery.direction}</i>
      if game.is_showing_edit and game.session.rushes.sources[index] is some(source) {
        <small class="source">"Take {source + 1}"</small>
      }
      if @line_grade is some(line_grade) { <Stamp line_grade={line_grade}/> }
    </div>
    <p>
      if @line_grade is none { {line.text} } else { <GradedWords index={index} line={line}/> }
    </p>
    <Starts index={index}/>
  </li>
}

view Starts(index: Size) {
  (rehearse, roll) = ("Rehearse from line {index + 1}", "Roll from line {index + 1}")

  <div class="starts">
    <button
      class="ghost icon"
      aria-label={rehearse}
      title={rehearse}
      disabled={game.is_shooting}
      on.click={game.rehearse(line: index)}
    >
      <Icon name={icons.footprints}/>
    </button>
    <button
      class="ghost icon"
      aria-label={roll}
      title={roll}
      disabled={game.is_shooting}
      on.click={game.roll(line: index)}
    >
      <Icon name={icons.clapperboard}/>
    </button>
  </div>
}

view Stamp(line_grade: LineGrade) {
  if line_grade.fault is some(fault) { <small class="fault">{fault.label}</small> }
  <span class="grade {line_grade.grade.name}">"{line_grade.grade.label} {line_grade.score}"</span>
}

// The words that were missed are faded, as they were for the ear.
pub view GradedWords(index: Size, line: Line) {
  live grades = game.word_grades(index)

  for i, word in line.speech.words key i {
    <span class="word {@grades[i].name}">"{word.text} "</span>
  }
}
