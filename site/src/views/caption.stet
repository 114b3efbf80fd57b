// Subtitles. In playback each word is as blurred as it sounded, so the game can be played in
// silence.
import ../game
import ../rules/clock { seconds_at }

pub view Caption() {
  cue = game.cue_index else return
  line = game.scene.lines[cue]

  if game.tick < line.start { return }

  grades = if game.phase == :playback { game.word_grades(cue) } else { [] }

  <p class="caption {line.role.name}">
    for index, word in line.speech.words key index {
      if grades.get(index) is some(grade) {
        <span class={grade.name}>"{word.text} "</span>
      } else {
        <span class.unsaid={seconds_at(game.tick) < word.start}>"{word.text} "</span>
      }
    }
  </p>
}
