// Subtitles. In playback each word is as blurred as it sounded, so the game can be played in
// silence.
import ../game
import ../rules/clock { seconds_at }
import ../rules/grading

pub view Caption() {
  line = game.cue else return

  if game.tick < line.start { return }
  <p class="caption {line.role.name}">
    for index, word in line.speech.words key index {
      if game.phase == :playback {
        <span class={grading.word_grade(game.session.recording.samples, line, word).name}>
          "{word.text} "
        </span>
      } else {
        <span class.unsaid={seconds_at(game.tick) < word.start}>"{word.text} "</span>
      }
    }
  </p>
}
