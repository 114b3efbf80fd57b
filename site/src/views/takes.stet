// The scene's takes, any of which can be played back.
import ../game
import ../rules/grading
import ../rules/recording { Take }
import ./verdict { headline }

pub view Takes() {
  if game.takes.is_empty() { return }
  <div class="takes" role="group" aria-label="Takes">
    for index, it in game.takes key index { <TakeButton number={index + 1} it={it}/> }
  </div>
}

view TakeButton(number: Int, it: Take) {
  live verdict = grading.report(it).verdict

  <button
    class="small"
    class.spoiled={@verdict == :spoiled}
    aria-pressed={game.session.has_finished_take() and game.session.take_number == number}
    disabled={game.is_shooting}
    on.click={game.play_take(number)}
  >
    "Take {number} " <small>{headline(@verdict)}</small>
  </button>
}
