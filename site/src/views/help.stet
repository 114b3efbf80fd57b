// Explains the game.
import icons { Icon }
import widgets/dialog
import widgets/shortcuts

import ../commands
import ../game

pub view Help() {
  var is_open = false

  <button
    class="ghost"
    aria-label="How to play"
    disabled={game.is_shooting}
    on.click={@is_open = true}
  >
    <Icon name={icons.info}/><span>"How to play"</span>
  </button>
  if @is_open {
    <dialog.Dialog aria-label="How to play" on.close={@is_open = false}>
      // The help is taller than many windows, and would open at its button.
      <h2 tabindex="-1" autofocus>"How to play"</h2>
      <ul>
        <li>
          <b>"Stay out of the white frame."</b>
          " If the pole or its shadow gets in, the take is spoiled. The dashed frame is where the camera is going next."
        </li>
        <li>
          <b>"Get close."</b>
          " A voice is at full level within the microphone's cone, which is shorter for a whisper."
        </li>
        <li>
          <b>"Point at the mouth, from in front."</b>
          " A voice grows dull off to the side, or from behind the head."
        </li>
        <li>
          <b>"Move at a walk."</b>
          " A hurried pole rumbles and bounces, so make the long moves between lines."
        </li>
        <li>
          <b>"A take is as good as its worst line."</b>
          " That's one star for muddy, two for clear and three for crisp."
        </li>
        <li>
          <b>"Shoot a pickup of a line that went wrong."</b>
          " The buttons beside each line of the script rehearse or roll from there, and you can cut once the line is graded. For the last line, hold on to the scene's end. A pickup earns no stars by itself."
        </li>
        <li>
          <b>"The edit joins your best work."</b>
          " Takes are kept until you reload. The edit uses each line's best take that has no dip from the end of the line before to the end of its own, even if it was spoiled elsewhere. Once it has every line it earns stars, but those on a scene's tab need one whole, clean take."
        </li>
        <li>
          <b>"Skip waits to compare takes sooner."</b>
          " With that switch on, playback jumps over the silence around the lines, but still shows every dip. It's beside the tape, and changes no grade."
        </li>
      </ul>
      <p>
        "On the stage, the arrow keys swing the boom, and Space flips the microphone or pauses playback. A line's number rolls from it, with 0 for line 10, and Shift with the number rehearses from it."
      </p>
      <shortcuts.Sheet commands={commands.all}/>
      <footer><button class="primary" on.click={@is_open = false}>"Got it"</button></footer>
    </dialog.Dialog>
  }
}
