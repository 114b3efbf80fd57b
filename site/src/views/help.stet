// Explains the game.
import icons { Icon }
import widgets/dialog
import widgets/shortcuts

import ../commands
import ../game

pub view Help() {
  var is_open = false

  <button
    class="ghost"
    aria-label="How to play"
    disabled={game.is_shooting}
    on.click={@is_open = true}
  >
    <Icon name={icons.info}/><span>"How to play"</span>
  </button>
  if @is_open {
    <dialog.Dialog aria-label="How to play" on.close={@is_open = false}>
      <h2>"How to play"</h2>
      <ul>
        <li>
          <b>"Stay out of the white frame."</b>
          " If the pole or its shadow gets in, the take is spoiled. The dashed frame is where the camera is going next."
        </li>
        <li>
          <b>"Get close."</b>
          " A voice is at full level within the microphone's cone, which is shorter for a whisper."
        </li>
        <li>
          <b>"Point at the mouth, from in front."</b>
          " A voice grows dull off to the side, or from behind the head."
        </li>
        <li>
          <b>"Move at a walk."</b>
          " A hurried pole rumbles and bounces, so make the long moves between lines."
        </li>
        <li>
          <b>"A take is as good as its worst line."</b>
          " That's one star for muddy, two for clear and three for crisp."
        </li>
      </ul>
      <p>
        "On the stage, the arrow keys swing the boom, and Space flips the microphone or pauses playback."
      </p>
      <shortcuts.Sheet commands={commands.all}/>
      <footer><button class="primary" on.click={@is_open = false}>"Got it"</button></footer>
    </dialog.Dialog>
  }
}
