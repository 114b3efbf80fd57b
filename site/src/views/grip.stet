// A reminder of the controls. Only a touch screen gets buttons too, since a mouse would drag the
// boom through the frame on its way to them.
import icons { Icon }

import ../game
import ../hands

pub view Grip() {
  live is_idle = game.phase == :playback

  <div class="grip">
    <p class="for-mouse">
      <b>"Move"</b>
      " to swing the boom · "
      <b>"Click"</b>
      " to flip the mic · "
      <b>"Scroll"</b>
      " to twist it"
    </p>
    <p class="for-touch"><b>"Drag"</b> " to swing the boom · " <b>"Second finger"</b> " to flip"</p>
    <div role="group" aria-label="Aim the microphone">
      <button class="small" aria-label="Twist left" disabled={@is_idle} on.click={hands.twist(-1)}>
        <Icon name={icons.arrow_down_left}/>
      </button>
      <button class="small" disabled={@is_idle} on.click={hands.flip()}>
        <Icon name={icons.arrow_left_right}/>"Flip"
      </button>
      <button class="small" aria-label="Twist right" disabled={@is_idle} on.click={hands.twist(1)}>
        <Icon name={icons.arrow_down_right}/>
      </button>
    </div>
  </div>
}
