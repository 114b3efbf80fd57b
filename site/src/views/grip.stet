// A reminder of the controls. Only a touch screen gets buttons too, since a mouse would drag the
// boom through the frame on its way to them.
import icons { Icon }

import ../game
import ../hands

pub view Grip() {
  <div class="grip">
    if game.phase == :playback {
      <p>
        <b>"Press the picture"</b>
        " to pause or play · "
        <b>"Drag along the tape"</b>
        " to find a moment"
      </p>
    } else {
      <BoomHints/>
    }
  </div>
}

view BoomHints() {
  <p class="for-mouse">
    <b>"Move"</b>
    " to swing the boom · "
    <b>"Click"</b>
    " to flip the mic · "
    <b>"Scroll"</b>
    " to twist it"
  </p>
  <p class="for-touch"><b>"Drag"</b> " to swing the boom · " <b>"Second finger"</b> " to flip"</p>
  <div role="group" aria-label="Aim the microphone">
    <button aria-label="Twist left" on.click={hands.twist(-1)}>
      <Icon name={icons.arrow_down_left}/>
    </button>
    <button on.click={hands.flip()}><Icon name={icons.arrow_left_right}/>"Flip"</button>
    <button aria-label="Twist right" on.click={hands.twist(1)}>
      <Icon name={icons.arrow_down_right}/>
    </button>
  </div>
}
