// The buttons are above the stage, so that reaching for one never drags the boom through the frame.
import icons { Icon }

import ../game

live is_spoiled = game.phase == :rolling and game.session.recording.is_spoiled()

live status = match game.phase {
  :ready => game.title.brief
  :rehearsal => "Rehearsal. Learn their marks, and try the boom. Nothing counts yet."
  :slate => "Quiet, please. Get the microphone just above the frame."
  :rolling if @is_spoiled => "That was in shot, so this take is spoiled. Play on, or cut."
  :rolling => "Rolling. Catch every line."
  :playback if game.is_showing_edit => "The edit: each line from its best take with no dip."
  :wrap | :playback => "Playback: the camera's picture, and the sound that you caught."
}

pub view Toolbar() {
  <div class="toolbar">
    <p role="status" class.spoiled={@is_spoiled}><span>{@status}</span></p>
    <div class="buttons">
      <button
        class.primary={not game.has_begun}
        disabled={game.is_shooting}
        on.click={game.rehearse()}
      >
        <Icon name={icons.footprints}/>"Rehearse"
      </button>
      <button class.primary={game.has_begun} disabled={game.is_shooting} on.click={game.roll()}>
        <Icon name={icons.clapperboard}/>"Roll take {game.session.slate_number()}"
      </button>
      <button disabled={not game.is_shooting and game.phase != :rehearsal} on.click={game.cut()}>
        <Icon name={icons.square}/>"Cut"
      </button>
    </div>
  </div>
}
