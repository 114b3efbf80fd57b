// Marks the edge of the camera's frame on the stage, and where it's about to go.
import ../game
import ../rules/clock { ticks_a_second }
import ../rules/geometry { Frame, stage_height, stage_width }

const warning_ticks = 3 * ticks_a_second / 2

pub view Viewfinder() {
  live frame = game.scene.frame_at(game.tick)
  live intruder = game.sample?.intruder

  <g class="viewfinder" class.alarm={@intruder is not none}>
    <path class="outside" d="M0 0H{stage_width}V{stage_height}H0Z {outline(@frame)}"/>
    if game.phase.is_acted() {
      <path class="coming" d={outline(game.scene.frame_at(game.tick + warning_ticks))}/>
    }
    <rect
      class="frame"
      x={@frame.left()}
      y={@frame.top}
      width={@frame.width}
      height={@frame.height()}
    />
    <text x={@frame.left() + 5.0} y={@frame.bottom() - 5.0}>
      if @intruder is some(intruder) { "{intruder.label} in shot" } else { "Camera frame" }
    </text>
  </g>
}

fn outline(frame: Frame) -> Text {
  "M{frame.left()} {frame.top}H{frame.right()}V{frame.bottom()}H{frame.left()}Z"
}
