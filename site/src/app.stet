import ./picture/world { World }
import ./rules/boom { Boom, Controls }
import ./rules/geometry { point, stage_height, stage_width }
import ./scenes/program { Title }

var scene = Title.terrace.scene()
var tick = 0
var controls = Controls()
var boom = Boom(Controls())

task play {
  loop {
    _ = await Window.next_frame()
    @tick = (@tick + 1) % @scene.ticks
    @boom.advance(@controls)
  }
}

view Page() {
  <svg
    viewBox="0 0 {stage_width} {stage_height}"
    role="img"
    aria-label="The stage"
    on.pointermove={@controls.aim_at(point(event.x, event.y) * (stage_width / event.width))}
  >
    <World title={:terrace} scene={@scene} tick={@tick} pose={@boom.pose()} is_rolling={false}/>
  </svg>
}
