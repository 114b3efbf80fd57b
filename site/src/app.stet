import ./picture/body { body_of }
import ./picture/figure { Figure }
import ./rules/scene { Role }
import ./scenes/program { Title }

var scene = Title.terrace.scene()
var tick = 0

task play {
  loop {
    _ = await Window.next_frame()
    @tick = (@tick + 1) % @scene.ticks
  }
}

view Page() {
  <svg viewBox="220 130 380 214" role="img" aria-label="The stage">
    for role in Role.all {
      <Figure body={body_of(@scene, role, @tick)} costume={@scene.actor(role).costume}/>
    }
  </svg>
}
