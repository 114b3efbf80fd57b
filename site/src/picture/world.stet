// Everything that's really on the sound stage at one tick. The player and the camera both look at
// this same drawing, so playback can't hide a dip.
import ../rules/clock { seconds_at }
import ../rules/geometry { set_bottom, set_left, set_right, set_top }
import ../rules/pose { Pose }
import ../rules/scene { Role, Scene }
import ../rules/shadow
import ../scenes/program { Title }
import ./body { body_of }
import ./figure { Figure }
import ./rig { Rig }
import ./sets/ferry { Ferry }
import ./sets/station { Station }
import ./sets/terrace { Terrace }
import ./shapes { Strokes }
import ./studio { Lamp, Studio }

pub view World(title: Title, scene: Scene, tick: Int, pose: Pose, is_rolling: Bool) {
  live lamp = scene.lamp_at(tick)
  live bodies = Role.all.map(role => body_of(scene, role, tick))

  <Studio is_rolling={is_rolling}/>
  <clipPath id="set">
    <rect x={set_left} y={set_top} width={set_right - set_left} height={set_bottom - set_top}/>
  </clipPath>
  <g clip-path="url(#set)">
    match title {
      :terrace => <Terrace/>
      :ferry => <Ferry time={seconds_at(tick)}/>
      :station => <Station time={seconds_at(tick)}/>
    }
    <g stroke="#120c2c" opacity="0.13">
      <Strokes strokes={shadow.cast(@lamp, @bodies.flat_map(body => body.silhouette()))}/>
    </g>
    <g class="boom-shadow" stroke="#0c0820" opacity="0.5">
      <Strokes strokes={shadow.cast(@lamp, pose.silhouette())}/>
    </g>
  </g>
  for role in Role.all {
    <Figure body={@bodies[Int(role)]} costume={scene.actor(role).costume}/>
  }
  <Lamp at={@lamp}/>
  <Rig pose={pose}/>
}
