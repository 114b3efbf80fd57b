// What's drawn over the stage to help the player. The camera sees none of it.
import ../game
import ../hands
import ../picture/shapes { xy }
import ../rules/clock { seconds_at, ticks_a_second }
import ../rules/geometry { floor_y, point }
import ../rules/grading { Grade }
import ../rules/hearing { Delivery, sweet_spot_degrees }
import ../rules/marks
import ../rules/recording { Sample }
import ../rules/scene { Line, Role }

pub view Guides(sample: Sample) {
  for role in Role.all {
    <g class={role.name}>
      if game.has_begun and game.phase is :ready | :rehearsal { <Marks role={role}/> }
      if game.phase == :rehearsal { <Destination role={role}/> }
    </g>
  }
  <Cone sample={sample}/>
  if game.cue is some(line) and game.tick > line.start - 3 * ticks_a_second / 2 {
    <Speaker line={line} sample={sample}/>
  }
  <circle class="aim" cx={hands.controls.aim.x} cy={hands.controls.aim.y} r="3"/>
}

// Each actor has a row of their own, so that a spot that they share can still be read.
view Marks(role: Role) {
  actor = game.scene.actor(role)

  for index, x in marks.marks_of(actor) key index {
    <g class="mark" transform="translate({x} {floor_y + 5.0 + F64(Int(role)) * 11.0})">
      <path d="M-8 0H8M0 0V6"/>
      <text x="3" y="8.5">"{actor.name.first_bytes(1)}{index + 1}"</text>
    </g>
  }
}

// A ghost of the actor's head, where it's going to be.
view Destination(role: Role) {
  (actor, time) = (game.scene.actor(role), seconds_at(game.tick))
  stance = marks.destination(actor, time) else return
  head = actor.spine(stance).head

  <g class="destination">
    <path d="M{xy(actor.spine(actor.stance(time)).head)}L{xy(head)}"/>
    <path d="M{xy(head + point(0.0, 13.0))}V{floor_y}"/>
    <circle cx={head.x} cy={head.y} r="13"/>
  </g>
}

// The cone in which the next line would be caught in full.
view Cone(sample: Sample) {
  microphone = sample.pose.microphone()
  reach = F64((game.cue?.delivery else Delivery.murmur).reach)
  left = microphone.axis.rotated(F64(sweet_spot_degrees)) * reach
  right = microphone.axis.rotated(-F64(sweet_spot_degrees)) * reach

  <path
    class="cone"
    d="M{xy(microphone.nose)}l{xy(left)}a{reach} {reach} 0 0 0 {xy(right - left)}Z"
  />
}

// A ring round whoever speaks next, which closes in until they do, and then shows how they sound.
view Speaker(line: Line, sample: Sample) {
  actor = game.scene.actor(line.role)
  head = actor.spine(actor.stance(seconds_at(game.tick))).head

  if game.tick < line.start {
    radius = 19.0 + F64(line.start - game.tick) / 5.0
    <circle class="cue {line.role.name}" cx={head.x} cy={head.y} r={radius}/>
  } else {
    grade = Grade.of(sample.clarity(line))
    <circle class="voice {grade.name}" cx={head.x} cy={head.y} r="19"/>
  }
}
