// Draws the boom and its operator. The pole is drawn from the very strokes that are judged.
import ../rules/actor { Spine }
import ../rules/geometry { Stroke, floor_y, point }
import ../rules/pose { Pose }
import ./body { Body, Face, limb }
import ./figure { Figure }
import ./shapes { Strokes, xy }

pub view Rig(pose: Pose) {
  <Operator pose={pose}/>
  <g class="pole">
    <g stroke="#2b2a35"><Strokes strokes={pose.pole()}/></g>
    <g stroke="#b9bdcc" transform="translate(0 -0.5)">
      <Strokes strokes={pose.pole().map(it => Stroke { ..it, radius: it.radius * 0.3 })}/>
    </g>
  </g>
  <g class="windshield" stroke="#d5d2cc"><Strokes strokes={[pose.windshield()]}/></g>
  <g class="microphone" transform="translate({xy(pose.mount)}) rotate({-pose.tilt})" fill="none">
    <path
      d="M-3 3l1 3M1 5l1 3M-2 10l1 3M2.4 10l0.6 3M-0.5 14l0.6 3M-2.6-7l1 3M1.6-7.6l1 3"
      stroke="#a09c98"
      stroke-width="0.7"
      stroke-linecap="round"
    />
    <path d="M-5 0H5" stroke="#d9772b" stroke-width="2.6"/>
  </g>
}

// The operator stands on a box, which is this high.
const box_height = 30.0

view Operator(pose: Pose) {
  body = operator_body(pose)

  <rect x="22" y={floor_y - box_height} width="62" height={box_height} rx="1.5" fill="#a57c4c"/>
  <rect x="45" y={floor_y - 22.0} width="16" height="5" rx="2.5" fill="#4a3420"/>
  <Figure body={body} costume={:crew}/>
  <g transform="translate({xy(body.spine.head)}) rotate({body.spine.tilt})">
    <path
      d="M-5 0Q-6-16 0-15"
      fill="none"
      stroke="#15141b"
      stroke-width="2.6"
      stroke-linecap="round"
    />
    <ellipse cx="-5" cy="1.5" rx="4.6" ry="6" fill="#15141b" stroke="#8f94a6" stroke-width="0.8"/>
  </g>
}

// The body hangs from the hands, leaning out after a long pole and crouching under a low one.
fn operator_body(pose: Pose) -> Body {
  (grip, feet_y) = (pose.grip(), floor_y - box_height - 4.0)
  tilt = (grip.x - 72.0) * 0.7
  hip = point(50.0, feet_y - 84.0 + max(0.0, grip.y - 122.0) * 0.35)
  up = point(0.0, -1.0).rotated(tilt)
  shoulder = hip + up * 50.0
  Body {
    spine: Spine { hip, shoulder, head: shoulder + up * 20.0, tilt },
    facing: 1.0,
    build: 1.0,
    near_arm: limb(shoulder + point(-8.0, 4.0), pose.behind_grip(50.0), 30.0, 1.0),
    far_arm: limb(shoulder + point(7.0, 4.0), grip, 30.0, -1.0),
    near_leg: limb(hip - point(4.0, 0.0), point(34.0, feet_y), 43.0, 1.0),
    far_leg: limb(hip + point(4.0, 0.0), point(66.0, feet_y), 43.0, 1.0),
    face: Face {},
  }
}
