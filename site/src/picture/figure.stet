// Draws a person. Turning slides the features round the head and the buttons round the chest, which
// makes a flat figure seem solid.
import ../rules/actor { Costume, mouth_on_head }
import ../rules/geometry { point }
import ./body { Body, Face, Limb }
import ./shapes { xy }

pub view Figure(body: Body, costume: Costume) {
  <g class="figure {costume.name}">
    <g class="far"><Arm arm={body.far_arm}/><Leg leg={body.far_leg} facing={body.facing}/></g>
    <Leg leg={body.near_leg} facing={body.facing}/>
    if hem_of(costume) is some(hem) {
      <path class="skirt" d={skirt_path(body, hem)}/>
      for i, leg in [body.far_leg, body.near_leg] key i {
        <path class="lap" d="M{xy(leg.root)} L{xy(leg.root + (leg.joint - leg.root) * 0.9)}"/>
      }
    }
    <g transform="translate({xy(body.spine.hip)}) rotate({body.spine.tilt}) scale({body.build})">
      <Torso costume={costume} facing={body.facing}/>
    </g>
    <g class="head" transform="translate({xy(body.spine.head)}) rotate({body.spine.tilt})">
      <Hair costume={costume} facing={body.facing}>
        <Features face={body.face} facing={body.facing}/>
      </Hair>
    </g>
    <Arm arm={body.near_arm}/>
  </g>
}

fn limb_path(limb: Limb) -> Text { "M{xy(limb.root)} L{xy(limb.joint)} L{xy(limb.end)}" }

view Arm(arm: Limb) {
  <path class="sleeve" d={limb_path(arm)}/>
  <path class="hand" d="M{xy(arm.end)} l{xy((arm.end - arm.joint) * 0.14)}"/>
}

view Leg(leg: Limb, facing: F64) {
  <path class="leg" d={limb_path(leg)}/>
  <path class="shoe" d="M{xy(leg.end + point(-facing, 1.5))} h{facing * 10.0}"/>
}

// How far down the shin a skirt or a coat hangs.
table hem_of(costume: Costume) -> F64? {
  :gown                     => 0.98
  :red_coat or :trench_coat => 0.12
  :sundress                 => 0.25
  else                      => none
}

// Cloth hangs from the waist, and is pushed out by whichever leg is further to each side.
fn skirt_path(body: Body, hem: F64) -> Text {
  (a, b) = (body.near_leg, body.far_leg)
  (left, right) = if a.joint.x < b.joint.x { (a, b) } else { (b, a) }
  waist = body.spine.hip + (body.spine.shoulder - body.spine.hip) * 0.3

  // It flares when the thighs are upright, and lies flat on a lap.
  upright = (left.joint.y - left.root.y) / (left.joint - left.root).length()
  flare = point((12.0 + hem * 9.0) * upright, 0.0)
  left_hem = left.joint + (left.end - left.joint) * hem - flare
  right_hem = right.joint + (right.end - right.joint) * hem + flare
  "M{xy(waist - point(8.5, 0.0))} Q{xy(body.spine.hip - point(15.0, 4.0))} {xy(left_hem)} "
    + "Q{xy((left_hem + right_hem) / 2.0 + point(0.0, 6.0))} {xy(right_hem)} "
    + "Q{xy(body.spine.hip + point(15.0, -4.0))} {xy(waist + point(8.5, 0.0))} Z"
}

// The origin is at the hip, and the shoulders are 50 above it.
view Torso(costume: Costume, facing: F64) {
  <rect class="neck" x="-3.4" y="-61" width="6.8" height="14" rx="3"/>
  match costume {
    :gown | :sundress => {
      <path class="skin" d="M-11-42Q-11-50-3-52H3Q11-50 11-42L9-30H-9Z"/>
      <path
        class="top"
        d="M-11.5-41Q-5-44 {facing * 4.0}-38Q7-44 11.5-41Q12-30 8.5-14H-8.5Q-12-30-11.5-41Z"
      />
      <rect class="trim" x="-9" y="-18" width="18" height="4.5" rx="1.5"/>
      <path class="beads" d="M-4-51Q{facing * 4.0}-41 4-51"/>
    }
    else => {
      <path class="top" d="M-13.5-42Q-13-51-4-53H4Q13-51 13.5-42L11-16L12.5 5H-12.5L-11-16Z"/>
      <g transform="translate({facing * 4.5} 0)"><Collar costume={costume}/></g>
    }
  }
}

view Collar(costume: Costume) {
  match costume {
    :tuxedo => {
      <path class="trim" d="M-5-53H4L0-24Z"/>
      <path class="shade" d="M-4.5-52L0-50L4-52V-47L0-49L-4.5-47Z"/>
      <circle cx="0" cy="-42" r="0.7" class="shade"/>
      <circle cx="0" cy="-36" r="0.7" class="shade"/>
    }
    :sailor => {
      for stripe in 0..6 {
        <rect class="trim" x="-7" y={-44 + stripe * 7} width="13" height="2.6" rx="1"/>
      }
    }
    else => {
      <path class="trim" d="M-8-54H6L7-48L0-39L-9-48Z"/>
      for button in 0..4 {
        <circle class="shade" cx="1" cy={-33 + button * 10} r="1.1"/>
      }
    }
  }
}

// The origin is at the center of the head. `children` is the face, which goes under the fringe.
view Hair(costume: Costume, facing: F64, children: view()) {
  back = -facing * 3.0

  match costume {
    :gown => <circle class="hair" cx={back * 4.3} cy="3" r="6.5"/>
    :red_coat => <rect class="hair" x={back - 13.0} y="-8" width="26" height="20" rx="7"/>
    :sundress => <rect class="hair" x={back * 2.9 - 6.5} y="-6" width="13" height="28" rx="6.5"/>
    else => {}
  }
  <ellipse class="hair" cx={back * 0.7} cy="-2.5" rx="12.2" ry="11.8"/>
  <ellipse class="skin" cx={facing * 2.0} cy="1" rx="10.2" ry="12"/>
  children()
  <path class="hair" d={fringe_path(facing)}/>
}

// The hair is parted on the side that the face is turned to.
fn fringe_path(facing: F64) -> Text {
  (left, right) = (point(-12.3, 0.5 + facing * 1.5), point(12.3, 0.5 - facing * 1.5))
  "M{xy(left)} C-15-18.5 15-18.5 {xy(right)} Q{facing * 3.0 + 5.0} -4 {facing * 6.0} -8.5 "
    + "Q{facing * 3.0 - 5.0} -4 {xy(left)} Z"
}

view Features(face: Face, facing: F64) {
  <circle class="cheek" cx={facing * 0.5} cy="4.6" r="2.8" opacity={facing.abs() * 0.2}/>
  for side in [-1.0, 1.0] key side.bits() {
    <g transform="translate({facing * 5.6 + side * (4.4 - facing.abs())} -0.4)">
      <ellipse class="eye" rx="1.1" ry={0.25 + face.eyes * 1.25}/>
      <path class="brow" d="M-1.8-3Q0-4.2 1.8-3" transform="translate(0 {face.jaw * -0.6})"/>
    </g>
  }
  <path class="nose" d="M{facing * 7.0} 1Q{facing * 10.5} 4.2 {facing * 7.0} 4.4"/>
  <g class="mouth" transform="translate({xy(mouth_on_head(facing))})">
    <path d="M-2.5-0.2Q0 0.8 2.2-0.4Q0 {1.6 + face.jaw * 5.0}-2.5-0.2Z"/>
  </g>
}
