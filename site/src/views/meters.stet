// The three things that decide how a line sounds.
import ../game
import ../rules/grading { Grade }
import ../rules/hearing { Percent, steadiness }
import ../rules/recording { Sample }

pub view Meters() {
  <div class="meters">
    if game.sample is some(sample) {
      <Readings sample={sample}/>
    } else {
      for label in ["Level", "Tone", "Rumble"] {
        <Meter label={label} note="no sound" value={0} grade={:lost}/>
      }
    }
  </div>
}

view Readings(sample: Sample) {
  // Between lines, the meters are for whoever speaks next.
  line = game.cue else (game.scene.lines.last() else return)
  placement = sample.placement(line.role)
  name = game.scene.actor(line.role).name
  (level, brightness, rumble) =
    (placement.level(line.delivery), placement.brightness(), sample.rumble)

  <Meter
    label="Level"
    note="{placement.distance} cm from {name}"
    value={level}
    grade={Grade.of(level)}
  />
  <Meter
    label="Tone"
    note="{placement.off_axis}° off aim"
    value={brightness}
    grade={Grade.of(brightness)}
  />
  <Meter
    label="Rumble"
    note={describe(rumble)}
    value={rumble}
    grade={Grade.of(steadiness(rumble))}
  />
}

table describe(rumble: Percent) -> Str {
  0..=4  => "quiet"
  5..=30 => "creaking"
  else   => "too hurried"
}

view Meter(label: Str, note: Str, value: Percent, grade: Grade) {
  <div class="meter {grade.name}">
    <strong>{label}</strong>
    <small>{note}</small>
    <div class="bar" role="meter" aria-label={label} aria-valuenow={value}>
      <div style.width="{value}%"></div>
    </div>
  </div>
}
