import ../rules/scene
import ../scenes/terrace
import ./listening { loudness, rate, strength }

// What an actor's voice does from `start` until `end`, in seconds.
fn listen(script: Scene, role: Role, start: F64, end: F64) -> List<F64> {
  var voice = Voice(script, role, rate), samples = List<F64>()
  for at in 0..((end - start) * rate).to_int_clamped() {
    if at % 24 == 0 { voice.steer(start + F64(at) / rate, 0.001) }
    samples.push(voice.next())
  }

  samples
}

fn saying(role: Role, text: Str) -> List<F64> {
  listen(Scene { ..terrace.scene(), lines: [scene.line(role, 0.0, text)] }, role, 0.0, 0.2)
}

test "each actor speaks their own lines, and is silent for the other's" {
  expect loudness(listen(terrace.scene(), :first, 1.6, 3.0)) > 0.1
  expect loudness(listen(terrace.scene(), :second, 1.6, 3.0)) == 0.0
  expect loudness(listen(terrace.scene(), :first, 5.8, 7.0)) == 0.0
  expect loudness(listen(terrace.scene(), :second, 5.8, 7.0)) > 0.1
}

test "Anton's voice is lower than Vera's" {
  expect strength(saying(:first, "ah"), 100, 150) > 10.0 * strength(saying(:second, "ah"), 100, 150)
}

test "vowels and consonants sound different" {
  expect strength(saying(:first, "ah"), 650, 850) > 3.0 * strength(saying(:first, "ee"), 650, 850)
  expect strength(saying(:first, "ee"), 2050, 2350)
    > 2.0 * strength(saying(:first, "oo"), 2050, 2350)
  expect strength(saying(:first, "sa"), 4500, 6500)
    > 1.5 * strength(saying(:first, "ma"), 4500, 6500)
}
