import ../rules/boom { Controls }
import ../rules/fixtures { aimed_at }
import ../rules/hearing { Percent }
import ../rules/session { Session }
import ../rules/speech
import ../scenes/program { Title }
import ../scenes/terrace
import ./listening { loudness, rate, strength }
import ./mix { mix_of }

const tick_samples = 400

fn Mixer.play_tick(edit self) -> List<F64> {
  var block = List.filled(tick_samples, F32(0.0))
  @fill(edit block)
  block.map(sample => F64(sample))
}

// What a new mixer makes of one mix for so many ticks, from the mix's own tick on.
fn play_steadily(mix: Mix, ticks: Int, scene: Scene = terrace.scene()) -> List<F64> {
  var mixer = Mixer(scene, rate), samples = List<F64>()
  for passed in 0..ticks {
    mixer.follow(Mix { ..mix, tick: mix.tick + passed, is_audible: true })
    samples.extend(mixer.play_tick())
  }

  samples
}

// Shoots the terrace's first four seconds, with the boom moved from `from` to `to` at the first
// line.
fn shoot(from: Controls, to: Controls) -> Session {
  var session = Session(terrace.scene(), from)
  session.roll()
  while session.tick() < 240 {
    session.advance(if session.tick() < 96 { from } else { to })
  }

  session.cut()
  while session.phase != :playback { session.advance(Controls()) }
  session
}

// Anton's first line, as playback has it. The boom is left in a far corner meanwhile.
fn playback(take session: Session) -> List<F64> {
  var mixer = Mixer(terrace.scene(), rate), samples = List<F64>()
  session.seek(96)
  for _ in 0..90 {
    mixer.follow(mix_of(session))
    samples.extend(mixer.play_tick())
    session.advance(aimed_at(610.0, 30.0, twist: 6))
  }

  samples
}

fn heard_from(controls: Controls) -> List<F64> { playback(shoot(controls, controls)) }

test "a voice that's twice as far away is about half as loud" {
  // Anton's mouth is at about (278, 176), and the nose hangs 19 below the mount.
  ratio = loudness(heard_from(aimed_at(278.0, 37.0, twist: 0)))
    / loudness(heard_from(aimed_at(278.0, 97.0, twist: 0)))
  expect 0.45 < ratio < 0.6
}

fn treble_share(samples: [F64]) -> F64 {
  strength(samples, 2000, 6000) / strength(samples, 200, 600)
}

test "a voice grows dull as the microphone turns away" {
  // Anton walks to the right, so turning left is away from him all through the line.
  shares = [0, -3, -6].map(twist => treble_share(heard_from(aimed_at(278.0, 105.0, twist: twist))))
  expect shares[0] > 1.5 * shares[1] and shares[1] > 3.0 * shares[2]
}

// Half a second from a tick, with the microphone on one actor and far from the other.
fn favoring(role: Role, tick: Int) -> F64 {
  (near, far) = (Channel { level: 100, brightness: 100 }, Channel { level: 10, brightness: 20 })
  (first, second) = if role == :first { (near, far) } else { (far, near) }
  loudness(play_steadily(Mix { tick, first, second }, 30))
}

test "each actor is heard through their own channel" {
  expect favoring(:first, 100) > 5.0 * favoring(:second, 100)
  expect favoring(:second, 350) > 5.0 * favoring(:first, 350)
}

// A second of an actor's first line, through their own channel and with the other's set to `other`.
fn speaking(role: Role, own: Channel, other: Channel) -> List<F64> {
  (first, second, start) = if role == :first { (own, other, 96) } else { (other, own, 348) }
  play_steadily(Mix { tick: start, first, second }, 60)
}

const on_mic = Channel { level: 100, brightness: 100 }

test "each actor loses their treble, and some level, as their own channel dulls" (role: Role) {
  heard = [100, 60, 20].map(brightness => speaking(role, Channel { ..on_mic, brightness }, on_mic))
  expect treble_share(heard[0]) > 2.0 * treble_share(heard[1])
  expect treble_share(heard[1]) > 2.0 * treble_share(heard[2])
  expect loudness(heard[0]) > loudness(heard[1]) and loudness(heard[1]) > loudness(heard[2])
}

test "a far voice doesn't brighten again as the microphone turns its back" {
  (aside, away) = (Channel { level: 25, brightness: 40 }, Channel { level: 25, brightness: 14 })
  expect treble_share(speaking(:second, away, on_mic))
    < treble_share(speaking(:second, aside, on_mic))
}

// The studio's steady hiss is no part of a voice, but it outweighs the treble of a faint one.
fn without_hiss(samples: [F64]) -> List<F64> {
  no_lines = Scene { ..terrace.scene(), lines: [] }
  hiss = play_steadily(Mix {}, samples.size / tick_samples, scene: no_lines)
  List.filled_by(samples.size, at => samples[at] - hiss[at])
}

test "at any distance, every turn away makes a voice duller" {
  (role, level) = (each(Role.all), each(100, 50, 25, 12))
  shares = [100, 80, 60, 40, 20, 14].map(brightness => {
    treble_share(without_hiss(speaking(role, Channel { level, brightness }, on_mic)))
  })

  for i in 1..shares.size { expect shares[i] < shares[i - 1] }
}

test "each actor's loudness follows their own level, and keeps its tone" (role: Role) {
  (near, far) =
    (speaking(role, on_mic, on_mic), speaking(role, Channel { ..on_mic, level: 50 }, on_mic))
  expect 0.45 < loudness(far) / loudness(near) < 0.6
  expect 0.8 < treble_share(far) / treble_share(near) < 1.25
}

test "an actor sounds the same however the silent one is covered" (role: Role) {
  expect speaking(role, on_mic, Channel { level: 10, brightness: 20 })
    == speaking(role, on_mic, on_mic)
}

test "every scripted line is heard at the ticks that it's graded on, and not before" (
  title: Title,
) {
  set_time_limit(120s)
  scene = title.scene()
  for line in scene.lines {
    var mixer = Mixer(scene, rate), levels = List<F64>()
    (first, second) = if line.role == :first { (on_mic, Channel {}) } else { (Channel {}, on_mic) }
    for tick in line.start - 6..line.end + 12 {
      mixer.follow(Mix { tick, first, second, is_audible: true })
      levels.push(loudness(mixer.play_tick()))
    }

    // The first and last syllables are loud, and only hiss and echo lie outside them.
    expect levels[..6].all(it => it < 0.002) and levels[6..18].any(it => it > 0.05)
    expect levels[levels.size - 24..].any(it => it > 0.05) and levels[levels.size - 1] < 0.02
  }
}

// What's heard of Anton's first line as the session goes on, with a hurried swing halfway through.
fn listen_along(edit session: Session, controls: Controls) -> List<F64> {
  while session.tick() != 90 { session.advance(controls) }
  var mixer = Mixer(terrace.scene(), rate), samples = List<F64>()
  while session.tick() < 200 {
    mixer.follow(mix_of(session))
    samples.extend(mixer.play_tick())
    session.advance(if session.tick() < 150 { controls } else { aimed_at(500.0, 60.0, twist: 4) })
  }

  samples
}

test "a rehearsal and a take are heard, and playback repeats the take sample for sample" {
  near = aimed_at(278.0, 100.0, twist: 0)
  var session = Session(terrace.scene(), near)
  session.rehearse()
  expect loudness(listen_along(edit session, near)) > 0.05
  session.roll()
  caught = listen_along(edit session, near)
  expect loudness(caught) > 0.05

  session.advance(near)
  session.cut()
  while session.phase != :playback { session.advance(near) }
  expect listen_along(edit session, aimed_at(610.0, 30.0, twist: 6)) == caught
}

test "the edit has each passage's own sound, and is silent where one is missing" {
  // The first take has the first line, and the second the third. The second line has none.
  var session = Session(terrace.scene(), Controls()), caught = List<Mix>()
  for (line, until, controls) in [
    (0, 300, aimed_at(278.0, 100.0, twist: 0)),
    (2, 730, aimed_at(500.0, 60.0, twist: 4)),
  ] {
    session.roll(line: line)
    while session.tick() < until {
      session.advance(controls)
      if session.phase == :rolling { caught.push(mix_of(session)) }
    }

    session.cut()
  }

  session.play_edit()
  var mixer = Mixer(terrace.scene(), rate)
  for tick in 0..727 {
    mix = mix_of(session)
    mixer.follow(mix)
    heard = loudness(mixer.play_tick())
    if tick < 254 or tick >= 510 {
      expect caught.any(it => it == Mix { ..mix, action_tick: it.action_tick }) and heard > 0.0001
    } else if tick > 264 {
      expect heard < 0.00001
    }

    session.advance(Controls())
  }
}

test "the sound jumps with the picture, however little of a wait is skipped" {
  var session = shoot(Controls(), Controls()), mixer = Mixer(terrace.scene(), rate)
  session.seek(each(0, 70, 75, 79))
  mixer.follow(mix_of(session))
  _ = mixer.play_tick()
  session.set_skipping(true)
  mixer.follow(mix_of(session))
  expect session.tick() == 81 and mixer.time.is_near(seconds_at(81), 0.001)
}

// The mix and the loudness at each tick that's played.
fn hear_out(take session: Session) -> Map<Int, (Mix, F64)> {
  var mixer = Mixer(session.scene(), rate), heard = Map<Int, (Mix, F64)>()
  while not session.playhead.is_paused {
    mixer.follow(mix_of(session))
    heard[session.tick()] = (mix_of(session), loudness(mixer.play_tick()))
    session.advance(Controls())
  }

  heard
}

test "with the waits skipped, each moment sounds as it did" (title: Title) {
  set_time_limit(120s)
  var session = Session(title.scene(), Controls())
  session.roll()
  while session.phase != :playback {
    session.advance(Controls())
    if session.tick() == 750 { session.cut() }
  }

  whole = hear_out(session)
  session.set_skipping(true)
  skipped = hear_out(session)
  for tick, (mix, level) in skipped {
    expect Mix { ..mix, jumps: 0 } == whole[tick].0

    // Where there was only hiss, no echo is carried over a jump.
    if whole[tick].1 < 0.0006 { expect level < 0.00065 }
  }

  for line in title.scene().lines[..3] {
    ticks = List.filled_by(line.end - line.start, i => line.start + i)
    expect (ticks.sum(tick => skipped[tick].1) / ticks.sum(tick => whole[tick].1)).is_near(
      1.0,
      0.02,
    )
  }
}

test "a hurried move adds a rumble" {
  steady = aimed_at(278.0, 100.0, twist: 0)
  hurried = playback(shoot(aimed_at(560.0, 100.0, twist: 0), steady))
  expect strength(hurried, 30, 80) > 20.0 * strength(heard_from(steady), 30, 80)
}

// Half a second before the first line, when there's nothing else to hear.
fn handling_noise(rumble: Percent) -> F64 { loudness(play_steadily(Mix { rumble }, 30)) }

test "the rumble is as loud as the meter says" {
  expect handling_noise(0) < 0.001
  expect (handling_noise(40) / handling_noise(20)).is_near(2.0, 0.1)
  expect (handling_noise(80) / handling_noise(40)).is_near(2.0, 0.1)
}

test "the sound catches up with a picture that's a little ahead or behind" {
  var mixer = Mixer(terrace.scene(), rate)
  start = 300 + each(-6, 6)
  mixer.follow(Mix { tick: 300, is_audible: true })
  for tick in start..start + 90 {
    mixer.follow(Mix { tick, is_audible: true })
    _ = mixer.play_tick()
  }

  expect mixer.time.is_near(seconds_at(start + 90), 0.005)
}

test "playback takes up a word where it was paused" {
  var session = shoot(Controls(), Controls()), mixer = Mixer(terrace.scene(), rate)
  session.seek(100)
  session.play_or_pause()
  for _ in 0..11 {
    mixer.follow(mix_of(session))
    _ = mixer.play_tick()
  }

  session.play_or_pause()
  mixer.follow(mix_of(session))
  expect mixer.time.is_near(seconds_at(100), 0.005)
}

test "after any silence, the sound comes back in step with the picture" (
  silent_ticks: u8,
  moved: i8,
  is_hidden: Bool,
) {
  var mixer = Mixer(terrace.scene(), 600.0), block = List.filled(10, F32(0.0))
  mixer.follow(Mix { tick: 300, is_audible: true })

  // A hidden tab sends nothing, and a paused one goes on sending the same tick.
  for _ in 0..=Int(silent_ticks) + if is_hidden { 20 } else { 0 } {
    if not is_hidden { mixer.follow(Mix { tick: 300 }) }
    mixer.fill(edit block)
  }

  mixer.follow(Mix { tick: 300 + Int(moved), is_audible: true })
  expect mixer.time.is_near(seconds_at(300 + Int(moved)), 0.001)
}

test "a whisper has to be caught from closer than a murmur" {
  var session = Session(terrace.scene(), Controls())
  session.rehearse()
  while session.tick() < 1800 { session.advance(Controls()) }
  expect mix_of(session).second.level == 4400 / (session.sample()?.second.distance else 1)
}

// The ticks before "Action!" at which a loud sound begins.
fn knocks(take session: Session) -> List<Int> {
  var mixer = Mixer(session.scene(), rate), ticks = List<Int>(), was_loud = false
  while session.tick() < session.action_tick {
    mixer.follow(mix_of(session))
    is_loud = loudness(mixer.play_tick()) > 0.02
    if is_loud and not was_loud { ticks.push(session.tick()) }
    was_loud = is_loud
    session.advance(Controls())
  }

  ticks
}

test "the slate pips and claps before a take, but not before a rehearsal" {
  var session = Session(terrace.scene(), Controls())
  session.rehearse()
  expect knocks(session) == []
  session.roll()
  expect knocks(session) == [-180, -120, -60, -9]
}

test "a pickup's slate counts down to its own passage" {
  // Only the slate is to be heard, so the lines are given no syllables.
  lines = terrace.scene().lines.map(line => scene.Line { ..line, speech: speech.speak("", 0.0) })
  var session = Session(Scene { ..terrace.scene(), lines }, Controls())
  session.roll(line: 3)
  expect knocks(session) == [547, 607, 667, 718]
}

test "the line before a pickup is still heard in its countdown, with its own reach" {
  // Rosa calls out line 8 up to tick 1632, and Tomas whispers line 9.
  var session = Session(Title.ferry.scene(), Controls()), heard = List<F64>()
  var mixer = Mixer(session.scene(), rate)
  session.roll(line: 8)
  while session.tick() < 1560 {
    mixer.follow(mix_of(session))
    samples = mixer.play_tick()

    // This lies between two of the slate's pips.
    if session.tick() > 1530 { heard.extend(samples) }
    session.advance(Controls())
  }

  expect loudness(heard) > 0.01
  expect mix_of(session).second.level == 8000 / (session.sample()?.second.distance else 1)
}

test "the sound stops when playback is paused, or when the frames stop coming" {
  var session = shoot(Controls(), Controls()), mixer = Mixer(terrace.scene(), rate)
  session.seek(100)
  mixer.follow(mix_of(session))
  for _ in 0..4 { _ = mixer.play_tick() }
  expect loudness(mixer.play_tick()) > 0.02
  for _ in 0..25 { _ = mixer.play_tick() }
  expect loudness(mixer.play_tick()) < 0.0001

  session.play_or_pause()
  expect not mix_of(session).is_audible
}

test "no mix makes the sound clip or blow up" (mixes: List<Mix>, is_low_rate: Bool) {
  var mixer = Mixer(terrace.scene(), if is_low_rate { 8000.0 } else { 96_000.0 })
  for mix in mixes {
    mixer.follow(Mix { ..mix, tick: mix.tick % 2100 })
    expect mixer.play_tick().all(sample => sample.abs() <= 0.81)
  }
}
