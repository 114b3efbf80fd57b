// The main picture, which is also where the player's hands are.
import ../game
import ../hands
import ../picture/world { World }
import ../rules/clock { seconds_at, ticks_a_second }
import ../rules/geometry { Frame, stage_width }
import ../sound/mixer { clap_lead }
import ./caption { Caption }
import ./guides { Guides }
import ./viewfinder { Viewfinder }

const whole_stage = Frame { center_x: stage_width / 2.0, top: 0.0, width: stage_width }

pub view Stage() {
  live is_playback = game.phase == :playback
  live seen = if @is_playback { game.scene.frame_at(game.tick) } else { whole_stage }

  <div
    id="stage"
    class="stage"
    class.playback={@is_playback}
    tabindex="0"
    role="application"
    aria-label="The stage. The arrow keys swing the boom, and Space flips the microphone."
    on.keydown={press_key(event)}
    on.keyup={hands.release(event.key)}
    on.blur={hands.release_all()}
    on.pointerdown={
      if not @is_playback { hands.press(event) } else if event.button == 0 { game.play_or_pause() }
    }
    on.pointermove={hands.move(event)}
    on.pointerup={hands.lift(event)}
    on.pointercancel={hands.lift(event)}
    on.wheel={
      if @is_playback { return }
      event.prevent_default()
      hands.turn_wheel(event)
    }
  >
    if game.sample is some(sample) {
      <svg
        class="picture"
        viewBox="{@seen.left()} {@seen.top} {@seen.width} {@seen.height()}"
        aria-hidden="true"
      >
        <World
          title={game.title}
          scene={game.scene}
          tick={game.tick}
          pose={sample.pose}
          is_rolling={game.is_shooting}
        />
        if not @is_playback {
          <Viewfinder/>
          <Guides sample={sample}/>
        }
      </svg>
    } else {
      <p class="picture missing">"Scene missing"</p>
    }
    match game.phase {
      :ready if not game.has_begun => <Welcome/>
      :slate => <Slate/>
      :playback => <Projection/>
      :wrap => <p class="shout">"Cut!"</p>
      :rolling if game.session.recording.samples.size <= 45 => <p class="shout">"Action!"</p>
      else => {}
    }
    if game.phase is :rehearsal | :rolling | :playback and game.sample is not none { <Caption/> }
  </div>
}

fn press_key(event: KeyEvent) {
  if event.ctrl or event.alt or event.meta { return }
  match event.key {
    "ArrowUp" | "ArrowDown" | "ArrowLeft" | "ArrowRight" => hands.hold(event.key)
    " " if event.repeat => {}
    " " => if game.phase == :playback { game.play_or_pause() } else { hands.flip() }
    else => return
  }

  event.prevent_default()
}

view Welcome() {
  <div class="welcome">
    <strong>"Catch every line. Stay out of the picture."</strong>
    "You hold the microphone. Keep it near whoever is speaking, and keep the pole and its shadow out of the white frame. Start with a rehearsal."
  </div>
}

view Projection() {
  <div class="vignette"></div>
  if game.sample?.intruder is some(intruder) { <p class="alarm-tag">"{intruder.label} in shot"</p> }
}

view Slate() {
  live ticks_left = game.session.action_tick - game.tick

  <div class="slate">
    <div class="stick" class.shut={seconds_at(@ticks_left) <= clap_lead}></div>
    <div class="board">
      <span>{game.title.label}</span>
      <span>"Take {game.session.slate_number()}"</span>
      <strong>{@ticks_left.ceil_div(ticks_a_second)}</strong>
    </div>
  </div>
}
