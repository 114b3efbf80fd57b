// The main picture, which is also where the player's hands are.
import ../game
import ../hands
import ../picture/world { World }
import ../rules/clock { ticks_a_second }
import ../rules/geometry { stage_height, stage_width }
import ./guides { Guides }
import ./viewfinder { Viewfinder }

pub view Stage() {
  <div
    id="stage"
    class="stage"
    tabindex="0"
    role="application"
    aria-label="The stage. The arrow keys swing the boom, and Space flips the microphone."
    on.keydown={press_key(event)}
    on.keyup={hands.release(event.key)}
    on.blur={hands.release_all()}
    on.pointerdown={hands.press(event)}
    on.pointermove={hands.move(event)}
    on.pointerup={hands.lift(event)}
    on.pointercancel={hands.lift(event)}
    on.wheel.prevent={hands.turn_wheel(event)}
  >
    <svg class="picture" viewBox="0 0 {stage_width} {stage_height}" aria-hidden="true">
      <World
        title={game.title}
        scene={game.scene}
        tick={game.tick}
        pose={game.sample.pose}
        is_rolling={game.is_shooting}
      />
      <Viewfinder/>
      <Guides/>
    </svg>
    match game.phase {
      :slate => <Slate/>
      :wrap => <p class="shout">"Cut!"</p>
      :rolling if game.tick < 45 => <p class="shout">"Action!"</p>
      else => {}
    }
  </div>
}

fn press_key(event: KeyEvent) {
  if event.ctrl or event.alt or event.meta { return }
  match event.key {
    "ArrowUp" | "ArrowDown" | "ArrowLeft" | "ArrowRight" => hands.hold(event.key)
    " " => if not event.repeat { hands.flip() }
    else => return
  }

  event.prevent_default()
}

view Slate() {
  <div class="slate">
    <div class="stick"></div>
    <div class="board">
      <span>{game.title.label}</span>
      <span>"Take {game.session.take_number}"</span>
      <strong>{(-game.tick).ceil_div(ticks_a_second)}</strong>
    </div>
  </div>
}
