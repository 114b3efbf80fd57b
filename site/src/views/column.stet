// The takes, the verdict, the dips and the script. Beside the stage, this column scrolls by itself
// to what the player needs. Below the stage it has all the room that it wants, and so nothing to
// scroll.
import browser

import ../game
import ./dips { Dips }
import ./script { Script }
import ./takes { Takes }
import ./verdict { VerdictCard }

pub view Column() {
  <aside>
    <Takes/>
    if game.report is some(report) {
      <VerdictCard report={report}/>
      <Dips/>
    }
    <Script/>
  </aside>
}

// Starting the same line again changes neither the phase nor the cue, but the player may have
// scrolled away from it.
pub fn return_to_cue() { follow_script.restart() }

task follow_script {
  run while game.phase.is_acted()
  restart on game.phase, game.cue_index

  await next_draw()

  // The line before is the one that has just been graded. After the last, none is highlighted.
  index = game.cue_index else (game.scene.lines.size - 1)
  for number in max(1, index)..=index + 1 { bring_into_view(".script li:nth-child({number})") }
}

task show_verdict {
  run while game.phase == :wrap

  await next_draw()

  // The takes are just above it, and come too if there's room.
  for part in [".takes", ".verdict"] { bring_into_view(part) }
}

// In pixels, between what's brought into view and the column's edge.
const margin = 8.0

// `scroll_into_view` could scroll the page as well, which would move the stage under the pointer.
fn bring_into_view(selector: Str) {
  column = document.element("aside")
  outer = column.get_bounding_client_rect()
  inner = document.element(selector).get_bounding_client_rect()
  hidden_below = max(0.0, inner.bottom + margin - outer.bottom)
  column.scroll_by(0, min(hidden_below, inner.top - margin - outer.top))
}
