// Keeps the player's best takes in the browser.
import storage

import ./game
import ./rules/bests { Best, Bests }
import ./scenes/program { Title }

live saved = storage.slot("bests", Bests {})

pub fn best_of(title: Title) -> Best? { @saved.value.scenes.get(title.name) }

task keep_best {
  restart on game.report

  report = game.report else return
  title = game.title
  @saved.change(it => it.note(title.name, report))
}
