// Keeps the player's best takes in the browser.
import storage

import ./game
import ./rules/bests { Best, Bests }
import ./rules/grading { Report }
import ./scenes/program { Title }

live saved = storage.slot("bests", Bests {}, on.outside_change: restore_earned())

// The reports on this tab's own takes.
var earned: List<(Title, Report)> = []

pub fn best_of(title: Title) -> Best? { @saved.value.scenes.get(title.name) }

task keep_best {
  restart on game.title, game.takes.size

  report = grading.report(game.takes.last() else return)
  title = game.title
  if not @earned.has((title, report)) { @earned.push((title, report)) }
  @saved.change(it => it.note(title.name, report))
}

// Storage has no lock, so another tab may save before it has heard of this one's latest best.
fn restore_earned() {
  var bests = copy @saved.found else return
  for (title, report) in @earned { bests.note(title.name, report) }
  if @saved.found != bests { @saved.set(bests) }
}
