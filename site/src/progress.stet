// Keeps the player's best takes and best edits in the browser.
import storage

import ./game
import ./rules/bests { Best, Bests }
import ./rules/grading { Report }
import ./scenes/program { Title }

live saved = storage.slot("bests", Bests {}, on.outside_change: restore_earned())
live saved_edits = storage.slot("best-edits", Bests {}, on.outside_change: restore_earned_edits())

// The reports on this tab's own takes, and on its finished edits.
var earned: List<(Title, Report)> = []
var earned_edits: List<(Title, Report)> = []

pub fn best_of(title: Title) -> Best? { @saved.value.scenes.get(title.name) }
pub fn best_edit_of(title: Title) -> Best? { @saved_edits.value.scenes.get(title.name) }

task keep_best {
  restart on game.title, game.takes.size

  report = grading.report(game.takes.last() else return)
  title = game.title
  if not @earned.has((title, copy report)) { @earned.push((title, report)) }
  @saved.change(it => it.note(title.name, report))
}

// An edit counts as soon as it's finished, whether or not it's watched.
task keep_best_edit {
  restart on game.title, game.takes.size

  title = game.title
  report = game.edit_report
  if report.verdict is not :clean(_) { return }
  if not @earned_edits.has((title, report)) { @earned_edits.push((title, report)) }
  @saved_edits.change(it => it.note(title.name, report))
}

fn restore_earned() {
  if restored(@saved.found, @earned) is some(bests) { @saved.set(bests) }
}

fn restore_earned_edits() {
  if restored(@saved_edits.found, @earned_edits) is some(bests) { @saved_edits.set(bests) }
}

// Storage has no lock, so another tab may save before it has heard of this one's latest best. This
// is what to save in its place, if anything.
fn restored(found: Bests?, reports: [(Title, Report)]) -> Bests? {
  var bests = copy (try found)
  for (title, report) in reports { bests.note(title.name, report) }
  if found != bests { bests } else { none }
}
