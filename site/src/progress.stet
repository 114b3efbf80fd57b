// Keeps the player's best takes and best edits in the browser.
import storage

import ./game
import ./rules/bests { Best, Bests }
import ./rules/grading { Report }
import ./scenes/program { Title }

// Each name is written out in its call, so that `stet check` can keep it from being lost.
live takes_slot = storage.slot("bests", Bests {}, on.outside_change: @best_takes.restore())
live edits_slot = storage.slot("best-edits", Bests {}, on.outside_change: @best_edits.restore())

live best_takes = saved_bests(@takes_slot)
live best_edits = saved_bests(@edits_slot)

pub fn best_of(title: Title) -> Best? { @best_takes.best_of(title) }
pub fn best_edit_of(title: Title) -> Best? { @best_edits.best_of(title) }

task keep_bests {
  restart on game.title, game.takes.size

  // Only a clean report can become a best, which `Bests.note` sees to. Noting any other still
  // writes to storage, so the player hears after any take if that's full.
  @best_takes.note(game.title, grading.report(game.takes.last() else return))

  // An edit counts as soon as it's finished, watched or not. Until then, its slot isn't written.
  if game.edit_report.verdict is :clean(_) { @best_edits.note(game.title, game.edit_report) }
}

// Each scene's best of one kind, which every tab shares.
helper saved_bests(saved: storage.slot<Bests>) {
  // The reports that this tab has noted.
  var earned: List<(Title, Report)> = []

  pub fn best_of(title: Title) -> Best? { saved.value.scenes.get(title.name) }

  pub fn note(title: Title, report: Report) {
    if not @earned.has((title, copy report)) { @earned.push((title, report)) }
    saved.change(it => it.note(title.name, report))
  }

  // Storage has no lock, so another tab may save before it has heard of this one's latest best.
  pub fn restore() {
    var bests = copy (saved.found else return)
    for (title, report) in @earned { bests.note(title.name, report) }
    if saved.found != bests { saved.set(bests) }
  }
}
