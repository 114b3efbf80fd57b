// What the director made of the take.
import icons { Icon }

import ../game
import ../progress
import ../rules/grading { Report, Stars, Verdict }

pub table headline(verdict: Verdict) -> Text {
  :spoiled                    => "Spoiled"
  :cut_short                  => "Cut short"
  :pickup                     => "Pickup"
  :unfinished(covered, lines) => "{covered} of {lines} lines"
  :clean(0)                   => "Clean, but unusable"
  :clean(1)                   => "Usable"
  :clean(2)                   => "Print it"
  :clean(_)                   => "Perfect"
}

expect [0, 1, 2, 3].map(stars => headline(:clean(stars)))
  == ["Clean, but unusable", "Usable", "Print it", "Perfect"]

table remark(verdict: Verdict) -> Str {
  :spoiled          => "“Very moving. Who played the microphone?”"
  :cut_short        => "“Who said cut? I say cut.”"
  :pickup           => "“We can cut that in.”"
  :unfinished(_, _) => "“I can't cut what you haven't shot.”"
  :clean(0)         => "“Lovely picture. What were they saying?”"
  :clean(1)         => "“We can fix it in the mix.”"
  :clean(2)         => "“Good. One more, for safety?”"
  :clean(_)         => "“I could hear their hearts beating.”"
}

pub view VerdictCard(report: Report) {
  <div class="verdict" class.spoiled={report.verdict == :spoiled} role="status">
    <div class="headline">
      <h2>{headline(report.verdict)}</h2>
      if report.verdict is :clean(stars) { <StarRow stars={stars}/> }
    </div>
    <p class="remark">{remark(report.verdict)}</p>
    <p class="score">
      if game.is_showing_edit { <EditScore report={report}/> } else { <TakeScore report={report}/> }
    </p>
    if game.is_showing_edit { <BestEdit/> }
  </div>
}

view TakeScore(report: Report) {
  "Take {game.session.take_number}"
  if game.session.recording.pickup_line() is some(index) {
    " · from line {index + 1}"
  } else {
    " · sound {report.score()} out of 100"
    if progress.best_of(game.title) is some(best) { " · best {best.score}" }
  }
}

view EditScore(report: Report) {
  "The edit"
  if report.verdict is :clean(_) { " · sound {report.score()} out of 100" }
}

pub view BestEdit() {
  best = progress.best_edit_of(game.title) else return

  <p class="best-edit">"Best edit: {best.stars.with_noun("star", "stars")}, sound {best.score}"</p>
}

pub view StarRow(stars: Stars) {
  <span class="stars" role="img" aria-label="{stars} of 3 stars">
    for star in 1..=3 {
      <span class.earned={star <= stars}><Icon name={icons.star}/></span>
    }
  </span>
}
