// The best clean take of each scene, or its best finished edit, which is kept between visits.
import json { Json }

import ./grading { Report, Stars }
import ./hearing { Percent }

pub data Best { stars: Stars, score: Percent }
pub Best is Json

// The keys are the scenes' names.
pub data Bests { scenes: Map<Text, Best> = Map() }
pub Bests is Json

// Stars count first, and the score settles a tie.
fn Best.beats(self, other: Best) -> Bool { (@stars, @score) > (other.stars, other.score) }

pub fn Bests.note(edit self, scene: Str, report: Report) {
  // Only a whole, clean take or a finished edit is kept, and no star that's been earned is ever
  // lost.
  claim if report.verdict is not :clean(_) { identical(self, old self) }
  claim if report.verdict is :clean(stars) {
    @scenes.get(scene) is some(now) and now.stars >= stars
  }

  claim every name, before in old @scenes {
    @scenes.get(name) is some(now) and now.stars >= before.stars
  }

  // The scene's best is this take's own stars and score if it's better, and otherwise stays.
  claim if report.verdict is :clean(stars) {
    @scenes.get(scene) == better_of((old @scenes).get(scene), Best { stars, score: report.score() })
  }

  // No other scene's best is made, changed or lost.
  claim every name: Text {
    name == scene or @scenes.get(name) == (old @scenes).get(name)
  }

  :clean(stars) = report.verdict else return
  latest = Best { stars, score: report.score() }
  if @scenes.get(scene) is some(best) and not latest.beats(best) { return }
  @scenes[scene] = latest
}

spec fn better_of(kept: Best?, latest: Best) -> Best {
  best = kept else return latest
  if latest.stars > best.stars or (latest.stars == best.stars and latest.score > best.score) {
    latest
  } else {
    best
  }
}
