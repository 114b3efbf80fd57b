// Chooses the scene.
import widgets/tabs

import ../game
import ../progress
import ../scenes/program { Title }
import ./verdict { StarRow }

pub view CallSheet() {
  // A take in progress can't be walked out on by accident.
  live locked =
    Title.all.filter(title => game.is_shooting and title != game.title).map(title => Int(title))

  <tabs.Tabs
    id="scenes"
    aria-label="Scenes"
    items={Title.all}
    selected={game.title}
    disabled={@locked}
    on.select={game.choose(value)}
  >
    view label(title) {
      {title.label}
      <StarRow stars={progress.best_of(title)?.stars else 0}/>
    }
  </tabs.Tabs>
}
