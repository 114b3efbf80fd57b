// Chooses the scene.
import widgets/tabs

import ../game
import ../scenes/program { Title }

pub view CallSheet() {
  // A take in progress can't be walked out on by accident.
  live locked =
    Title.all.filter(title => game.is_shooting and title != game.title).map(title => Int(title))

  <tabs.Tabs
    id="scenes"
    aria-label="Scenes"
    items={Title.all}
    selected={game.title}
    disabled={@locked}
    on.select={game.choose(value)}
  >
    view label(title) { {title.label} }
  </tabs.Tabs>
}
