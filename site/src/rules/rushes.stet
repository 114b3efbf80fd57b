// Every take that's been shot of a scene.
import ./recording { Take }
import ./scene { Scene }

// The takes are in the order that they were shot, so take 1 is the first.
pub type Rushes { pub readonly scene: Scene, pub readonly takes: List<Take> }
  claim every it in @takes { identical(it.scene, @scene) and not it.samples.is_empty() }

pub fn Rushes.new(take scene: Scene) -> Rushes {
  claim identical(result.scene, scene) and result.takes.is_empty()

  Rushes { scene, takes: [] }
}

// Every earlier take is still there, under the same number and just as it was.
pub spec fn Rushes.goes_on_from(self, earlier: Rushes) -> Bool {
  identical(@scene, earlier.scene)
    and earlier.takes.size <= @takes.size
    and every index, it in earlier.takes { identical(@takes[index], it) }
}

pub fn Rushes.keep(edit self, take it: Take) {
  proved require identical(it.scene, @scene) and not it.samples.is_empty()
  claim @goes_on_from(old self)
  claim @takes.size == old @takes.size + 1 and identical(@takes[old @takes.size], it)

  @takes.push(it)
}
