// The scenes on the day's call sheet, from the easiest to the hardest.
import ../rules/scene { Scene }
import ./ferry
import ./station
import ./terrace

pub table Title | label: Str          | brief: Str {
  terrace       | "The Terrace"       | "Two voices and a slow stroll. Stay close, and flip between them."
  station       | "The Last Train"    | "The lamp is high, so mind your shadow. They stand up without warning."
  ferry         | "The Evening Ferry" | "Quick lines, a dance, and a lamp that rises and falls with the swell."
}

pub fn Title.scene(self) -> Scene {
  match self {
    :terrace => terrace.scene()
    :station => station.scene()
    :ferry => ferry.scene()
  }
}
