// The scenes on the day's call sheet, from the easiest to the hardest.
import ../rules/scene { Scene }
import ./terrace

pub table Title | label: Str    | brief: Str {
  terrace       | "The Terrace" | "Two voices and a slow stroll. Stay close, and flip between them."
}

pub fn Title.scene(self) -> Scene {
  match self {
    :terrace => terrace.scene()
  }
}
