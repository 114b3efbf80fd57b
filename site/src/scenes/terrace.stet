// The first scene is gentle. The lamp is low, so the shadow stays above the pole.
import ../rules/actor { Actor, Stance, left, right }
import ../rules/clock { tick_at }
import ../rules/geometry { Frame, point }
import ../rules/scene { Scene, line }
import ../rules/track { Track, move }

pub fn scene() -> Scene {
  Scene {
    cast: [anton(), vera()],
    lines: [
      line(:first, 1.6, "There you are. They are all asking for you."),
      line(:second, 5.8, "Let them ask. I came out to see the moon."),
      line(:first, 10.0, "It is made of plywood, you know."),
      line(:second, 13.6, "Must you find fault with everything I love?"),
      line(:first, 18.0, "I was rather hoping to be on the list."),
      line(:second, 22.2, "You are on it. Just below the moon."),
      line(:first, 26.2, "Then I shall find a ladder."),
      line(:second, 29.6, "Oh, be quiet, and come here.", delivery: :whisper),
    ],
    camera: Track {
      start: Frame { center_x: 345.0, top: 138.0, width: 270.0 },
      moves: [
        move(4.0, 8.0, Frame { center_x: 365.0, top: 140.0, width: 220.0 }),
        move(13.0, 16.5, Frame { center_x: 420.0, top: 134.0, width: 280.0 }),
        move(18.0, 22.0, Frame { center_x: 465.0, top: 141.0, width: 190.0 }),
        move(26.0, 30.0, Frame { center_x: 476.0, top: 146.0, width: 125.0 }),
      ],
    },
    lamp: Track { start: point(612.0, 262.0) },
    ticks: tick_at(35.0),
  }
}

fn anton() -> Actor {
  Actor {
    name: "Anton",
    costume: :tuxedo,
    height: 176.0,
    pitch: 112.0,
    throat: 1.0,
    blocking: Track {
      start: Stance { x: 258.0, facing: right },
      moves: [
        move(1.4, 4.2, Stance { x: 322.0, facing: right }),
        move(9.6, 10.6, Stance { x: 326.0, facing: right, lean: 6.0, reach: 0.6 }),
        move(12.4, 13.6, Stance { x: 326.0, facing: right }),
        move(17.4, 21.0, Stance { x: 436.0, facing: right }),
        move(25.8, 27.6, Stance { x: 450.0, facing: right, reach: 0.7 }),
        move(31.6, 33.2, Stance { x: 455.0, facing: right, lean: 10.0, reach: 1.0 }),
      ],
    },
  }
}

fn vera() -> Actor {
  Actor {
    name: "Vera",
    costume: :gown,
    height: 168.0,
    pitch: 208.0,
    throat: 1.17,
    blocking: Track {
      start: Stance { x: 412.0, facing: right },
      moves: [
        move(4.8, 5.6, Stance { x: 410.0, facing: left }),
        move(13.0, 16.4, Stance { x: 510.0, facing: right }),
        move(21.2, 22.2, Stance { x: 508.0, facing: left }),
        move(28.6, 30.2, Stance { x: 498.0, facing: left, lean: 3.0, reach: 0.8 }),
        move(31.6, 33.2, Stance { x: 494.0, facing: left, lean: 3.0, reach: 1.0 }),
      ],
    },
  }
}
