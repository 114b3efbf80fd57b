// The last scene is quick. The actors dance round each other, and the lamp rises and falls to fake
// the swell, so the shadow does too.
import ../rules/actor { Actor, Stance, left, right }
import ../rules/clock { tick_at }
import ../rules/geometry { Frame, Point, point }
import ../rules/scene { Scene, line }
import ../rules/track { Track, move }

pub fn scene() -> Scene {
  Scene {
    cast: [tomas(), rosa()],
    lines: [
      line(:first, 1.4, "No passengers on this deck, miss."),
      line(:second, 4.3, "Then arrest me."),
      line(:first, 6.0, "I am only the cook."),
      line(:second, 8.1, "Then dance, and we shall both be in trouble."),
      line(:first, 12.0, "I should warn you that I lean to port."),
      line(:second, 15.4, "Everything on this boat leans to port."),
      line(:first, 21.4, "Marry me. We dock on Tuesday."),
      line(:second, 24.7, "Tuesday? Oh, do get up at once!", delivery: :call),
      line(:first, 29.6, "Was that a no?", delivery: :whisper),
      line(:second, 31.6, "That was a Monday.", delivery: :whisper),
    ],
    camera: Track {
      start: Frame { center_x: 310.0, top: 142.0, width: 210.0 },
      moves: [
        move(8.0, 11.0, Frame { center_x: 330.0, top: 140.0, width: 240.0 }),
        move(11.5, 18.5, Frame { center_x: 445.0, top: 141.0, width: 220.0 }),
        move(20.0, 21.6, Frame { center_x: 470.0, top: 183.0, width: 170.0 }),
        move(26.6, 27.8, Frame { center_x: 468.0, top: 143.0, width: 160.0 }),
        move(28.0, 30.0, Frame { center_x: 468.0, top: 149.0, width: 112.0 }),
      ],
    },
    lamp: swell(),
    ticks: tick_at(36.0),
  }
}

fn swell() -> Track<Point> {
  (crest, trough, seconds) = (point(614.0, 84.0), point(614.0, 196.0), 2.75)
  Track {
    start: trough,
    moves: List.filled_by(
      14,
      i => move(F64(i) * seconds, F64(i + 1) * seconds, if i % 2 == 0 { crest } else { trough }),
    ),
  }
}

fn tomas() -> Actor {
  Actor {
    name: "Tomas",
    costume: :sailor,
    height: 173.0,
    pitch: 100.0,
    throat: 0.96,
    blocking: Track {
      start: Stance { x: 246.0, facing: right },
      moves: [
        move(1.0, 3.0, Stance { x: 280.0, facing: right }),
        move(5.8, 6.8, Stance { x: 276.0, facing: right, lean: -5.0 }),
        move(9.4, 10.8, Stance { x: 290.0, facing: right, reach: 0.85 }),
        move(11.0, 13.2, Stance { x: 366.0, facing: right, reach: 0.85 }),
        move(13.2, 14.6, Stance { x: 396.0, facing: left, lean: 8.0, reach: 0.85 }),
        move(15.2, 17.4, Stance { x: 424.0, facing: left, reach: 0.85 }),
        move(17.4, 19.0, Stance { x: 432.0, facing: right, reach: 0.3 }),
        move(19.8, 21.2, Stance { x: 436.0, facing: right, kneel: 1.0, reach: 0.8 }),
        move(26.8, 28.0, Stance { x: 444.0, facing: right }),
        move(33.2, 34.6, Stance { x: 447.0, facing: right, lean: 7.0, reach: 1.0 }),
      ],
    },
  }
}

fn rosa() -> Actor {
  Actor {
    name: "Rosa",
    costume: :sundress,
    height: 171.0,
    pitch: 226.0,
    throat: 1.2,
    blocking: Track {
      start: Stance { x: 364.0, facing: 0.4 },
      moves: [
        move(3.4, 4.2, Stance { x: 362.0, facing: left }),
        move(8.0, 10.0, Stance { x: 346.0, facing: left, reach: 0.85 }),
        move(11.0, 12.4, Stance { x: 336.0, facing: left, reach: 0.85 }),
        move(12.4, 14.4, Stance { x: 338.0, facing: right, lean: -6.0, reach: 0.85 }),
        move(15.0, 19.0, Stance { x: 502.0, facing: right, reach: 0.3 }),
        move(19.2, 20.8, Stance { x: 510.0, facing: -0.8, sit: 1.0 }),
        move(27.0, 28.2, Stance { x: 490.0, facing: left }),
        move(33.2, 34.6, Stance { x: 486.0, facing: left, lean: 5.0, reach: 1.0 }),
      ],
    },
  }
}
