// The second scene starts low, on a bench, and the camera jumps up when the actors do. The lamp is
// high, so the shadow reaches the frame before the pole.
import ../rules/actor { Actor, Stance, left, right }
import ../rules/clock { tick_at }
import ../rules/geometry { Frame, point }
import ../rules/scene { Scene, line }
import ../rules/track { Track, move }

pub fn scene() -> Scene {
  Scene {
    cast: [kit(), mabel()],
    lines: [
      line(:second, 1.4, "My train leaves in four minutes."),
      line(:first, 4.6, "Then we have just time to miss it."),
      line(:second, 7.8, "I have a ticket, a suitcase and a plan."),
      line(:first, 12.8, "And I have a ring, somewhere in this coat!", delivery: :call),
      line(:second, 17.2, "You have been saying that since Easter."),
      line(:first, 22.0, "It is a very deep coat!", delivery: :call),
      line(:second, 25.2, "Two minutes, Kit."),
      line(:first, 27.8, "Wait. Here. No, that is a peppermint."),
      line(:second, 32.8, "Then I will take the peppermint.", delivery: :whisper),
    ],
    camera: Track {
      start: Frame { center_x: 322.0, top: 178.0, width: 200.0 },
      moves: [
        move(3.0, 9.0, Frame { center_x: 322.0, top: 182.0, width: 160.0 }),
        move(11.2, 12.4, Frame { center_x: 330.0, top: 138.0, width: 230.0 }),
        move(16.6, 20.8, Frame { center_x: 425.0, top: 141.0, width: 250.0 }),
        move(26.0, 29.5, Frame { center_x: 458.0, top: 143.0, width: 170.0 }),
        move(30.0, 32.6, Frame { center_x: 464.0, top: 147.0, width: 120.0 }),
      ],
    },
    lamp: Track { start: point(614.0, 108.0) },
    ticks: tick_at(38.0),
  }
}

fn kit() -> Actor {
  Actor {
    name: "Kit",
    costume: :trench_coat,
    height: 175.0,
    pitch: 128.0,
    throat: 1.04,
    blocking: Track {
      start: Stance { x: 358.0, facing: -0.7, sit: 1.0 },
      moves: [
        move(4.2, 5.4, Stance { x: 356.0, facing: -0.7, sit: 1.0, lean: 12.0 }),
        move(11.4, 12.4, Stance { x: 366.0, facing: left }),
        move(18.4, 19.4, Stance { x: 366.0, facing: right }),
        move(21.6, 22.4, Stance { x: 368.0, facing: right, lean: 6.0, reach: 0.7 }),
        move(26.0, 29.0, Stance { x: 436.0, facing: right, lean: 4.0 }),
        move(29.6, 30.6, Stance { x: 438.0, facing: right, reach: 0.8 }),
        move(35.0, 36.4, Stance { x: 446.0, facing: right, lean: 7.0, reach: 1.0 }),
      ],
    },
  }
}

fn mabel() -> Actor {
  Actor {
    name: "Mabel",
    costume: :red_coat,
    height: 173.0,
    pitch: 188.0,
    throat: 1.14,
    blocking: Track {
      start: Stance { x: 286.0, facing: 0.3, sit: 1.0 },
      moves: [
        move(7.2, 8.0, Stance { x: 286.0, facing: 0.7, sit: 1.0, lean: 4.0 }),
        move(15.4, 16.4, Stance { x: 306.0, facing: right }),
        move(16.6, 21.2, Stance { x: 492.0, facing: right }),
        move(24.2, 25.0, Stance { x: 492.0, facing: left }),
        move(31.6, 32.8, Stance { x: 486.0, facing: left, lean: 4.0, reach: 0.8 }),
        move(35.0, 36.4, Stance { x: 483.0, facing: left, lean: 5.0, reach: 1.0 }),
      ],
    },
  }
}
