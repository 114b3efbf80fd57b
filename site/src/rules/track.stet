// Something that's directed to move during a scene, such as an actor, the camera or the lamp.

pub data Move<T> { from: F64, until: F64, to: T }

// The moves are in order, and don't overlap.
pub data Track<T> { start: T, moves: List<Move<T>> = [] }

// A track at one time, which is `elapsed` seconds into a move that takes `length`.
pub data Between<T> { from: T, to: T, elapsed: F64, length: F64 }

pub fn move<T: Owned>(from: F64, until: F64, take to: T) -> Move<T> { Move { from, until, to } }

pub fn Track.at<T: Copy + Owned>(self, time: F64) -> Between<T> {
  var from = @start
  for move in @moves {
    if time < move.until {
      return Between {
        from,
        to: move.to,
        elapsed: time - move.from,
        length: move.until - move.from,
      }
    }

    from = move.to
  }

  Between { from, to: from, elapsed: 0.0, length: 1.0 }
}

pub fn Between.progress<T: Copy + Owned>(self) -> F64 { ease(@elapsed / @length) }

// Runs from 0 to 1, starting and stopping gently.
pub fn ease(part: F64) -> F64 {
  t = part.clamp(0.0, 1.0)
  t * t * (3.0 - 2.0 * t)
}

test "a track waits, moves, waits again, and stays where it ends" {
  track = Track { start: 10.0, moves: [move(1.0, 3.0, 20.0), move(5.0, 6.0, 0.0)] }
  values = [0.0, 1.0, 2.0, 4.0, 5.5, 99.0].map(time => {
    now = track.at(time)
    now.from + (now.to - now.from) * now.progress()
  })

  expect values == [10.0, 10.0, 15.0, 20.0, 10.0, 0.0]
}
