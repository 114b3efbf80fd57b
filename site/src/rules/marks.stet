// The tape marks on the floor, where an actor comes to a stop.
import ./actor { Actor, Stance }

// A shuffle that's shorter than this many centimeters stays on the same mark.
const mark_width = 24.0

// Where each mark is across the stage, in the order that they're first reached.
pub fn marks_of(actor: Actor) -> List<F64> {
  var marks: List<F64> = [actor.blocking.start.x]
  for move in actor.blocking.moves {
    if marks.all(x => (x - move.to.x).abs() >= mark_width) { marks.push(move.to.x) }
  }

  marks
}

const warning_seconds = 2.5

// Where the actor is about to walk, sit or stand up, from a little before they set off.
pub fn destination(actor: Actor, time: F64) -> Stance? {
  next = actor.blocking.at(time)
  is_far = (actor.spine(next.to).hip - actor.spine(next.from).hip).length() >= mark_width
  if is_far and next.elapsed > -warning_seconds { next.to } else { none }
}
