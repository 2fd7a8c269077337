// The moment of a sale, when tubes fly from the old signs into the new one.
import ./strokes { Stroke }

// The share of the flight that passes between the first tube's start and the last one's.
const stagger = 0.55

// Where each tube is as `progress` goes from 0 to 1. A tube that no old sign supplies rises from
// the drawer, which is `depth` below, and leftovers fall there.
pub fn in_flight(from: [Stroke], to: [Stroke], depth: F64, progress: F64) -> List<Stroke> {
  var unused = copy from, flying = List<Stroke>()
  for at, goal in to {
    start = if unused.find_where(each => each.kind == goal.kind) is some(found) {
      unused.remove(found)
    } else {
      goal.placed(0, depth)
    }

    delay = stagger * F64(at) / F64(to.size)
    flying.push(start.toward(goal, eased((progress - delay) / (1.0 - stagger))))
  }

  unused.map(each => each.placed(0, depth * eased(progress / stagger))) + flying
}

// Starts and stops gently, and stays still before 0 and after 1.
fn eased(progress: F64) -> F64 {
  share = progress.clamp(0, 1)
  share * share * (3.0 - 2.0 * share)
}
