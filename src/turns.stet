// Shares the processors among folding checks, the largest of which take seconds.
import error
import server/slots

// Each lane has its own queues, so a check never waits for that of a much larger pattern. The time
// that one takes grows with the square of its creases, from about 15 ms at 500 to 1.5 s at 5,000.
table Lane | max_creases: Size {
  small    | 500
  medium   | 2_000
  large    | Size.max_items()
}

// The checks that are running share the processors, so more would only slow each of them down.
const checks_per_lane = 8

const max_wait = 20s

// An edit during the wait can give a pattern more creases than its lane takes.
pub type Turn<R> = done(R) | move_to_next_lane

// Runs `check` when the member's turn comes, in the lane for a pattern with that many creases.
// `check` is given the most creases that its lane takes.
pub fn run<R: Owned>(
  member: Str,
  creases: Size,
  check: fn(Size) -> Turn<R> fails error.Error,
) -> R {
  deadline = Clock.monotonic() + max_wait
  for lane in Lane.all {
    if creases > lane.max_creases { continue }

    // A member has one check in a lane's shared queue at a time, so that they can't fill it.
    turn = in_slot("{lane.name} checks for {member}", 1, deadline, () => {
      in_slot("{lane.name} checks", checks_per_lane, deadline, () => check(lane.max_creases))
    })

    match take turn {
      :done(found) => return found
      :move_to_next_lane => continue
    }
  }

  panic("the last lane takes any pattern")
}

fn in_slot<R: Owned>(
  queue: Str,
  slot_count: Int,
  deadline: MonotonicTime,
  work: fn() -> R fails error.Error,
) -> R {
  slots.run_when_free(queue, () => slot_count, deadline - Clock.monotonic(), work) else fail busy()
}

pub fn busy() -> error.Error {
  error.new(429, "the server is busy with other checks, so try again shortly", code: "busy")
}
