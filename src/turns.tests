// These checks only sleep, on a simulated clock.
import tasks

type Ended = checked(max_creases: Size) | busy

// Returns how the check ended, and how long it had waited when it began or was refused. Its pattern
// had `counted` creases when it was sent, and has `loaded` by the time of its turn.
fn check(member: Str, counted: Size, lasts: Duration, loaded: Size = 0) -> (Ended, Duration) {
  sent = Clock.monotonic()
  run(member, counted, max_creases => {
    if loaded > max_creases { return :move_to_next_lane }
    waited = Clock.monotonic() - sent
    _ = tasks.sleep(lasts)
    :done((Ended.checked(max_creases), waited))
  }) catch error.Error { status: 429, code: "busy", .. } {
    (:busy, Clock.monotonic() - sent)
  }
}

// Starts a check of the largest pattern for each of these members, and a second later runs `late`.
fn behind(members: [Text], lasts: Duration, late: fn() -> (Ended, Duration)) -> (Ended, Duration) {
  tasks.map_index(members.size + 1, i => {
    if i > 0 { return check(members[i - 1], 5_000, lasts) }
    _ = tasks.sleep(1s)
    late()
  })[0]
}

fn crowd(size: Size) -> List<Text> { List.filled_by(size, i => "member-{i}") }

test "a smaller pattern doesn't wait for the largest, even those of the same member" {
  (member, creases) = (each("member-0", "ann"), each(0, 500, 501, 2_000))
  (ended, waited) = behind(crowd(30), 1m, () => check(member, creases, 1s))
  expect ended is :checked(_) and waited < 10ms
}

test "one member's flood doesn't keep another waiting" {
  (ended, waited) = behind(List.filled(100, "ed"), 2s, () => check("ann", 5_000, 1s))
  expect ended is :checked(_) and waited < 10ms
}

test "when many members flood the queue, another waits for just one check of each" {
  floods = crowd(16).flat_map(member => List.filled(10, member))
  (ended, waited) = behind(floods, 2s, () => check("ann", 5_000, 1s))
  expect ended is :checked(_) and waited < 4s
}

test "a check is told that the server is busy after 20 s in all, in however many queues" {
  // Member-8 waits for their own first check, which ends at 16 s, and then for other people's.
  (member, counted) = each(("ann", 5_000), ("ann", 3), ("member-8", 5_000))
  (ended, waited) = behind(crowd(40), 8s, () => check(member, counted, 1s, loaded: 5_000))
  expect ended is :busy and 20s <= waited < 20.1s
  expect check(member, counted, 1s, loaded: 5_000).0 is :checked(_)
}

test "a pattern that has grown during its wait takes its turn among those of its new size" {
  (ended, waited) = behind(crowd(8), 5s, () => check("ann", 3, 1s, loaded: 5_000))
  expect ended is :checked(max_creases) and max_creases >= 5_000 and 4s <= waited < 4.1s
}
