// Runs the folding checks on a stored pattern, once the caller's turn has come.
import error
import server/db { Tx }
import server/http
import ./crease_rows { StoredPattern }
import ./folding { Fault }
import ./geometry { is_drawing }
import ./turns

// For each route that runs the checks. Without a time limit of their own, only a few requests at
// once may compute for long, and the rest get 500. This one is far more than a check needs, even
// when every lane is full.
pub const route_options = http.Options { time_limit: 5m }

// What the folding checks found in one version of a pattern.
pub type Findings { pub readonly checked: StoredPattern, pub readonly faults: List<Fault> }
  claim if is_drawing(@checked.creases) {
    @faults.is_empty() == folding.is_sound(@checked.pattern.sheet, @checked.creases)
      and folding.is_true_report(@checked.pattern.sheet, @checked.creases, @faults)
  }

// `count` says how many creases the pattern has now, which chooses its lane. `load` only runs once
// the member's turn has come, so a check that's waiting holds no creases and no transaction.
pub fn examine_in_turn(
  request: http.Request,
  member: Str,
  count: fn(edit Tx) -> Size fails error.Error,
  load: fn(edit Tx) -> StoredPattern fails error.Error,
) -> Findings {
  turns.run(member, db.snapshot(count), max_creases => {
    stored = db.snapshot(load)

    // An edit during the wait may have added creases.
    if stored.creases.size > max_creases { return :move_to_next_lane }
    :done(examine(request, stored))
  })
}

// A dense pattern takes seconds to check, so this runs outside any transaction, and lets other
// requests take turns with it.
fn examine(request: http.Request, take checked: StoredPattern) -> Findings {
  claim if succeeds { result.checked == old checked }
  claim if fails { http.Request.compute failed _ }
  claim succeeds or fails error.Error { status: 429, .. }

  faults = request.compute(() => folding.faults(checked.pattern.sheet, checked.creases)) catch _ {
    fail turns.busy()
  }

  Findings { checked, faults }
}
