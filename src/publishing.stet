// The route that publishes a draft.
import error
import json { Json }
import server/db { Tx }
import server/http
import server/verbs { Verbs }
import ./access { Designer, OwnDraft, Pattern }
import ./folding { Fault }
import ./patterns

pub fn add_routes(edit router: http.Router<Text>) {
  router.change_after("POST /patterns/:id/publish", check_folding, publish)
}

// What the folding checks found in one version of a draft.
data Findings { version: Int, faults: List<Fault> }

// A dense pattern takes seconds to check, so this runs before the transaction, and lets other
// requests take turns with it.
fn check_folding(designer: Designer, take _key: http.CallKey, request: http.Request) -> Findings {
  draft = designer.draft()
  Pattern { version, sheet, .. } = draft.pattern
  creases = db.snapshot(tx => patterns.load_creases(edit tx, draft.creases().read_only()))
  Findings { version, faults: request.compute(() => folding.faults(sheet, creases)) }
}

// Faults are reported even without an approval, so a designer can mend them before asking for one.
fn publish(designer: Designer, edit tx: Tx, findings: Findings) -> Verdict {
  claim before mark_published(_, published) {
    findings.faults.is_empty()
      and findings.version == published.pattern.version
      and published.pattern.status is :draft
      and OwnDraft.has_approval(self: published) returned true
  }

  // A draft that's approved and has no faults isn't refused for folding.
  claim if succeeds { (result is :published(_)) == findings.faults.is_empty() }

  draft = designer.draft()
  if findings.version != draft.pattern.version {
    fail error.conflict("the draft was edited while it was being checked", code: "not_current")
  }

  if not findings.faults.is_empty() { return :refused(findings.faults.map(describe)) }
  if not draft.has_approval(edit tx) {
    fail error.conflict("no reviewer has approved the current version", code: "not_approved")
  }

  :published(mark_published(edit tx, draft))
}

fn mark_published(edit tx: Tx, draft: OwnDraft) -> Pattern {
  tx.must_change("""
    update {draft.row()} set status = 'published' where version = {draft.pattern.version}
    """)
  Pattern { ..draft.pattern, status: :published }
}

// ## The reply

type Verdict = published(Pattern) | refused(List<FaultView>)

Verdict is http.Reply {
  fn respond(take self) -> http.Response {
    match self {
      :published(pattern) => http.json(200, json.encode(pattern))
      :refused(faults) => http.json(
        422,
        json.object()
          .put("error", "some vertices fail a folding check")
          .put("code", "folding_check_failed")
          .put("faults", faults)
          .finish(),
      )
    }
  }
}

type Check = maekawa | kawasaki
data Position is Json { x: F64, y: F64 }

data FaultView is Json {
  vertex: Position,
  check: Check,
  mountains: Int? = none,
  valleys: Int? = none,
  degrees: F64? = none,
}

fn describe(fault: Fault) -> FaultView {
  scale = F64(fault.place.scale)
  vertex = Position { x: F64(fault.place.x) / scale, y: F64(fault.place.y) / scale }
  match fault.failure {
    :maekawa(mountains, valleys) => FaultView { vertex, check: :maekawa, mountains, valleys }
    :kawasaki(total) => FaultView {
      vertex,
      check: :kawasaki,
      degrees: F64(total) / F64(folding.degree),
    }
  }
}
