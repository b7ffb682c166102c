// The route that publishes a draft.
import error
import json { Json }
import server/db { Tx }
import server/http
import server/verbs { Verbs }
import ./access { Designer, OwnDraft, Pattern }
import ./crease_rows { StoredDraft }
import ./folding { Fault }
import ./geometry { is_drawing }

pub fn add_routes(edit router: http.Router<Text>) {
  router.change_after("POST /patterns/:id/publish", check_folding, publish)
}

// What the folding checks found in one version of a draft.
type Findings { checked: StoredDraft, faults: List<Fault> }
  claim if is_drawing(@checked.creases) {
    @faults.is_empty() == folding.is_sound(@checked.pattern.sheet, @checked.creases)
      and folding.is_true_report(@checked.pattern.sheet, @checked.creases, @faults)
  }

// A dense pattern takes seconds to check, so this runs before the transaction, and lets other
// requests take turns with it.
fn check_folding(designer: Designer, take _key: http.CallKey, request: http.Request) -> Findings {
  claim if succeeds { result.checked.pattern == designer.pattern }
  claim if fails {
    designer.pattern.status is :published or db.snapshot failed _ or http.Request.compute failed _
  }

  draft = designer.draft()
  checked = db.snapshot(tx => crease_rows.load_draft(edit tx, draft))
  faults = request.compute(() => folding.faults(checked.pattern.sheet, checked.creases))
  Findings { checked, faults }
}

// Faults are reported even without an approval, so a designer can mend them before asking for one.
fn publish(designer: Designer, edit tx: Tx, findings: Findings) -> Verdict {
  spec checked = findings.checked
  spec is_current_draft = checked.pattern == designer.pattern and designer.pattern.status is :draft
  claim before mark_published(_, published) {
    findings.faults.is_empty()
      and published.pattern == checked.pattern
      and published.pattern.status is :draft
      and OwnDraft.has_approval(self: published) returned true
  }

  claim before mark_published(_, published) {
    if is_drawing(checked.creases) { folding.is_sound(published.pattern.sheet, checked.creases) }
  }

  // A sound draft is published, unless the database reports no approval, or fails.
  claim before OwnDraft.has_approval(asked, _) { asked.pattern == designer.pattern }
  claim if is_current_draft and findings.faults.is_empty() {
    (succeeds and mark_published returned _)
      or OwnDraft.has_approval returned false
      or OwnDraft.has_approval failed _
  }

  claim if succeeds { (result is :published(_)) == findings.faults.is_empty() }

  draft = designer.draft()
  if findings.checked.pattern != draft.pattern {
    fail error.conflict("the draft was edited while it was being checked", code: "not_current")
  }

  if not findings.faults.is_empty() { return :refused(findings.faults.map(describe)) }
  if not draft.has_approval(edit tx) {
    fail error.conflict("no reviewer has approved the current version", code: "not_approved")
  }

  :published(mark_published(edit tx, draft))
}

fn mark_published(edit tx: Tx, draft: OwnDraft) -> Pattern {
  tx.must_change("""
    update {draft.row()} set status = 'published' where version = {draft.pattern.version}
    """)
  Pattern { ..draft.pattern, status: :published }
}

// ## The reply

type Verdict = published(Pattern) | refused(List<FaultView>)

Verdict is http.Reply {
  fn respond(take self) -> http.Response {
    match self {
      :published(pattern) => http.json(200, json.encode(pattern))
      :refused(faults) => http.json(
        422,
        json.object()
          .put("error", "some vertices fail a folding check")
          .put("code", "folding_check_failed")
          .put("faults", faults)
          .finish(),
      )
    }
  }
}

type Check = maekawa | kawasaki
data Position is Json { x: F64, y: F64 }

data FaultView is Json {
  vertex: Position,
  check: Check,
  mountains: Int? = none,
  valleys: Int? = none,
  degrees: F64? = none,
}

fn describe(fault: Fault) -> FaultView {
  scale = F64(fault.place.scale)
  vertex = Position { x: F64(fault.place.x) / scale, y: F64(fault.place.y) / scale }
  match fault.failure {
    :maekawa(mountains, valleys) => FaultView { vertex, check: :maekawa, mountains, valleys }
    :kawasaki(total) => FaultView {
      vertex,
      check: :kawasaki,
      degrees: F64(total) / F64(folding.degree),
    }
  }
}
