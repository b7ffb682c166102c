// The route by which a designer publishes a draft.
import error
import json
import server/db { Tx }
import server/http
import server/row_ids
import server/slots
import server/verbs { Verbs }
import ./access { Designer, Login, OwnDraft, Pattern }
import ./checks { Findings }
import ./crease_rows
import ./fault_views { FaultView, describe, describes }
import ./folding
import ./geometry { is_drawing }
import ./turns

pub fn add_routes(edit router: http.Router<Login>) {
  router.with(checks.route_options, group => {
    group.change_after("POST /patterns/:id/publish", check_folding, publish)
  })
}

// ## Publishing

fn check_folding(designer: Designer, take _key: http.CallKey, request: http.Request) -> Findings {
  claim if succeeds {
    any crease_rows.load_draft(_, loaded) returned stored {
      loaded.pattern == designer.pattern and result.checked == stored
    }
  }

  claim if succeeds { result.checked.pattern == designer.pattern }
  claim if fails {
    designer.pattern.status is :published
      or slots.run_when_free<turns.Turn<Findings>> returned none
      or db.snapshot failed _
      or http.Request.compute failed _
  }

  draft = designer.draft()
  checks.examine_in_turn(
    request,
    draft.pattern.designer,
    count: tx => draft.count_creases(edit tx),
    load: tx => crease_rows.load_draft(edit tx, draft),
  )
}

// Faults are reported even without an approval, so a designer can mend them before asking for one.
fn publish(designer: Designer, edit tx: Tx, findings: Findings) -> Verdict {
  spec checked = findings.checked
  spec is_current_draft = checked.pattern == designer.pattern and designer.pattern.status is :draft
  claim before mark_published(_, published) {
    findings.faults.is_empty()
      and published.pattern == checked.pattern
      and published.pattern.status is :draft
      and OwnDraft.has_approval(self: published) returned true
  }

  claim before mark_published(_, published) {
    if is_drawing(checked.creases) { folding.is_sound(published.pattern.sheet, checked.creases) }
  }

  claim before mark_published(_, published) {
    any OwnDraft.objectors(asked, _) returned names {
      asked.pattern == published.pattern and names.is_empty()
    }
  }

  // A sound draft is published, unless the database reports an open request or no approval, or
  // fails.
  claim before OwnDraft.objectors(asked, _) { asked.pattern == designer.pattern }
  claim before OwnDraft.has_approval(asked, _) { asked.pattern == designer.pattern }
  claim if is_current_draft and findings.faults.is_empty() {
    (succeeds and mark_published returned _)
      or (any OwnDraft.objectors(_, _) returned names { not names.is_empty() })
      or OwnDraft.objectors failed _
      or OwnDraft.has_approval returned false
      or OwnDraft.has_approval failed _
  }

  // A current draft that has faults is refused with each of them.
  claim if is_current_draft and not findings.faults.is_empty() {
    succeeds
      and result is :refused(views)
      and views.size == findings.faults.size
      and if is_drawing(checked.creases) {
        every i in 0..views.size { describes(views[i], findings.faults[i]) }
      }
  }

  // Open requests are reported with all of their reviewers, whether or not there's an approval.
  claim every OwnDraft.objectors(_, _) returned names {
    if not names.is_empty() {
      succeeds and result is :changes_requested(told) and told.names == names
    }
  }

  claim if succeeds { (result is :refused(_)) == not findings.faults.is_empty() }
  claim if succeeds { (result is :published(_)) == (mark_published returned _) }

  draft = designer.draft()
  if findings.checked.pattern != draft.pattern {
    fail error.conflict("the draft was edited while it was being checked", code: "not_current")
  }

  if not findings.faults.is_empty() { return :refused(findings.faults.map(describe)) }
  names = draft.objectors(edit tx)
  if not names.is_empty() { return :changes_requested(Objectors { names }) }
  if not draft.has_approval(edit tx) {
    fail error.conflict("no reviewer has approved the current version", code: "not_approved")
  }

  :published(mark_published(edit tx, draft))
}

fn mark_published(edit tx: Tx, draft: OwnDraft) -> Pattern {
  tx.must_change("""
    update {draft.row()} set status = 'published' where version = {draft.pattern.version}
    """)
  Pattern { ..draft.pattern, status: :published }
}

// ## The replies

type Verdict = published(Pattern) | refused(List<FaultView>) | changes_requested(Objectors)

// A refusal isn't kept for repeats, so these names need no ids.
data Objectors { names: List<Text> }
Objectors is row_ids.Searchable { skip names }

Verdict is http.Reply {
  fn respond(take self) -> http.Response {
    match self {
      :published(pattern) => http.json(200, json.encode(pattern))
      :refused(faults) => http.json(
        422,
        json.object()
          .put("error", "some vertices fail a folding check")
          .put("code", "folding_check_failed")
          .put("faults", faults)
          .finish(),
      )
      :changes_requested(reviewers) => http.json(
        409,
        json.object()
          .put("error", "some reviewers have asked for changes")
          .put("code", "changes_requested")
          .put("reviewers", reviewers.names)
          .finish(),
      )
    }
  }
}
