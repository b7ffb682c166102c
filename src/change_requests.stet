// The routes by which reviewers ask for changes, and by which those requests are read.
import json { Json }
import server/db { Page, Tx }
import server/http
import server/verbs { Verbs }
import ./access { Login, RequestRow, RequestState, ReviewedDraft, Reviewer, Viewer }
import ./crease_rows
import ./notes { NewNote, Note }
import ./patterns { Paging }

pub fn add_routes(edit router: http.Router<Login>) {
  // There's room for the longest notes, even if each character is escaped in 12 bytes, and time for
  // a full page of them.
  router.with(http.Options { max_body: 500_000, cpu: 1s }, group => {
    group.change("POST /patterns/:id/change-requests", ask_for_changes)
    group.query("GET /patterns/:id/change-requests", list_requests)
  })
}

// ## Asking

type NewNotes = List<NewNote> where 1 <= it.size <= 20
data NewRequest is Json { version: Int, notes: NewNotes }

fn ask_for_changes(reviewer: Reviewer, edit tx: Tx, new: NewRequest) {
  claim if succeeds {
    new.version == reviewer.pattern.version
      and reviewer.pattern.status is :draft
      and ReviewedDraft.open_request returned _
  }

  claim before ReviewedDraft.creases(asked) { asked.pattern == reviewer.pattern }
  claim before ReviewedDraft.open_request(opened, _, saved) {
    opened.reviewer == reviewer.name
      and opened.pattern == reviewer.pattern
      and any crease_rows.load(_, _) returned creases {
        notes.are_faithful(saved, new.notes, creases)
      }
  }

  draft = reviewer.draft(new.version)
  kept = notes.with_lines(new.notes, crease_rows.load(edit tx, draft.creases()))
  tx.execute("delete from {draft.own_approval()} where reviewer = {draft.reviewer}")
  draft.open_request(edit tx, kept)
}

// ## Reading

pub data ChangeRequest is Json {
  reviewer: Text,
  version: Int,
  state: RequestState,
  notes: List<Note>,
}

fn list_requests(viewer: Viewer, edit tx: Tx, paging: Paging) -> Page<ChangeRequest> {
  page = tx.page<RequestRow>(viewer.requests(), "place", paging.page())
  Page { items: page.items.map(request_of), next: page.next }
}

fn request_of(saved: RequestRow) -> ChangeRequest {
  RequestRow { reviewer, version, state, .. } = saved
  ChangeRequest { reviewer, version, state, notes: saved.notes.value }
}
