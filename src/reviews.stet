// The routes for invitations and approvals, and the lists that say whose turn it is.
import error
import json { Json }
import server/db { Page, Tx }
import server/http
import server/verbs { Verbs }
import ./access { Designer, Login, Member, PendingRow, ReviewRow, Reviewer, Viewer }
import ./accounts { Name }
import ./patterns { Paging }

pub fn add_routes(edit router: http.Router<Login>) {
  router.query("GET /patterns/:id/invitations", list_invitations)
  router.change("POST /patterns/:id/invitations", invite)
  router.change("DELETE /patterns/:id/invitations/:reviewer", withdraw_invitation)
  router.change("POST /patterns/:id/approvals", approve)
  router.read("GET /pending-reviews", list_pending_reviews)
  router.query("GET /review-queue", list_review_queue)
}

// ## Invitations

pub data Review is Json { reviewer: Text, has_approved: Bool }

fn list_invitations(viewer: Viewer, edit tx: Tx, paging: Paging) -> Page<Review> {
  page = tx.page<ReviewRow>(viewer.reviews(), "reviewer", paging.page())
  items =
    page.items.map(item => Review { reviewer: item.reviewer, has_approved: item.has_approved })
  Page { items, next: page.next }
}

data NewInvitation is Json { reviewer: Name }

fn invite(designer: Designer, edit tx: Tx, new: NewInvitation) {
  draft = designer.draft()
  if new.reviewer == draft.pattern.designer {
    fail error.new(422, "a designer can't review their own pattern", code: "own_pattern")
  }

  accounts.refuse_unknown(edit tx, new.reviewer)
  tx.execute("""
    insert into {draft.invitations()} (pattern_id, reviewer)
    values ({draft.pattern.id}, {new.reviewer}) on conflict (pattern_id, reviewer) do nothing
    """)
}

fn withdraw_invitation(designer: Designer, edit tx: Tx, reviewer: Name) {
  designer.draft().withdraw_invitation(edit tx, reviewer, if_uninvited: :refuse)
}

// ## Approvals

data NewApproval is Json { version: Int }

fn approve(reviewer: Reviewer, edit tx: Tx, new: NewApproval) {
  claim if succeeds {
    new.version == reviewer.pattern.version and reviewer.pattern.status is :draft
  }

  draft = reviewer.draft(new.version)
  draft.resolve_request(edit tx)
  tx.execute("""
    insert into {draft.own_approval()} (pattern_id, reviewer, version)
    values ({draft.pattern.id}, {draft.reviewer}, {new.version})
    on conflict (pattern_id, reviewer) do nothing
    """)
}

// ## Whose turn it is

pub data PendingReviews is Json {
  id: Int,
  title: Text,
  version: Int,
  awaiting: List<Text>,
  changes_requested: List<Text>,
}

fn list_pending_reviews(caller: Member, paging: Paging) -> Page<PendingReviews> {
  claim if succeeds {
    any access.pending_reviews(_, _) returned page { result.items == page.items.map(pending_of) }
  }

  page = access.pending_reviews(caller, paging.page())
  Page { items: page.items.map(pending_of), next: page.next }
}

fn pending_of(found: PendingRow) -> PendingReviews {
  PendingRow { id, title, version, awaiting, changes_requested, .. } = found
  PendingReviews { id, title, version, awaiting, changes_requested }
}

data QueuedDraft is Json {
  id: Int,
  designer: Text,
  title: Text,
  version: Int,
  former_designers: List<Text>,
}

fn list_review_queue(caller: Member, edit tx: Tx, paging: Paging) -> Page<QueuedDraft> {
  page = access.review_queue(edit tx, caller, paging.page())
  items = page.items.map(item => QueuedDraft {
    id: item.pattern.id.value,
    designer: item.pattern.designer,
    title: item.pattern.title,
    version: item.pattern.version,
    former_designers: item.former_designers,
  })

  Page { items, next: page.next }
}
