// The route by which a designer hands a draft to another member.
import error
import json { Json }
import server/db { Tx }
import server/http
import server/verbs { Verbs }
import ./access { Designer, Login, OwnDraft }
import ./accounts { Name }

pub fn add_routes(edit router: http.Router<Login>) {
  router.with_errors(answer_retry, group => group.change("POST /patterns/:id/handover", hand_over))
}

// Whoever retries a handover is no longer the designer, so the library withholds the first reply,
// and says 409. But that reply was an empty 204, which gives nothing away.
fn answer_retry(_: http.Request, refusal: error.Error) -> http.Response {
  if refusal.code != "already_done" { fail refusal }
  http.empty(204)
}

data Handover is Json { designer: Name }

fn hand_over(designer: Designer, edit tx: Tx, new: Handover) {
  claim if succeeds { OwnDraft.give_to returned _ }
  claim before OwnDraft.give_to(given, _, name) {
    given.pattern == designer.pattern
      and given.pattern.status is :draft
      and name == new.designer
      and name != given.pattern.designer
  }

  // It doesn't touch the design, or the approvals that stand for it.
  claim OwnDraft.row never called
    and OwnDraft.creases never called
    and OwnDraft.clear_approvals never called

  draft = designer.draft()
  if new.designer == draft.pattern.designer {
    fail error.new(422, "you're already its designer", code: "own_pattern")
  }

  accounts.refuse_unknown(edit tx, new.designer)

  // Nobody reviews their own pattern.
  draft.withdraw_invitation(edit tx, new.designer, if_uninvited: :do_nothing)
  draft.give_to(edit tx, new.designer)
}
