// Who is calling, and which rows they may reach. A statement takes each table from one of these
// functions, so a handler can't forget a check.
part access/signing_in, access/tables, access/lists

import error
import json { Json }
import keys
import sql { Row }
import server/auth
import server/db { Page, PageRequest, Tx }
import server/http { SignedIn, Staff }
import server/row
import server/row_ids { Id }
import server/tables
import server/verbs
import ./geometry { Sheet }
import ./notes { Note }
import ./visibility { Invitation, is_invited, may_see }

// ## Viewers
// A handler that takes one of these callers runs only if they have that part in the path's pattern.

data InPath { id: Int }

pub check Viewer {
  pub readonly name: Text,
  token_hash: List<u8>?,
  pub readonly pattern: Pattern,
  invitations: List<Invitation>,
}

pub Viewer is verbs.Caller<Login> {
  checks = ["current token", "sees the pattern"]
  fn admit(take by: SignedIn<Login>, given: InPath, edit tx: Tx) -> Viewer {
    claim if succeeds {
      result.name == old by.id.name and any find_invitations(_, _, _) returned invitations {
        may_see(result.name, result.pattern, invitations)
      }
    }

    find_visible(edit tx, confirm(edit tx, by.id.name, by.id.token_hash), given.id)
  }
}

// It sends the same statements for a hidden draft as for a missing one.
fn find_visible(edit tx: Tx, caller: Member, id: Int) -> Viewer {
  claim if succeeds {
    result.name == caller.name
      and may_see(caller.name, result.pattern, result.invitations)
      and any find_invitations(_, _, _) returned invitations { result.invitations == invitations }
  }

  found = tx.find<Pattern>(Patterns.rows(), id)
  invitations = find_invitations(edit tx, caller, [id])
  Viewer {
    name: caller.name,
    token_hash: caller.token_hash,
    pattern: visibility.admit(caller.name, found, invitations),
    invitations,
  }
}

// For a request that has waited. The pattern may have been edited since, the viewer's invitation
// withdrawn, or their token replaced.
pub fn Viewer.admit_again(self, edit tx: Tx) -> Viewer {
  claim if succeeds {
    result.name == @name and any find_invitations(_, _, _) returned invitations {
      may_see(result.name, result.pattern, invitations)
    }
  }

  caller = confirm(edit tx, @name, @token_hash)
  find_visible(edit tx, caller, @pattern.id.value)
}

pub fn Viewer.creases(self) -> sql.Rows<Creases> { creases_of(@pattern).read_only() }

pub fn Viewer.count_creases(self, edit tx: Tx) -> Size { count_creases_of(edit tx, @pattern) }

pub fn Viewer.former_designers(self, edit tx: Tx) -> List<Text> {
  credited = with_former_designers(Patterns.rows().where("id = {@pattern.id}").read_only())
  row.required(tx.one<Credited>("select * from {credited}")).former_designers
}

pub data Review is Json, Row { reviewer: Text, has_approved: Bool }

// The designer sees who is invited. Anyone else sees only their own invitation.
pub fn Viewer.reviews(self) -> sql.Rows<Review> {
  all: sql.Rows<Review> = """
    select reviewer, approval.version is not null as has_approved
    from {Invitations.rows()} left join {Approvals.rows()} using (pattern_id, reviewer)
    where pattern_id = {@pattern.id}
    """
  if @name == @pattern.designer { all } else { all.where("reviewer = {@name}") }
}

pub data RequestRow is Row {
  place: Int,
  reviewer: Text,
  version: Int,
  state: RequestState,
  notes: json.AsText<List<Note>>,
}

// The designer sees every request, and anyone else only their own. A page's cursor shows its last
// `place`, so that counts only the requests that this viewer sees. A gap would give others away.
pub fn Viewer.requests(self) -> sql.Rows<RequestRow> {
  all = requests_on(@pattern)
  if @name == @pattern.designer {
    return "select number as place, reviewer, version, state, notes from {all}"
  }

  "select own_number as place, reviewer, version, state, notes from {all} where reviewer = {@name}"
}

// ## Designers

pub check Designer { pub readonly pattern: Pattern }

pub Designer is verbs.Caller<Login> {
  checks = ["current token", "sees the pattern", "designer"]
  fn admit(take by: SignedIn<Login>, given: InPath, edit tx: Tx) -> Designer {
    claim if succeeds { result.pattern.designer == old by.id.name }

    claim if succeeds {
      any has_handed_over(_, login, asked) returned has {
        not has and login == old by.id and asked == result.pattern
      }
    }

    claim before has_handed_over(_, _, asked) {
      any confirm(_, _, _) returned caller {
        not caller.may_write or lock(pattern: asked) returned _
      }
    }

    // The designer is never turned away from a pattern that was found, unless they've handed it
    // over during this request.
    claim if fails {
      confirm failed _
        or find_visible failed _
        or any find_visible(_, _, _) returned viewer { viewer.pattern.designer != old by.id.name }
        or lock failed _
        or has_handed_over failed _
        or has_handed_over returned true
    }

    caller = confirm(edit tx, by.id.name, by.id.token_hash)
    pattern = find_visible(edit tx, caller, given.id).pattern
    if pattern.designer != by.id.name { fail error.forbidden("only the designer may do that") }
    if caller.may_write { lock(edit tx, pattern) }
    if has_handed_over(edit tx, by.id, pattern) { fail error.not_found() }
    Designer { pattern }
  }
}

// A write that waited for its turn may be reading rows from before a handover, and Postgres may
// save it as if it had come first. Locking a row that has since changed makes it start again.
fn lock(edit tx: Tx, pattern: Pattern) {
  _ = tx.one<Int>("select id from {Patterns.rows()} where id = {pattern.id} for share")
}

// Since their request began. They may be its designer all the same, if it has been handed back.
fn has_handed_over(edit tx: Tx, login: Login, pattern: Pattern) -> Bool {
  claim if succeeds {
    any Tx.one<Int>(_, _) returned found { result == (found is not none) }
  }

  number = tx.one<Int>("""
    select number from {Handovers.rows()}
    where pattern_id = {pattern.id} and former_designer = {login.name}
      and number > {login.last_handover} limit 1
    """)
  number is not none
}

// The right to change a pattern, which ends when it's published.
pub check OwnDraft { pub readonly pattern: Pattern }

// This isn't part of `admit`, which also runs for a retry of the request that edited or published
// it. The designer may say which version they looked at, since they may have edited it elsewhere.
pub fn Designer.draft(self, version: Int? = none) -> OwnDraft {
  claim succeeds == (@pattern.status is :draft and (version is none or version == @pattern.version))
  claim if succeeds { result.pattern == @pattern }

  if version is some(named) { refuse_stale(@pattern, named) }
  refuse_published(@pattern)
  OwnDraft { pattern: @pattern }
}

fn refuse_stale(pattern: Pattern, version: Int) {
  if version != pattern.version {
    fail error.conflict("the current version is {pattern.version}", code: "not_current")
  }
}

fn refuse_published(pattern: Pattern) {
  if pattern.status is :published {
    fail error.conflict("a published pattern can't be changed", code: "published")
  }
}

pub fn add_draft(edit tx: Tx, caller: Member, title: Str, sheet: Sheet) -> OwnDraft {
  pattern = row.required(tx.execute_one<Pattern>("""
    insert into {Patterns.rows()} (designer, title, width, height)
    values ({caller.name}, {title}, {sheet.width}, {sheet.height}) returning *
    """))
  OwnDraft { pattern }
}

pub fn OwnDraft.row(self) -> sql.Writable<Patterns, sql.Everyone> {
  Patterns.rows().restrict_to("id = {@pattern.id}")
}

pub fn OwnDraft.creases(self) -> sql.Writable<Creases, sql.Everyone> { creases_of(@pattern) }

pub fn OwnDraft.count_creases(self, edit tx: Tx) -> Size { count_creases_of(edit tx, @pattern) }

pub fn OwnDraft.invitations(self) -> sql.Writable<Invitations, sql.Everyone> {
  Invitations.rows().restrict_to("pattern_id = {@pattern.id}")
}

pub fn OwnDraft.has_approval(self, edit tx: Tx) -> Bool {
  claim if succeeds {
    any Tx.one<Text>(_, _) returned found { result == (found is not none) }
  }

  reviewer = tx.one<Text>("""
    select reviewer from {Approvals.rows()}
    where pattern_id = {@pattern.id} and version = {@pattern.version} limit 1
    """)
  reviewer is not none
}

// A designer may clear approvals, but never add one.
pub fn OwnDraft.clear_approvals(self, edit tx: Tx) {
  tx.execute("delete from {Approvals.rows()} where pattern_id = {@pattern.id}")
}

// The sorted names of the reviewers who have a request open, on any version.
pub fn OwnDraft.objectors(self, edit tx: Tx) -> List<Text> {
  claim if succeeds {
    any Tx.all<Text>(_, _) returned found { result == found }
  }

  tx.all<Text>(
    "select reviewer from {requests_on(@pattern)} where state = 'open' order by reviewer"
  )
}

// With `refuse`, the whole transaction fails with 404.
pub type IfUninvited = refuse | do_nothing

// The reviewer's approval goes with it. A designer may dismiss their request, but never resolve it.
pub fn OwnDraft.withdraw_invitation(self, edit tx: Tx, reviewer: Str, if_uninvited: IfUninvited) {
  close_request(edit tx, @pattern, reviewer, :dismissed)
  deletion: sql.Statement = "delete from {@invitations()} where reviewer = {reviewer}"
  match if_uninvited {
    :refuse => tx.must_change(deletion)
    :do_nothing => tx.execute(deletion)
  }
}

pub fn OwnDraft.give_to(self, edit tx: Tx, designer: Str) {
  tx.execute("""
    insert into {Handovers.rows()} (pattern_id, former_designer)
    values ({@pattern.id}, {@pattern.designer})
    """)
  tx.must_change("update {Patterns.rows()} set designer = {designer} where id = {@pattern.id}")
}

// ## Reviewers

pub check Reviewer { pub readonly name: Text, pub readonly pattern: Pattern }

pub Reviewer is verbs.Caller<Login> {
  checks = ["current token", "sees the pattern", "invited"]
  fn admit(take by: SignedIn<Login>, given: InPath, edit tx: Tx) -> Reviewer {
    claim if succeeds {
      result.name == old by.id.name and any find_invitations(_, _, _) returned invitations {
        is_invited(result.name, result.pattern, invitations)
      }
    }

    caller = confirm(edit tx, by.id.name, by.id.token_hash)
    Viewer { pattern, invitations, .. } = find_visible(edit tx, caller, given.id)
    if not visibility.has_invitation(by.id.name, pattern, invitations) {
      fail error.forbidden("only an invited reviewer may do that")
    }

    Reviewer { name: by.id.name, pattern }
  }
}

// The right to review a draft's current version.
pub check ReviewedDraft { pub readonly reviewer: Text, pub readonly pattern: Pattern }

// The reviewer says which version they looked at, since the designer may have edited it since.
pub fn Reviewer.draft(self, version: Int) -> ReviewedDraft {
  claim succeeds == (version == @pattern.version and @pattern.status is :draft)
  claim if succeeds { result.reviewer == @name and result.pattern == @pattern }

  refuse_stale(@pattern, version)
  refuse_published(@pattern)
  ReviewedDraft { reviewer: @name, pattern: @pattern }
}

pub fn ReviewedDraft.creases(self) -> sql.Rows<Creases> { creases_of(@pattern).read_only() }

pub fn ReviewedDraft.own_approval(self) -> sql.Writable<Approvals, sql.Everyone> {
  Approvals.rows().restrict_to("pattern_id = {@pattern.id} and reviewer = {@reviewer}")
}

// This replaces any that the reviewer has open.
pub fn ReviewedDraft.open_request(self, edit tx: Tx, notes: List<Note>) {
  close_request(edit tx, @pattern, @reviewer, :replaced)
  all = requests_on(@pattern)
  own = all.where("reviewer = {@reviewer}")
  tx.execute("""
    insert into {ChangeRequests.rows()} (pattern_id, number, reviewer, own_number, version, notes)
    values (
      {@pattern.id}, (select coalesce(max(number), 0) + 1 from {all}),
      {@reviewer}, (select coalesce(max(own_number), 0) + 1 from {own}),
      {@pattern.version}, {json.AsText(notes)})
    """)
}

pub fn ReviewedDraft.resolve_request(self, edit tx: Tx) {
  close_request(edit tx, @pattern, @reviewer, :resolved)
}
