// Who is calling, and which rows they may reach. A statement takes each table from one of these
// functions, so a handler can't forget a check.

import error
import json { Json }
import keys
import sql { Row }
import server/auth
import server/db { Page, PageRequest, Tx }
import server/http { SignedIn, Staff }
import server/row
import server/row_ids { Id }
import server/tables
import server/verbs
import ./geometry { Sheet }
import ./notes { Note }
import ./visibility { Invitation, is_invited, may_see }

// ## Signing in

// An account's name never changes and is never reused. The admin's has no stored token.
// `last_handover` is the number of their latest handover when the request began, or 0. A request
// begins when it's signed in, however long ago it was sent.
pub type Login { name: Text, token_hash: List<u8>?, last_handover: Int }

// In order, since the library knows a rank by its number.
pub type Rank = member | admin

// The first migration adds this account.
const admin_name: Str = "admin"

data Account is Row { name: Text }

// The admin's token is a setting. Every other is stored, as its hash.
pub fn sign_in(request: http.SignInRequest, admin_token: keys.Key) -> auth.SignIn<Login> {
  proof = auth.verify_key("ADMIN_TOKEN", request.bearer(), admin_token) catch e {
    return auth.key_unavailable(e)
  }

  if proof is not none {
    return auth.by_proof_lookup_with_id(proof, _ => look_up(none, :admin), name_of)
  }

  auth.by_hash_with_id(request.bearer(), hash => look_up(copy hash[..], :member), name_of)
}

data LoginRow is Row { name: Text, last_handover: Int }

fn look_up(take token_hash: List<u8>?, rank: Rank) -> auth.LookupResult<Login> {
  account = Accounts.rows().where(match rank {
    :admin => "name = {admin_name}"
    :member => "token_hash = {token_hash}"
  })

  found = db.one<LoginRow>("""
    select name, (select coalesce(max(number), 0) from {Handovers.rows()}
      where former_designer = account.name) as last_handover
    from {account}
    """)
    else return :unknown
  :found(Login { name: found.name, token_hash, last_handover: found.last_handover }, Int(rank))
}

fn name_of(login: Login) -> Text { login.name }

// Someone whose token is still their account's. Sign-in can't say that, since the token may be
// replaced while a body arrives or a draft is checked. Every way to a pattern starts from this.
pub check Member { name: Text, token_hash: List<u8>?, may_write: Bool }

pub Member is verbs.Caller<Login> {
  checks = ["current token"]
  fn admit(take by: SignedIn<Login>, _: (), edit tx: Tx) -> Member {
    claim if succeeds { result.name == old by.id.name }

    confirm(edit tx, by.id.name, by.id.token_hash)
  }
}

fn confirm(edit tx: Tx, name: Str, token_hash: List<u8>?) -> Member {
  claim if succeeds { result.name == name }

  account = Accounts.rows().where("name = {name} and token_hash is not distinct from {token_hash}")
  found = tx.one<Bool>("select current_setting('transaction_read_only') = 'off' from {account}")
  may_write = found else fail token_replaced()

  // An account's writes and the replacement of its token take turns. With a shared lock, a thief
  // could hold the replacement off by overlapping their writes. A snapshot can't lock a row.
  if may_write and tx.one<Account>("select name from {account} for no key update") is none {
    fail token_replaced()
  }

  Member { name, token_hash, may_write }
}

fn token_replaced() -> error.Error { error.new(401, "that token has been replaced") }

// ## Accounts

pub type Accounts {}

Accounts is tables.Shared {
  name = "account"
  fixed = ["name"]
}

pub fn has_account(edit tx: Tx, name: Str) -> Bool {
  tx.one<Account>("select name from {Accounts.rows()} where name = {name}") is not none
}

// The admin's own is left out, since a stored token would outlast a change of ADMIN_TOKEN.
pub fn accounts_for_admin(admin: Staff<Login>) -> sql.Writable<Accounts, sql.Everyone> {
  Accounts.whole().for_staff(admin).where("name <> {admin_name}")
}

// ## Patterns

pub type Patterns {}

Patterns is tables.Shared {
  name = "pattern"
  fixed = ["id"]
}

pub Patterns is row_ids.Table {
  Key = Int
  fn column() -> row_ids.Column { Patterns.whole().ids_in("id") }
}

pub type Status = draft | published
pub Status is Json
pub Status is Row

pub data Pattern is Json, Row {
  id: Id<Patterns>,
  designer: Text,
  title: Text,
  status: Status,
  version: Int,
  sheet: Sheet,
}

pub type Creases {}
Creases is tables.Shared { name = "crease" }

pub type Invitations {}
Invitations is tables.Shared { name = "invitation" }

pub type Approvals {}
Approvals is tables.Shared { name = "approval" }

type Handovers {}
Handovers is tables.Shared { name = "handover" }

// The caller's invitations to any of these patterns.
fn find_invitations(edit tx: Tx, caller: Member, ids: [Int]) -> List<Invitation> {
  tx.all<Invitation>("""
    select pattern_id, reviewer from {Invitations.rows()}
    where reviewer = {caller.name} and pattern_id = any({ids})
    """)
}

pub data Credited is Row { pattern: Pattern, former_designers: List<Text> }

// Adds everyone who has handed each pattern over, once each, in the order that they first did.
fn with_former_designers(patterns: sql.Rows<Patterns>) -> sql.Rows<Credited> {
  """
    select pattern.*, array(
      select former_designer from {Handovers.rows()}
      where pattern_id = pattern.id group by former_designer order by min(number)
    ) as former_designers
    from {patterns}
    """
}

// ## Change requests

pub type ChangeRequests {}
ChangeRequests is tables.Shared { name = "change_request" }

pub type RequestState = open | replaced | resolved | dismissed
pub RequestState is Json
pub RequestState is Row

fn requests_on(pattern: Pattern) -> sql.Rows<ChangeRequests> {
  ChangeRequests.rows().where("pattern_id = {pattern.id}").read_only()
}

// Does nothing if the reviewer has none open.
fn close_request(edit tx: Tx, pattern: Pattern, reviewer: Str, state: RequestState) {
  tx.execute("""
    update {ChangeRequests.rows()} set state = {state}
    where pattern_id = {pattern.id} and reviewer = {reviewer} and state = 'open'
    """)
}

// ## Lists

// Those that the caller designed or is invited to.
pub fn patterns_of(edit tx: Tx, caller: Member, wanted: PageRequest) -> Page<Pattern> {
  claim if succeeds {
    any find_invitations(_, _, _) returned invitations {
      every pattern in result.items { may_see(caller.name, pattern, invitations) }
    }
  }

  rows = Patterns.rows().where_any([
    "designer = {caller.name}",
    "id in (select pattern_id from {Invitations.rows()} where reviewer = {caller.name})",
  ])
  page = tx.page<Pattern>(rows, "id", wanted)
  invitations = find_invitations(edit tx, caller, page.items.map(pattern => pattern.id.value))
  visibility.check_list(caller.name, page.items, invitations)
  page
}

pub fn published_patterns(wanted: PageRequest) -> Page<Pattern> {
  claim if succeeds {
    every pattern in result.items { pattern.status is :published }
  }

  page = db.page<Pattern>(Patterns.rows().where("status = 'published'"), "id", wanted)
  if page.items.any(pattern => pattern.status is :draft) {
    fail error.other("the list of published patterns had a draft")
  }

  page
}

// The drafts that the caller is invited to, and whose current version they have yet to answer.
pub fn review_queue(edit tx: Tx, caller: Member, wanted: PageRequest) -> Page<Credited> {
  claim if succeeds {
    any find_invitations(_, _, _) returned invitations {
      every item in result.items { may_see(caller.name, item.pattern, invitations) }
    }
  }

  rows = Patterns.rows().where("""
    status = 'draft'
      and id in (select pattern_id from {Invitations.rows()} where reviewer = {caller.name})
      and not exists (select 1 from {Approvals.rows()}
        where pattern_id = pattern.id and reviewer = {caller.name})
      and not exists (select 1 from {ChangeRequests.rows()}
        where pattern_id = pattern.id and reviewer = {caller.name}
          and state = 'open' and change_request.version = pattern.version)
    """)
  page = tx.page<Credited>(with_former_designers(rows.read_only()), "id", wanted)
  drafts = page.items.map(item => item.pattern)
  invitations = find_invitations(edit tx, caller, drafts.map(draft => draft.id.value))
  visibility.check_list(caller.name, drafts, invitations)
  page
}

// ## Viewers
// A handler that takes one of these callers runs only if they have that part in the path's pattern.

data InPath { id: Int }

pub check Viewer {
  pub readonly name: Text,
  token_hash: List<u8>?,
  pub readonly pattern: Pattern,
  invitations: List<Invitation>,
}

pub Viewer is verbs.Caller<Login> {
  checks = ["current token", "sees the pattern"]
  fn admit(take by: SignedIn<Login>, given: InPath, edit tx: Tx) -> Viewer {
    claim if succeeds {
      result.name == old by.id.name and any find_invitations(_, _, _) returned invitations {
        may_see(result.name, result.pattern, invitations)
      }
    }

    find_visible(edit tx, confirm(edit tx, by.id.name, by.id.token_hash), given.id)
  }
}

// It sends the same statements for a hidden draft as for a missing one.
fn find_visible(edit tx: Tx, caller: Member, id: Int) -> Viewer {
  claim if succeeds {
    result.name == caller.name
      and may_see(caller.name, result.pattern, result.invitations)
      and any find_invitations(_, _, _) returned invitations { result.invitations == invitations }
  }

  found = tx.find<Pattern>(Patterns.rows(), id)
  invitations = find_invitations(edit tx, caller, [id])
  Viewer {
    name: caller.name,
    token_hash: caller.token_hash,
    pattern: visibility.admit(caller.name, found, invitations),
    invitations,
  }
}

// For a request that has waited. The pattern may have been edited since, the viewer's invitation
// withdrawn, or their token replaced.
pub fn Viewer.admit_again(self, edit tx: Tx) -> Viewer {
  claim if succeeds {
    result.name == @name and any find_invitations(_, _, _) returned invitations {
      may_see(result.name, result.pattern, invitations)
    }
  }

  caller = confirm(edit tx, @name, @token_hash)
  find_visible(edit tx, caller, @pattern.id.value)
}

pub fn Viewer.creases(self) -> sql.Rows<Creases> { creases_of(@pattern).read_only() }

pub fn Viewer.count_creases(self, edit tx: Tx) -> Size { count_creases_of(edit tx, @pattern) }

pub fn Viewer.former_designers(self, edit tx: Tx) -> List<Text> {
  credited = with_former_designers(Patterns.rows().where("id = {@pattern.id}").read_only())
  row.required(tx.one<Credited>("select * from {credited}")).former_designers
}

pub data Review is Json, Row { reviewer: Text, has_approved: Bool }

// The designer sees who is invited. Anyone else sees only their own invitation.
pub fn Viewer.reviews(self) -> sql.Rows<Review> {
  all: sql.Rows<Review> = """
    select reviewer, approval.version is not null as has_approved
    from {Invitations.rows()} left join {Approvals.rows()} using (pattern_id, reviewer)
    where pattern_id = {@pattern.id}
    """
  if @name == @pattern.designer { all } else { all.where("reviewer = {@name}") }
}

pub data RequestRow is Row {
  place: Int,
  reviewer: Text,
  version: Int,
  state: RequestState,
  notes: json.AsText<List<Note>>,
}

// The designer sees every request, and anyone else only their own. A page's cursor shows its last
// `place`, so that counts only the requests that this viewer sees. A gap would give others away.
pub fn Viewer.requests(self) -> sql.Rows<RequestRow> {
  all = requests_on(@pattern)
  if @name == @pattern.designer {
    return "select number as place, reviewer, version, state, notes from {all}"
  }

  "select own_number as place, reviewer, version, state, notes from {all} where reviewer = {@name}"
}

fn creases_of(pattern: Pattern) -> sql.Writable<Creases, sql.Everyone> {
  Creases.rows().restrict_to("pattern_id = {pattern.id}")
}

fn count_creases_of(edit tx: Tx, pattern: Pattern) -> Size {
  row.required(tx.one<Size>("select count(*) from {creases_of(pattern).read_only()}"))
}

// ## Designers

pub check Designer { pub readonly pattern: Pattern }

pub Designer is verbs.Caller<Login> {
  checks = ["current token", "sees the pattern", "designer"]
  fn admit(take by: SignedIn<Login>, given: InPath, edit tx: Tx) -> Designer {
    claim if succeeds { result.pattern.designer == old by.id.name }

    claim if succeeds {
      any has_handed_over(_, login, asked) returned has {
        not has and login == old by.id and asked == result.pattern
      }
    }

    claim before has_handed_over(_, _, asked) {
      any confirm(_, _, _) returned caller {
        not caller.may_write or lock(pattern: asked) returned _
      }
    }

    // The designer is never turned away from a pattern that was found, unless they've handed it
    // over during this request.
    claim if fails {
      confirm failed _
        or find_visible failed _
        or any find_visible(_, _, _) returned viewer { viewer.pattern.designer != old by.id.name }
        or lock failed _
        or has_handed_over failed _
        or has_handed_over returned true
    }

    caller = confirm(edit tx, by.id.name, by.id.token_hash)
    pattern = find_visible(edit tx, caller, given.id).pattern
    if pattern.designer != by.id.name { fail error.forbidden("only the designer may do that") }
    if caller.may_write { lock(edit tx, pattern) }
    if has_handed_over(edit tx, by.id, pattern) { fail error.not_found() }
    Designer { pattern }
  }
}

// A write that waited for its turn may be reading rows from before a handover, and Postgres may
// save it as if it had come first. Locking a row that has since changed makes it start again.
fn lock(edit tx: Tx, pattern: Pattern) {
  _ = tx.one<Int>("select id from {Patterns.rows()} where id = {pattern.id} for share")
}

// Since their request began. They may be its designer all the same, if it has been handed back.
fn has_handed_over(edit tx: Tx, login: Login, pattern: Pattern) -> Bool {
  claim if succeeds {
    any Tx.one<Int>(_, _) returned found { result == (found is not none) }
  }

  number = tx.one<Int>("""
    select number from {Handovers.rows()}
    where pattern_id = {pattern.id} and former_designer = {login.name}
      and number > {login.last_handover} limit 1
    """)
  number is not none
}

// The right to change a pattern, which ends when it's published.
pub check OwnDraft { pub readonly pattern: Pattern }

// This isn't part of `admit`, which also runs for a retry of the request that edited or published
// it. The designer may say which version they looked at, since they may have edited it elsewhere.
pub fn Designer.draft(self, version: Int? = none) -> OwnDraft {
  claim succeeds == (@pattern.status is :draft and (version is none or version == @pattern.version))
  claim if succeeds { result.pattern == @pattern }

  if version is some(named) { refuse_stale(@pattern, named) }
  refuse_published(@pattern)
  OwnDraft { pattern: @pattern }
}

fn refuse_stale(pattern: Pattern, version: Int) {
  if version != pattern.version {
    fail error.conflict("the current version is {pattern.version}", code: "not_current")
  }
}

fn refuse_published(pattern: Pattern) {
  if pattern.status is :published {
    fail error.conflict("a published pattern can't be changed", code: "published")
  }
}

pub fn add_draft(edit tx: Tx, caller: Member, title: Str, sheet: Sheet) -> OwnDraft {
  pattern = row.required(tx.execute_one<Pattern>("""
    insert into {Patterns.rows()} (designer, title, width, height)
    values ({caller.name}, {title}, {sheet.width}, {sheet.height}) returning *
    """))
  OwnDraft { pattern }
}

pub fn OwnDraft.row(self) -> sql.Writable<Patterns, sql.Everyone> {
  Patterns.rows().restrict_to("id = {@pattern.id}")
}

pub fn OwnDraft.creases(self) -> sql.Writable<Creases, sql.Everyone> { creases_of(@pattern) }

pub fn OwnDraft.count_creases(self, edit tx: Tx) -> Size { count_creases_of(edit tx, @pattern) }

pub fn OwnDraft.invitations(self) -> sql.Writable<Invitations, sql.Everyone> {
  Invitations.rows().restrict_to("pattern_id = {@pattern.id}")
}

pub fn OwnDraft.has_approval(self, edit tx: Tx) -> Bool {
  claim if succeeds {
    any Tx.one<Text>(_, _) returned found { result == (found is not none) }
  }

  reviewer = tx.one<Text>("""
    select reviewer from {Approvals.rows()}
    where pattern_id = {@pattern.id} and version = {@pattern.version} limit 1
    """)
  reviewer is not none
}

// A designer may clear approvals, but never add one.
pub fn OwnDraft.clear_approvals(self, edit tx: Tx) {
  tx.execute("delete from {Approvals.rows()} where pattern_id = {@pattern.id}")
}

// The sorted names of the reviewers who have a request open, on any version.
pub fn OwnDraft.objectors(self, edit tx: Tx) -> List<Text> {
  claim if succeeds {
    any Tx.all<Text>(_, _) returned found { result == found }
  }

  tx.all<Text>(
    "select reviewer from {requests_on(@pattern)} where state = 'open' order by reviewer"
  )
}

// With `refuse`, the whole transaction fails with 404.
pub type IfUninvited = refuse | do_nothing

// The reviewer's approval goes with it. A designer may dismiss their request, but never resolve it.
pub fn OwnDraft.withdraw_invitation(self, edit tx: Tx, reviewer: Str, if_uninvited: IfUninvited) {
  close_request(edit tx, @pattern, reviewer, :dismissed)
  deletion: sql.Statement = "delete from {@invitations()} where reviewer = {reviewer}"
  match if_uninvited {
    :refuse => tx.must_change(deletion)
    :do_nothing => tx.execute(deletion)
  }
}

pub fn OwnDraft.give_to(self, edit tx: Tx, designer: Str) {
  tx.execute("""
    insert into {Handovers.rows()} (pattern_id, former_designer)
    values ({@pattern.id}, {@pattern.designer})
    """)
  tx.must_change("update {Patterns.rows()} set designer = {designer} where id = {@pattern.id}")
}

pub data PendingReviews is Json, Row {
  id: Int,
  title: Text,
  version: Int,
  awaiting: List<Text>,
  changes_requested: List<Text>,
}

data PendingRow is Row { designer: Text, draft: PendingReviews }

// Each of the caller's own drafts, with the reviewers who have yet to approve it, and those who
// have a request open. The database only holds approvals of current versions.
pub fn pending_reviews(caller: Member, wanted: PageRequest) -> Page<PendingReviews> {
  claim if succeeds {
    any find_pending(_, _) returned page {
      result.items == page.items.map(found => found.draft)
        and every found in page.items { found.designer == caller.name }
    }
  }

  page = find_pending(caller, wanted)
  if page.items.any(found => found.designer != caller.name) {
    fail error.other("the pending reviews had someone else's draft")
  }

  Page { items: page.items.map(found => found.draft), next: page.next }
}

fn find_pending(caller: Member, wanted: PageRequest) -> Page<PendingRow> {
  rows: sql.Rows<PendingRow> = """
    select designer, id, title, version, array(
      select reviewer from {Invitations.rows()} left join {Approvals.rows()} using (pattern_id, reviewer)
      where pattern_id = pattern.id and approval.version is null order by reviewer
    ) as awaiting, array(
      select reviewer from {ChangeRequests.rows()}
      where pattern_id = pattern.id and state = 'open' order by reviewer
    ) as changes_requested
    from {Patterns.rows()} where designer = {caller.name} and status = 'draft'
    """
  db.page<PendingRow>(rows, "id", wanted)
}

// ## Reviewers

pub check Reviewer { pub readonly name: Text, pub readonly pattern: Pattern }

pub Reviewer is verbs.Caller<Login> {
  checks = ["current token", "sees the pattern", "invited"]
  fn admit(take by: SignedIn<Login>, given: InPath, edit tx: Tx) -> Reviewer {
    claim if succeeds {
      result.name == old by.id.name and any find_invitations(_, _, _) returned invitations {
        is_invited(result.name, result.pattern, invitations)
      }
    }

    caller = confirm(edit tx, by.id.name, by.id.token_hash)
    Viewer { pattern, invitations, .. } = find_visible(edit tx, caller, given.id)
    if not visibility.has_invitation(by.id.name, pattern, invitations) {
      fail error.forbidden("only an invited reviewer may do that")
    }

    Reviewer { name: by.id.name, pattern }
  }
}

// The right to review a draft's current version.
pub check ReviewedDraft { pub readonly reviewer: Text, pub readonly pattern: Pattern }

// The reviewer says which version they looked at, since the designer may have edited it since.
pub fn Reviewer.draft(self, version: Int) -> ReviewedDraft {
  claim succeeds == (version == @pattern.version and @pattern.status is :draft)
  claim if succeeds { result.reviewer == @name and result.pattern == @pattern }

  refuse_stale(@pattern, version)
  refuse_published(@pattern)
  ReviewedDraft { reviewer: @name, pattern: @pattern }
}

pub fn ReviewedDraft.creases(self) -> sql.Rows<Creases> { creases_of(@pattern).read_only() }

pub fn ReviewedDraft.own_approval(self) -> sql.Writable<Approvals, sql.Everyone> {
  Approvals.rows().restrict_to("pattern_id = {@pattern.id} and reviewer = {@reviewer}")
}

// This replaces any that the reviewer has open.
pub fn ReviewedDraft.open_request(self, edit tx: Tx, notes: List<Note>) {
  close_request(edit tx, @pattern, @reviewer, :replaced)
  all = requests_on(@pattern)
  own = all.where("reviewer = {@reviewer}")
  tx.execute("""
    insert into {ChangeRequests.rows()} (pattern_id, number, reviewer, own_number, version, notes)
    values (
      {@pattern.id}, (select coalesce(max(number), 0) + 1 from {all}),
      {@reviewer}, (select coalesce(max(own_number), 0) + 1 from {own}),
      {@pattern.version}, {json.AsText(notes)})
    """)
}

pub fn ReviewedDraft.resolve_request(self, edit tx: Tx) {
  close_request(edit tx, @pattern, @reviewer, :resolved)
}
