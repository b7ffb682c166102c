// What a pattern's designer may do.
part of access

pub check Designer { pub readonly pattern: Pattern }

pub Designer is verbs.Caller<Login> {
  checks = ["current token", "sees the pattern", "designer"]
  fn admit(take by: SignedIn<Login>, given: InPath, edit tx: Tx) -> Designer {
    claim if succeeds { result.pattern.designer == old by.id.name }

    claim if succeeds {
      any has_handed_over(_, login, asked) returned has {
        not has and login == old by.id and asked == result.pattern
      }
    }

    claim before has_handed_over(_, _, asked) {
      any confirm(_, _, _) returned caller {
        not caller.may_write or lock(pattern: asked) returned _
      }
    }

    // The designer is never turned away from a pattern that was found, unless they've handed it
    // over during this request.
    claim if fails {
      confirm failed _
        or find_visible failed _
        or any find_visible(_, _, _) returned viewer { viewer.pattern.designer != old by.id.name }
        or lock failed _
        or has_handed_over failed _
        or has_handed_over returned true
    }

    caller = confirm(edit tx, by.id.name, by.id.token_hash)
    pattern = find_visible(edit tx, caller, given.id).pattern
    if pattern.designer != by.id.name { fail error.forbidden("only the designer may do that") }
    if caller.may_write { lock(edit tx, pattern) }
    if has_handed_over(edit tx, by.id, pattern) { fail error.not_found() }
    Designer { pattern }
  }
}

// A write that waited for its turn may be reading rows from before a handover, and Postgres may
// save it as if it had come first. Locking a row that has since changed makes it start again.
fn lock(edit tx: Tx, pattern: Pattern) {
  _ = tx.one<Int>("select id from {Patterns.rows()} where id = {pattern.id} for share")
}

// Since their request began. They may be its designer all the same, if it has been handed back.
fn has_handed_over(edit tx: Tx, login: Login, pattern: Pattern) -> Bool {
  claim if succeeds {
    any Tx.one<Int>(_, _) returned found { result == (found is not none) }
  }

  number = tx.one<Int>("""
    select number from {Handovers.rows()}
    where pattern_id = {pattern.id} and former_designer = {login.name}
      and number > {login.last_handover} limit 1
    """)
  number is not none
}

// The right to change a pattern, which ends when it's published.
pub check OwnDraft { pub readonly pattern: Pattern }

// This isn't part of `admit`, which also runs for a retry of the request that edited or published
// it. The designer may say which version they looked at, since they may have edited it elsewhere.
pub fn Designer.draft(self, version: Int? = none) -> OwnDraft {
  claim succeeds == (@pattern.status is :draft and (version is none or version == @pattern.version))
  claim if succeeds { result.pattern == @pattern }

  if version is some(named) { refuse_stale(@pattern, named) }
  refuse_published(@pattern)
  OwnDraft { pattern: @pattern }
}

pub fn add_draft(edit tx: Tx, caller: Member, title: Str, sheet: Sheet) -> OwnDraft {
  pattern = row.required(tx.execute_one<Pattern>("""
    insert into {Patterns.rows()} (designer, title, width, height)
    values ({caller.name}, {title}, {sheet.width}, {sheet.height}) returning *
    """))
  OwnDraft { pattern }
}

pub fn OwnDraft.row(self) -> sql.Writable<Patterns, sql.Everyone> {
  Patterns.rows().restrict_to("id = {@pattern.id}")
}

pub fn OwnDraft.creases(self) -> sql.Writable<Creases, sql.Everyone> { creases_of(@pattern) }

pub fn OwnDraft.count_creases(self, edit tx: Tx) -> Size { count_creases_of(edit tx, @pattern) }

pub fn OwnDraft.invitations(self) -> sql.Writable<Invitations, sql.Everyone> {
  Invitations.rows().restrict_to("pattern_id = {@pattern.id}")
}

pub fn OwnDraft.has_approval(self, edit tx: Tx) -> Bool {
  claim if succeeds {
    any Tx.one<Text>(_, _) returned found { result == (found is not none) }
  }

  reviewer = tx.one<Text>("""
    select reviewer from {Approvals.rows()}
    where pattern_id = {@pattern.id} and version = {@pattern.version} limit 1
    """)
  reviewer is not none
}

// A designer may clear approvals, but never add one.
pub fn OwnDraft.clear_approvals(self, edit tx: Tx) {
  tx.execute("delete from {Approvals.rows()} where pattern_id = {@pattern.id}")
}

// The sorted names of the reviewers who have a request open, on any version.
pub fn OwnDraft.objectors(self, edit tx: Tx) -> List<Text> {
  claim if succeeds {
    any Tx.all<Text>(_, _) returned found { result == found }
  }

  tx.all<Text>(
    "select reviewer from {requests_on(@pattern)} where state = 'open' order by reviewer"
  )
}

// With `refuse`, the whole transaction fails with 404.
pub type IfUninvited = refuse | do_nothing

// The reviewer's approval goes with it. A designer may dismiss their request, but never resolve it.
pub fn OwnDraft.withdraw_invitation(self, edit tx: Tx, reviewer: Str, if_uninvited: IfUninvited) {
  close_request(edit tx, @pattern, reviewer, :dismissed)
  deletion: sql.Statement = "delete from {@invitations()} where reviewer = {reviewer}"
  match if_uninvited {
    :refuse => tx.must_change(deletion)
    :do_nothing => tx.execute(deletion)
  }
}

pub fn OwnDraft.give_to(self, edit tx: Tx, designer: Str) {
  tx.execute("""
    insert into {Handovers.rows()} (pattern_id, former_designer)
    values ({@pattern.id}, {@pattern.designer})
    """)
  tx.must_change("update {Patterns.rows()} set designer = {designer} where id = {@pattern.id}")
}
