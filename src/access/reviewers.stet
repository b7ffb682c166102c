// What an invited reviewer may do.
part of access

pub check Reviewer { pub readonly name: Text, pub readonly pattern: Pattern }

pub Reviewer is verbs.Caller<Login> {
  checks = ["current token", "sees the pattern", "invited"]
  fn admit(take by: SignedIn<Login>, given: InPath, edit tx: Tx) -> Reviewer {
    claim if succeeds {
      result.name == old by.id.name and any find_invitations(_, _, _) returned invitations {
        is_invited(result.name, result.pattern, invitations)
      }
    }

    caller = confirm(edit tx, by.id.name, by.id.token_hash)
    Viewer { pattern, invitations, .. } = find_visible(edit tx, caller, given.id)
    if not visibility.has_invitation(by.id.name, pattern, invitations) {
      fail error.forbidden("only an invited reviewer may do that")
    }

    Reviewer { name: by.id.name, pattern }
  }
}

// The right to review a draft's current version.
pub check ReviewedDraft { pub readonly reviewer: Text, pub readonly pattern: Pattern }

// The reviewer says which version they looked at, since the designer may have edited it since.
pub fn Reviewer.draft(self, version: Int) -> ReviewedDraft {
  claim succeeds == (version == @pattern.version and @pattern.status is :draft)
  claim if succeeds { result.reviewer == @name and result.pattern == @pattern }

  refuse_stale(@pattern, version)
  refuse_published(@pattern)
  ReviewedDraft { reviewer: @name, pattern: @pattern }
}

pub fn ReviewedDraft.creases(self) -> sql.Rows<Creases> { creases_of(@pattern).read_only() }

pub fn ReviewedDraft.own_approval(self) -> sql.Writable<Approvals, sql.Everyone> {
  Approvals.rows().restrict_to("pattern_id = {@pattern.id} and reviewer = {@reviewer}")
}

// This replaces any that the reviewer has open.
pub fn ReviewedDraft.open_request(self, edit tx: Tx, notes: List<Note>) {
  close_request(edit tx, @pattern, @reviewer, :replaced)
  all = requests_on(@pattern)
  own = all.where("reviewer = {@reviewer}")
  tx.execute("""
    insert into {ChangeRequests.rows()} (pattern_id, number, reviewer, own_number, version, notes)
    values (
      {@pattern.id}, (select coalesce(max(number), 0) + 1 from {all}),
      {@reviewer}, (select coalesce(max(own_number), 0) + 1 from {own}),
      {@pattern.version}, {json.AsText(notes)})
    """)
}

pub fn ReviewedDraft.resolve_request(self, edit tx: Tx) {
  close_request(edit tx, @pattern, @reviewer, :resolved)
}
