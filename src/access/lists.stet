// The four lists of patterns. Each checks its page, since a proof can't read a statement's `where`.
part of access

// Those whose designer is now the caller, or that they're invited to.
pub fn patterns_of(edit tx: Tx, caller: Member, wanted: PageRequest) -> Page<Pattern> {
  claim if succeeds {
    any find_invitations(_, _, _) returned invitations {
      every pattern in result.items { may_see(caller.name, pattern, invitations) }
    }
  }

  rows = Patterns.rows().where_any([
    "designer = {caller.name}",
    "id in (select pattern_id from {Invitations.rows()} where reviewer = {caller.name})",
  ])
  page = tx.page<Pattern>(rows, "id", wanted)
  check_all_visible(edit tx, caller, page.items)
  page
}

pub fn published_patterns(wanted: PageRequest) -> Page<Pattern> {
  claim if succeeds {
    every pattern in result.items { pattern.status is :published }
  }

  page = db.page<Pattern>(Patterns.rows().where("status = 'published'"), "id", wanted)
  if page.items.any(pattern => pattern.status is :draft) {
    fail error.other("the list of published patterns had a draft")
  }

  page
}

// The drafts that the caller is invited to, and whose current version they have yet to answer.
pub fn review_queue(edit tx: Tx, caller: Member, wanted: PageRequest) -> Page<Credited> {
  claim if succeeds {
    any find_invitations(_, _, _) returned invitations {
      every item in result.items { may_see(caller.name, item.pattern, invitations) }
    }
  }

  rows = Patterns.rows().where("""
    status = 'draft'
      and id in (select pattern_id from {Invitations.rows()} where reviewer = {caller.name})
      and not exists (select 1 from {Approvals.rows()}
        where pattern_id = pattern.id and reviewer = {caller.name})
      and not exists (select 1 from {ChangeRequests.rows()}
        where pattern_id = pattern.id and reviewer = {caller.name}
          and state = 'open' and change_request.version = pattern.version)
    """)
  page = tx.page<Credited>(with_former_designers(rows.read_only()), "id", wanted)
  check_all_visible(edit tx, caller, page.items.map(item => item.pattern))
  page
}

pub data PendingRow is Row {
  designer: Text,
  id: Int,
  title: Text,
  version: Int,
  awaiting: List<Text>,
  changes_requested: List<Text>,
}

// Each of the caller's own drafts, with the reviewers who have yet to approve it, and those who
// have a request open. The database only holds approvals of current versions.
pub fn pending_reviews(caller: Member, wanted: PageRequest) -> Page<PendingRow> {
  claim if succeeds {
    any find_pending(_, _) returned page {
      result.items == page.items and every found in page.items { found.designer == caller.name }
    }
  }

  page = find_pending(caller, wanted)
  if page.items.any(found => found.designer != caller.name) {
    fail error.other("the pending reviews had someone else's draft")
  }

  page
}

fn find_pending(caller: Member, wanted: PageRequest) -> Page<PendingRow> {
  rows: sql.Rows<PendingRow> = """
    select designer, id, title, version, array(
      select reviewer from {Invitations.rows()} left join {Approvals.rows()} using (pattern_id, reviewer)
      where pattern_id = pattern.id and approval.version is null order by reviewer
    ) as awaiting, array(
      select reviewer from {ChangeRequests.rows()}
      where pattern_id = pattern.id and state = 'open' order by reviewer
    ) as changes_requested
    from {Patterns.rows()} where designer = {caller.name} and status = 'draft'
    """
  db.page<PendingRow>(rows, "id", wanted)
}

fn check_all_visible(edit tx: Tx, caller: Member, patterns: [Pattern]) {
  claim if succeeds {
    any find_invitations(_, _, _) returned invitations {
      every pattern in patterns { may_see(caller.name, pattern, invitations) }
    }
  }

  invitations = find_invitations(edit tx, caller, patterns.map(pattern => pattern.id.value))
  visibility.check_list(caller.name, patterns, invitations)
}
