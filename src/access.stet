// Who is calling, and which rows they may reach. A statement takes each table from one of this
// module's functions, so a handler can't forget a check. The files in access/ are its parts, so
// they share its private names, and its right in package.stet to name the tables.
part access/signing_in, access/tables, access/lists
part access/viewers, access/designers, access/reviewers

import error
import json { Json }
import keys
import sql { Row }
import server/auth
import server/db { Page, PageRequest, Tx }
import server/http { SignedIn, Staff }
import server/row
import server/row_ids { Id }
import server/tables
import server/verbs
import ./geometry { Sheet }
import ./notes { Note }
import ./visibility { Invitation, is_invited, may_see }

// A handler that takes a Viewer, a Designer or a Reviewer runs only if its caller has that role in
// this pattern.
data InPath { id: Int }

// ## Refusals that designers and reviewers share

fn refuse_stale(pattern: Pattern, version: Int) {
  if version != pattern.version {
    fail error.conflict("the current version is {pattern.version}", code: "not_current")
  }
}

fn refuse_published(pattern: Pattern) {
  if pattern.status is :published {
    fail error.conflict("a published pattern can't be changed", code: "published")
  }
}
