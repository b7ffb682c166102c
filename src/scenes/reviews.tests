// Invitations and approvals, and the lists that say whose turn it is.
import ../main { with_server }
import ./helpers {
  Studio, add_draft, approve, awaited, design, expect_conflict, invite, invited, member, publish,
  queue, request_changes, reviews, studio, titles, withdraw,
}

with main

// ## Invitations

test "a reviewer sees just the draft that they're invited to, until that's withdrawn" {
  with_server(() => {
    Studio { path, ann, bo, cy, .. } = studio()
    other = add_draft(ann, "Secret")
    expect bo.get(path).body == ann.get(path).body and titles(bo.get("/patterns")) == ["Base"]
    expect bo.get(other).status() == 404

    expect withdraw(ann, other, "bo").status() == 404
    expect withdraw(ann, path, "bo").status() == 204
    expect bo.get(path).status() == 404 and titles(bo.get("/patterns")) == []
    expect cy.get(path).status() == 200
  })
}

test "a reviewer can't edit, invite, withdraw an invitation or see who else is invited" {
  with_server(() => {
    Studio { path, ann, bo, .. } = studio()
    expect bo.put(path, design("Mine")).status() == 403
    expect invite(bo, path, "admin").status() == 403
    expect withdraw(bo, path, "cy").status() == 403
    expect reviews(bo, path) == [("bo", false)]
    expect reviews(ann, path) == [("bo", false), ("cy", false)]
  })
}

test "a designer can invite any other account, and inviting it again changes nothing" {
  with_server(() => {
    ann = member("ann")
    path = add_draft(ann)
    _ = invited(ann, path, "bo")
    expect invite(ann, path, "bo").status() == 204
    expect invite(ann, path, "ann").text_at("code") == "own_pattern"
    expect invite(ann, path, "nobody").text_at("code") == "no_such_account"
    expect ann.get("{path}/invitations").int_at("items.size") == 1
  })
}

// ## Approvals

test "only an invited reviewer approves, and only the current version" {
  with_server(() => {
    ann = member("ann")
    path = add_draft(ann)
    bo = invited(ann, path, "bo")
    expect approve(ann, path).status() == 403 and approve(member("cy"), path).status() == 404

    _ = ann.put(path, design("Changed while Bo was reading"))
    for version in [1, 3] { expect_conflict(approve(bo, path, version), "not_current") }

    expect reviews(ann, path) == [("bo", false)]

    for _ in 0..2 { expect approve(bo, path, 2).status() == 204 }
    expect reviews(ann, path) == [("bo", true)]
  })
}

test "an approval ends with its invitation, and doesn't come back with a new one" {
  with_server(() => {
    ann = member("ann")
    path = add_draft(ann)
    _ = approve(invited(ann, path, "bo"), path)
    _ = withdraw(ann, path, "bo")
    _ = invite(ann, path, "bo")
    expect reviews(ann, path) == [("bo", false)]
  })
}

// ## Whose turn it is

test "a designer is told who has yet to approve the current version of each draft" {
  with_server(() => {
    ann = member("ann")
    (crane, frog, _) = (add_draft(ann, "Crane"), add_draft(ann, "Frog"), add_draft(ann, "Boat"))
    (cy, bo) = (invited(ann, crane, "cy"), invited(ann, crane, "bo"))
    _ = invite(ann, frog, "bo")
    expect awaited(ann) == [("Crane", ["bo", "cy"]), ("Frog", ["bo"]), ("Boat", [])]

    _ = approve(bo, crane)
    expect awaited(ann) == [("Crane", ["cy"]), ("Frog", ["bo"]), ("Boat", [])]

    _ = (approve(cy, crane), approve(bo, frog), ann.put(crane, design("Crane")))
    expect awaited(ann) == [("Crane", ["bo", "cy"]), ("Frog", []), ("Boat", [])]
    expect ann.get("/pending-reviews").int_at("items.0.version") == 2
    expect awaited(bo) == []
  })
}

test "a designer is told who has a request open on each draft, and still awaits them" {
  with_server(() => {
    Studio { path, ann, bo, cy, .. } = studio()
    _ = (add_draft(ann, "Other"), approve(bo, path), approve(cy, path), request_changes(bo, path))
    expect ann.get("/pending-reviews").json_at("items")
      == `[{"id":1,"title":"Base","version":1,"awaiting":["bo"],"changes_requested":["bo"]},`
        + `{"id":2,"title":"Other","version":1,"awaiting":[],"changes_requested":[]}]`

    _ = (request_changes(cy, path), request_changes(bo, path), ann.put(path, design("Edited")))
    expect ann.get("/pending-reviews").json_at("items.0.changes_requested") == `["bo","cy"]`
  })
}

test "a draft is in a reviewer's queue until they answer its current version, or it's published" {
  with_server(() => {
    Studio { path, ann, bo, cy, di } = studio()
    expect queue(bo) == ["Base"] and queue(cy) == ["Base"] and queue(ann) == [] and queue(di) == []

    _ = (request_changes(bo, path), approve(cy, path))
    expect queue(bo) == [] and queue(cy) == []

    _ = ann.put(path, design("Base"))
    for reviewer in [bo, cy] {
      expect reviewer.get("/review-queue").json_at("items")
        == `[{"id":1,"designer":"ann","title":"Base","version":2,"former_designers":[]}]`
    }

    _ = approve(bo, path, 2)
    expect publish(ann, path).status() == 200
    expect queue(bo) == [] and queue(cy) == []
  })
}

test "the review queue is paged by id" {
  with_server(() => {
    (ann, bo) = (member("ann"), member("bo"))
    paths = ["Crane", "Frog", "Boat"].map(title => add_draft(ann, title))
    for path in reverse paths { _ = invite(ann, path, "bo") }
    first = bo.get("/review-queue?limit=2")
    expect titles(first) == ["Crane", "Frog"]
    expect titles(bo.get("/review-queue?after={first.text_at("next")}")) == ["Boat"]
  })
}
