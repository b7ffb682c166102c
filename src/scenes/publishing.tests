// Publishing a draft, what stops that, and what can't change afterward.
import json
import server/scenarios { TestClient, anonymous }
import ../drawings { line }
import ../main { with_server }
import ./helpers {
  Studio, add_draft, approve, awaited, breaks, design, expect_conflict, expect_objectors, invite,
  invited, loose_end, member, publish, race, race_many, request_changes, requests, reviews, studio,
  titles, waterbomb, withdraw,
}

with main

test "publishing takes an approval of the current version" {
  with_server(() => {
    Studio { path, ann, bo, di, .. } = studio()
    other = add_draft(ann, "Other")
    _ = (invite(ann, other, "di"), approve(di, other))
    expect_conflict(publish(ann, path), "not_approved")

    _ = (approve(bo, path), ann.put(path, design("Edited")))
    expect_conflict(publish(ann, path), "not_approved")

    _ = approve(bo, path, 2)
    expect publish(bo, path).status() == 403 and publish(member("ed"), path).status() == 404
    expect publish(ann, path).text_at("status") == "published"
    expect ann.get(path).text_at("status") == "published"
    expect awaited(ann) == [("Other", [])]
  })
}

test "a refusal names each vertex and the check that it failed, whether or not it's approved" {
  with_server(() => {
    ann = member("ann")
    path = add_draft(ann, "Bad", [
      line(:mountain, 0, 10, 20, 10),
      line(:mountain, 20, 10, 20, 0),
      line(:mountain, 70, 0, 71, 100),
      line(:mountain, 60, 100, 81, 0),
    ])
    faults = `[{"vertex":{"x":20,"y":10},"check":"kawasaki","degrees":90},`
      + `{"vertex":{"x":70.5,"y":50},"check":"maekawa","mountains":4,"valleys":0}]`
    expect publish(ann, path).json_at("faults") == faults

    _ = approve(invited(ann, path, "bo"), path)
    refusal = publish(ann, path)
    expect refusal.status() == 422 and refusal.text_at("code") == "folding_check_failed"
    expect refusal.json_at("faults") == faults
    expect ann.get(path).text_at("status") == "draft"
  })
}

test "every member sees a published pattern, and nobody can change it" {
  with_server(() => {
    Studio { path, ann, bo, cy, di } = studio()
    _ = (add_draft(ann, "Secret"), approve(bo, path), publish(ann, path))
    expect di.get(path).json_at("creases") == json.encode(waterbomb)
    expect titles(di.get("/published")) == ["Base"] and titles(di.get("/patterns")) == []
    expect reviews(di, path) == []
    expect anonymous().get(path).status() == 401

    expect approve(di, path).status() == 403 and di.put(path, design("Mine")).status() == 403
    for refusal in [
      ann.put(path, design("Edited")),
      invite(ann, path, "di"),
      withdraw(ann, path, "bo"),
      approve(cy, path),
      publish(ann, path),
    ] {
      expect_conflict(refusal, "published")
    }
  })
}

// ## With a change request open

test "another's approval doesn't let a draft be published until the request is resolved" {
  with_server(() => {
    Studio { path, ann, bo, cy, .. } = studio()
    _ = (approve(bo, path), approve(cy, path), request_changes(bo, path))
    retrying = ann.with_header("idempotency-key", "k")  // A refusal isn't kept under its key.
    expect_objectors(publish(retrying, path), ["bo"])

    _ = approve(bo, path)
    expect requests(ann, path) == ["bo resolved"] and publish(retrying, path).status() == 200
  })
}

test "an edit doesn't get round an open request" {
  with_server(() => {
    Studio { path, ann, bo, cy, .. } = studio()
    _ = (request_changes(bo, path), ann.put(path, design("Blank", [])))
    expect approve(cy, path, 2).status() == 204
    expect_objectors(publish(ann, path), ["bo"])
  })
}

test "publishing reports faults, then open requests, then a missing approval" {
  with_server(() => {
    Studio { path, ann, bo, cy, .. } = studio()
    for reviewer in [cy, bo, bo] { _ = request_changes(reviewer, path) }
    _ = ann.put(path, design("Loose", loose_end))
    expect publish(ann, path).text_at("code") == "folding_check_failed"

    _ = ann.put(path, design("Mended"))
    expect_objectors(publish(ann, path), ["bo", "cy"])

    for name in ["bo", "cy"] { _ = withdraw(ann, path, name) }
    expect_conflict(publish(ann, path), "not_approved")
  })
}

// ## Races and retries

// Publishing sends more statements than its rivals do, so it only wins a race with a head start.
fn dawdle(rival: TestClient, path: Str, reads: Size) {
  for _ in 0..reads { _ = rival.get(path) }
}

test "when publishing races an edit and its approval, only a checked version is published" {
  set_time_limit(2m)
  head_start = each(0..4)
  with_server(() => {
    ann = member("ann")
    path = add_draft(ann)
    bo = invited(ann, path, "bo")
    _ = approve(bo, path)
    statuses = race(
      () => publish(ann, path).status(),
      () => {
        dawdle(bo, path, head_start)
        edited = ann.put(path, design("Loose", loose_end))
        _ = approve(bo, path, 2)
        edited.status()
      },
    )

    shown = ann.get(path)
    if shown.text_at("status") == "published" {
      expect statuses == [200, 409] and shown.json_at("creases") == json.encode(waterbomb)
    } else {
      expect statuses == [409, 200] or statuses == [422, 200]
    }
  })
}

test "when publishing races the withdrawal of its only approver, just one succeeds" {
  with_server(() => {
    ann = member("ann")
    path = add_draft(ann)
    _ = approve(invited(ann, path, "bo"), path)
    statuses = race(() => publish(ann, path).status(), () => withdraw(ann, path, "bo").status())

    expect statuses == [200, 409] or statuses == [409, 204]
  })
}

test "when publishing races an invitation and an approval, each is saved before it or refused" {
  with_server(() => {
    Studio { path, ann, bo, cy, .. } = studio()
    _ = approve(bo, path)
    statuses = race_many(3, i => match i {
      0 => publish(ann, path).status()
      1 => approve(cy, path).status()
      else => invite(ann, path, "di").status()
    })

    expect statuses[0] == 200 and statuses[1] is 204 | 409 and statuses[2] is 204 | 409
    saved: List<(Text, Bool)> = [("bo", true), ("cy", statuses[1] == 204), ("di", false)]
    expect reviews(ann, path) == saved.first_items(if statuses[2] == 204 { 3 } else { 2 })
  })
}

test "when publishing races a request for changes, just one succeeds" {
  set_time_limit(2m)
  head_start = each(0..4)
  with_server(() => {
    Studio { path, ann, bo, cy, .. } = studio()
    _ = approve(cy, path)
    statuses = race(
      () => publish(ann, path).status(),
      () => {
        dawdle(bo, path, head_start)
        request_changes(bo, path).status()
      },
    )

    if ann.get(path).text_at("status") == "published" {
      expect statuses == [200, 409] and requests(ann, path) == []
    } else {
      expect statuses == [409, 204] and requests(ann, path) == ["bo open"]
    }
  })
}

test "a retry of publishing succeeds, even if the first reply was lost" {
  with_server(() => {
    ann = member("ann")
    path = add_draft(ann)
    _ = approve(invited(ann, path, "bo"), path)
    retrying = ann.with_header("idempotency-key", "k")
    _ = simulate(only: [:lost_reply], () => publish(retrying, path))
    expect publish(retrying, path).text_at("status") == "published"
  })
}

// ## The database's own rules

test "the database refuses a published pattern that has no approval, or that changes" {
  with_server(() => {
    ann = member("ann")
    path = add_draft(ann)
    expect breaks("published_is_approved", "update pattern set status = 'published'")
    _ = (approve(invited(ann, path, "bo"), path), publish(ann, path))
    expect breaks("published_is_approved", "delete from invitation")
    expect breaks("published_is_final", "update pattern set status = 'draft'")
  })
}

test "the database refuses any change to a published pattern's invitations and approvals" {
  with_server(() => {
    Studio { path, ann, bo, cy, .. } = studio()
    _ = (add_draft(ann, "Other"), member("ed"), invite(ann, path, "di"))
    _ = (approve(bo, path), approve(cy, path), publish(ann, path))
    expect breaks("published_gains_no_invitation", "insert into invitation values (1, 'ed')")
    expect breaks("published_loses_no_invitation", "delete from invitation where reviewer = 'di'")
    expect breaks("published_gains_no_approval", "insert into approval values (1, 'di', 1)")
    expect breaks("published_loses_no_approval", "delete from approval where reviewer = 'cy'")
    expect breaks(
      "invitations_are_only_replaced",
      "update invitation set pattern_id = 2 where reviewer = 'di'",
    )
    expect breaks(
      "approvals_are_only_replaced",
      "update approval set reviewer = 'di' where reviewer = 'cy'",
    )
    expect reviews(ann, path) == [("bo", true), ("cy", true), ("di", false)]
  })
}

test "the database refuses to publish over an open request, or to change the requests afterward" {
  with_server(() => {
    Studio { path, ann, bo, cy, .. } = studio()
    _ = (request_changes(bo, path), approve(cy, path))
    expect breaks("published_has_no_open_request", "update pattern set status = 'published'")

    _ = (approve(bo, path), publish(ann, path))
    expect breaks("requests_are_only_closed", "update change_request set state = 'dismissed'")
    expect breaks(
      "published_gains_no_request",
      "insert into change_request values (1, 2, 'cy', 1, 1, '[]', 'resolved')",
    )
  })
}
