// Asking for changes, and reading the requests. How they stop publishing is in publishing.tests.
import sql
import ../main { with_old_database, with_server }
import ./helpers {
  Studio, admin, approve, breaks, design, expect_conflict, invite, note_on, publish, race,
  race_many, request_changes, requests, reviews, states, studio, titles, two_notes, two_notes_shown,
  waterbomb, withdraw,
}

with main

// `text` goes into the JSON as it is, so it may have escapes.
fn same_notes(count: Size, text: Str) -> Text {
  "[" + List.filled(count, `{"text":"` + text + `"}`).join(",") + "]"
}

test "asking for changes removes only that reviewer's approval, and isn't an edit" {
  with_server(() => {
    Studio { path, ann, bo, cy, .. } = studio()
    _ = (approve(bo, path), approve(cy, path))
    expect request_changes(bo, path).status() == 204
    expect ann.get(path).int_at("version") == 1
    expect reviews(ann, path) == [("bo", false), ("cy", true)]
  })
}

test "a request stays open after an edit, and shows the crease as it was" {
  with_server(() => {
    Studio { path, ann, bo, .. } = studio()
    _ = request_changes(bo, path)
    for creases in [waterbomb.reversed(), []] {
      expect ann.put(path, design("Edited", creases)).status() == 200
      for reader in [ann, bo] {
        expect reader.get("{path}/change-requests").json_at("items")
          == `[{"reviewer":"bo","version":1,"state":"open","notes":` + two_notes_shown + "}]"
      }
    }
  })
}

test "a note isn't trimmed, and a crease of null is none, but one of 0 is the first" {
  with_server(() => {
    Studio { path, ann, bo, .. } = studio()
    notes = `[{"text":" Flip it ","crease":null},{"text":"Here","crease":0}]`
    expect request_changes(bo, path, 1, notes).status() == 204
    expect ann.get("{path}/change-requests").json_at("items.0.notes")
      == `[{"text":" Flip it "},{"text":"Here","crease":0,`
        + `"line":{"from":{"x":0,"y":0},"to":{"x":100,"y":100},"fold":"valley"}}]`
  })
}

test "asking is refused wherever approving is, in the same words" {
  crease = each(2, 3, -1)  // These refusals come before that of a bad position.
  with_server(() => {
    Studio { path, ann, bo, cy, di } = studio()
    for (client, version, status) in [(ann, 1, 403), (di, 1, 404), (bo, 0, 409), (bo, 2, 409)] {
      refusal = request_changes(client, path, version, note_on(crease))
      expect refusal.status() == status and refusal.body == approve(client, path, version).body
    }

    _ = (approve(bo, path), publish(ann, path))
    for (client, version, status) in [(ann, 1, 403), (di, 1, 403), (cy, 1, 409), (cy, 2, 409)] {
      refusal = request_changes(client, path, version, note_on(crease))
      expect refusal.status() == status and refusal.body == approve(client, path, version).body
    }

    expect requests(ann, path) == []
  })
}

test "bad notes are refused by their field, and change nothing" {
  with_server(() => {
    Studio { path, ann, bo, .. } = studio()
    _ = approve(bo, path)
    for (notes, field) in [
      (same_notes(0, "Fix"), "notes"),
      (same_notes(21, "Fix"), "notes"),
      (same_notes(1, ""), "notes[0].text"),
      (same_notes(1, "   "), "notes[0].text"),
      (same_notes(1, `\u3000\n`), "notes[0].text"),
      (same_notes(1, "a".repeat(1_001)), "notes[0].text"),
      (same_notes(1, `a\u0000`), "notes[0].text"),
      (note_on(-1), "notes[0].crease"),
      (note_on(3), "notes[0].crease"),
      (note_on(Int.max_value()), "notes[0].crease"),
      (two_notes.replace(`model"`, `model","crease":3`), "notes[1].crease"),
    ] {
      refusal = request_changes(bo, path, 1, notes)
      expect refusal.status() == 400 and refusal.text_at("field") == field
    }

    expect reviews(bo, path) == [("bo", true)] and requests(ann, path) == []
  })
}

test "the longest notes read back whole, in any script" {
  (escaped, letter) = each((`\u9db4`, "鶴"), (`\ud83e\udda2`, "🦢"), (`\"`, `"`))
  with_server(() => {
    Studio { path, ann, bo, .. } = studio()
    expect request_changes(bo, path, 1, same_notes(20, escaped.repeat(1_000))).status() == 204
    page = ann.get("{path}/change-requests")
    expect page.int_at("items.0.notes.size") == 20
    for at in 0..20 {
      expect page.text_at("items.0.notes.{at}.text") == letter.repeat(1_000)
    }
  })
}

test "requests are paged oldest first, and only the designer sees other people's" {
  with_server(() => {
    Studio { path, ann, bo, cy, di } = studio()
    for reviewer in [bo, cy, bo, bo] { _ = request_changes(reviewer, path) }
    list = "{path}/change-requests?limit=2"
    (anns, bos) = (ann.get(list), bo.get(list))
    expect states(anns) == ["bo replaced", "cy open"]
    expect states(ann.get("{list}&after={anns.text_at("next")}")) == ["bo replaced", "bo open"]
    expect states(bos) == ["bo replaced", "bo replaced"]
    expect states(bo.get("{list}&after={bos.text_at("next")}")) == ["bo open"]
    expect requests(cy, path) == ["cy open"] and di.get(list).status() == 404
  })
}

test "approving resolves only that reviewer's request, with or without an edit between" {
  version = each(1, 2)
  with_server(() => {
    Studio { path, ann, bo, cy, .. } = studio()
    _ = (request_changes(bo, path), request_changes(cy, path))
    if version == 2 { _ = ann.put(path, design("Edited")) }
    expect approve(bo, path, version - 1).status() == 409 and requests(bo, path) == ["bo open"]
    expect approve(bo, path, version).status() == 204
    expect requests(ann, path) == ["bo resolved", "cy open"]

    _ = (request_changes(bo, path, version), withdraw(ann, path, "bo"))
    expect requests(ann, path) == ["bo resolved", "cy open", "bo dismissed"]
  })
}

test "withdrawing an invitation dismisses its open request, and a new one doesn't reopen it" {
  with_server(() => {
    Studio { path, ann, bo, cy, .. } = studio()
    for reviewer in [cy, bo, bo] { _ = request_changes(reviewer, path) }
    expect requests(ann, path) == ["cy open", "bo replaced", "bo open"]

    for name in ["bo", "cy"] { _ = withdraw(ann, path, name) }
    _ = invite(ann, path, "bo")
    expect requests(ann, path) == ["cy dismissed", "bo replaced", "bo dismissed"]
    expect requests(bo, path) == ["bo replaced", "bo dismissed"]
    expect cy.get("{path}/change-requests").status() == 404
    expect_conflict(publish(ann, path), "not_approved")
  })
}

test "a request stays private once its pattern is published" {
  with_server(() => {
    Studio { path, ann, bo, cy, di } = studio()
    _ = request_changes(bo, path)
    expect requests(cy, path) == [] and di.get("{path}/change-requests").status() == 404

    _ = approve(bo, path)
    expect publish(ann, path).status() == 200
    for reader in [ann, bo] { expect requests(reader, path) == ["bo resolved"] }
    for reader in [cy, di, admin()] { expect requests(reader, path) == [] }
    expect_conflict(request_changes(cy, path), "published")
  })
}

test "once a pattern is published, a withdrawn reviewer reads their request but has no part in it" {
  with_server(() => {
    Studio { path, ann, bo, cy, .. } = studio()
    _ = (request_changes(bo, path), withdraw(ann, path, "bo"))
    expect bo.get("{path}/change-requests").status() == 404

    _ = approve(cy, path)
    expect publish(ann, path).status() == 200
    expect requests(bo, path) == ["bo dismissed"] and requests(cy, path) == []
    expect reviews(bo, path) == [] and titles(bo.get("/patterns")) == []
    expect approve(bo, path).status() == 403
  })
}

// ## Races and retries

test "a late retry of asking doesn't undo the approval that followed it" {
  with_server(() => {
    Studio { path, ann, bo, .. } = studio()
    retrying = bo.with_header("idempotency-key", "k")
    _ = simulate(only: [:lost_reply], () => request_changes(retrying, path))
    expect request_changes(retrying, path).status() == 204
    _ = approve(bo, path)
    expect request_changes(retrying, path).status() == 204
    expect requests(ann, path) == ["bo resolved"] and reviews(bo, path) == [("bo", true)]
  })
}

test "a request that races the withdrawal of its invitation is never left open" {
  with_server(() => {
    Studio { path, ann, bo, .. } = studio()
    statuses =
      race(() => withdraw(ann, path, "bo").status(), () => request_changes(bo, path).status())

    expect statuses == [204, 204] or statuses == [204, 404]
    expect requests(ann, path) == if statuses[1] == 204 { ["bo dismissed"] } else { [] }
  })
}

test "requests that arrive together are all kept, and each reviewer has one open" {
  with_server(() => {
    Studio { path, ann, bo, cy, .. } = studio()
    statuses = race_many(3, i => request_changes(if i == 0 { cy } else { bo }, path).status())

    expect statuses == [204, 204, 204]
    expect requests(ann, path).sorted() == ["bo open", "bo replaced", "cy open"]
    expect requests(bo, path) == ["bo replaced", "bo open"]
  })
}

// ## The database's own rules

test "the database refuses to reword, reopen or delete a request" {
  with_server(() => {
    Studio { path, bo, .. } = studio()
    _ = (request_changes(bo, path), request_changes(bo, path))
    rule = "requests_are_only_closed"
    expect breaks(rule, "update change_request set notes = '[]' where state = 'open'")
    expect breaks(rule, "update change_request set reviewer = 'cy' where state = 'open'")
    expect breaks(rule, "update change_request set state = 'resolved' where state = 'replaced'")
    expect breaks("requests_are_never_deleted", "delete from change_request")
    expect breaks("one_open_request", "insert into change_request values (1, 3, 'bo', 3, 1, '[]')")
  })
}

test "the database refuses an open request whose reviewer has approved, or isn't invited" {
  with_server(() => {
    Studio { path, bo, cy, .. } = studio()
    _ = (request_changes(bo, path), approve(cy, path))
    rule = "open_request_awaits_its_reviewer"
    expect breaks(rule, "insert into approval values (1, 'bo', 1)")
    expect breaks(rule, "delete from invitation where reviewer = 'bo'")
    expect breaks(rule, "insert into change_request values (1, 2, 'cy', 1, 1, '[]')")
    expect breaks(rule, "insert into change_request values (1, 2, 'di', 1, 1, '[]')")
  })
}

// ## Old databases

test "a database from before change requests carries on, with none" {
  inserts: List<Sql> = [
    "insert into account (name) values ('bo')",
    "insert into pattern (designer, title, width, height) values ('admin', 'Old', 100, 100)",
    "insert into invitation values (1, 'bo')",
    "insert into approval values (1, 'bo', 1)",
  ]
  with_old_database(:before_change_requests, inserts, () => {
    expect requests(admin(), "/patterns/1") == []
    expect publish(admin(), "/patterns/1").status() == 200
  })
}
