// Handing a draft to another member.
import json
import sql
import tasks
import server/scenarios { TestClient, wait }
import ../access
import ../main { with_old_database, with_server }
import ./helpers {
  Studio, add_draft, admin, approve, awaited, based_on, breaks, design, expect_conflict,
  expect_objectors, hand_over, invite, invited, member, publish, queue, race, race_many,
  request_changes, requests, reviews, studio, titles, two_notes_shown, withdraw,
}

with main

// All that the client is shown of a pattern and its review.
fn whole_view(client: TestClient, path: Str) -> List<Text> {
  ["", "/invitations", "/change-requests"].map(part => client.get("{path}{part}").body)
}

// A reply about a pattern that had never been handed over, as it should be once these people have.
fn with_former(names: Str, reply: Str) -> Text {
  reply.replace(`"former_designers":[]`, `"former_designers":` + names)
}

// The reviewer is told the same by the draft, and by its place at the top of their queue.
fn expect_former_designers(reviewer: TestClient, path: Str, names: [Str]) {
  expect reviewer.get(path).json_at("former_designers") == json.encode(names)
  expect reviewer.get("/review-queue").json_at("items.0.former_designers") == json.encode(names)
}

test "a draft that's handed over is the new designer's, and is hidden from the former one" {
  with_server(() => {
    Studio { path, ann, bo, cy, di } = studio()
    _ = (approve(bo, path), add_draft(bo, "Other"))
    before = ann.get(path).body
    expect hand_over(ann, path, "di").status() == 204
    expect di.get(path).body
      == with_former(`["ann"]`, before).replace(`"designer":"ann"`, `"designer":"di"`)
    expect titles(di.get("/patterns")) == ["Base"] and awaited(di) == [("Base", ["cy"])]
    expect cy.get("/review-queue").json_at("items")
      == `[{"id":1,"designer":"di","title":"Base","version":1,"former_designers":["ann"]}]`

    expect titles(ann.get("/patterns")) == [] and awaited(ann) == []
    for refusal in [ann.get(path), ann.put(path, design("Mine")), publish(ann, path)] {
      expect refusal.status() == 404 and refusal.body == ann.get("/patterns/999").body
    }

    expect publish(di, path).status() == 200
    expect ann.get(path).text_at("designer") == "di"
  })
}

test "the new designer reads the requests from before a handover, and an open one still holds" {
  with_server(() => {
    Studio { path, ann, bo, cy, di } = studio()
    _ = (request_changes(bo, path), approve(cy, path), hand_over(ann, path, "di"))
    expect di.get("{path}/change-requests").json_at("items")
      == `[{"reviewer":"bo","version":1,"state":"open","notes":` + two_notes_shown + "}]"
    expect ann.get("{path}/change-requests").status() == 404
    expect_objectors(publish(di, path), ["bo"])

    _ = approve(bo, path)
    expect publish(di, path).status() == 200
    expect requests(ann, path) == [] and reviews(ann, path) == []
  })
}

test "a handover that's refused changes nothing" {
  with_server(() => {
    Studio { path, ann, bo, cy, .. } = studio()
    _ = request_changes(cy, path)
    before = whole_view(ann, path)
    expect hand_over(bo, path, "di").status() == 403
    expect hand_over(member("ed"), path, "di").status() == 404
    for (name, code) in [("ann", "own_pattern"), ("nobody", "no_such_account")] {
      refusal = hand_over(ann, path, name)
      expect refusal.status() == 422 and refusal.text_at("code") == code
    }

    for body in ["", `{}`, `{"designer":null}`, `{"designer":""}`, `{"designer":"Di"}`] {
      expect ann.post("{path}/handover", body).status() == 400
    }

    expect whole_view(ann, path) == before

    _ = (approve(bo, path), approve(cy, path), publish(ann, path))
    published = whole_view(ann, path)
    for name in ["di", "bo", "ann", "nobody"] {
      expect_conflict(hand_over(ann, path, name), "published")
    }

    expect whole_view(ann, path) == published and ann.get(path).text_at("designer") == "ann"
  })
}

test "the new designer edits, withdraws invitations and invites, even the former designer" {
  with_server(() => {
    Studio { path, ann, bo, di, .. } = studio()
    _ = (approve(bo, path), hand_over(ann, path, "di"))
    expect di.put(path, design("Base")).int_at("version") == 2
    expect awaited(di) == [("Base", ["bo", "cy"])]

    _ = (withdraw(di, path, "cy"), invited(di, path, "ed"))
    expect awaited(di) == [("Base", ["bo", "ed"])]

    expect invite(di, path, "di").text_at("code") == "own_pattern"
    expect invite(di, path, "ann").status() == 204 and approve(ann, path, 2).status() == 204
    expect hand_over(ann, path, "bo").status() == 403
  })
}

test "a former designer who is invited back is a reviewer like any other" {
  with_server(() => {
    Studio { path, ann, bo, di, .. } = studio()
    _ = (request_changes(bo, path), hand_over(ann, path, "di"), invite(di, path, "ann"))
    expect ann.get("/review-queue").json_at("items")
      == `[{"id":1,"designer":"di","title":"Base","version":1,"former_designers":["ann"]}]`
    expect requests(ann, path) == [] and reviews(ann, path) == [("ann", false)]
    expect ann.put(path, based_on("1", design("Mine"))).status() == 403
    expect di.get("/pending-reviews").json_at("items")
      == `[{"id":1,"title":"Base","version":1,"awaiting":["ann","bo","cy"],"changes_requested":["bo"]}]`
  })
}

test "a reviewer who is handed the draft can't publish it on their own approval" {
  with_server(() => {
    Studio { path, ann, bo, cy, .. } = studio()
    _ = approve(bo, path)
    expect hand_over(ann, path, "bo").status() == 204
    expect reviews(bo, path) == [("cy", false)] and queue(bo) == []
    expect approve(bo, path).status() == 403
    expect_conflict(publish(bo, path), "not_approved")

    _ = hand_over(bo, path, "ann")
    expect bo.get(path).status() == 404 and reviews(ann, path) == [("cy", false)]
    _ = approve(cy, path)
    expect publish(ann, path).status() == 200
  })
}

test "a reviewer who is handed the draft has their own request dismissed, and nobody else's" {
  with_server(() => {
    Studio { path, ann, bo, cy, .. } = studio()
    _ = (request_changes(bo, path), request_changes(cy, path))
    expect hand_over(ann, path, "bo").status() == 204
    expect requests(bo, path) == ["bo dismissed", "cy open"]
    expect_objectors(publish(bo, path), ["cy"])
  })
}

test "a pattern names everyone who has handed it over, once each, in the order that they first did" {
  with_server(() => {
    Studio { path, ann, bo, di, .. } = studio()
    (ed, other) = (member("ed"), add_draft(ann, "Other"))
    _ = invite(ann, other, "bo")
    expect_former_designers(bo, path, [])

    _ = hand_over(ann, path, "ed")
    expect_former_designers(bo, path, ["ann"])
    expect ann.get(path).status() == 404

    _ = (hand_over(ed, path, "di"), hand_over(di, path, "ann"))
    expect_former_designers(bo, path, ["ann", "ed", "di"])
    _ = hand_over(ann, path, "ed")
    expect_former_designers(bo, path, ["ann", "ed", "di"])
    expect bo.get(path).text_at("designer") == "ed"

    _ = approve(bo, path)
    published = publish(ed, path)
    expect published.status() == 200
    expect di.get(path).json_at("former_designers") == `["ann","ed","di"]`
    expect_former_designers(bo, other, [])

    for reply in [
      published,
      bo.get("/patterns"),
      bo.get("/published"),
      ann.get("/pending-reviews"),
    ] {
      expect not reply.contains("former_designers")
    }
  })
}

// ## Races and retries

test "a retry of a handover changes nothing, even once the draft has been handed back" {
  with_server(() => {
    Studio { path, ann, di, .. } = studio()
    handed_back = whole_view(ann, path).map(reply => with_former(`["ann","di"]`, reply))
    retrying = ann.with_header("idempotency-key", "k")
    for _ in 0..2 { expect hand_over(retrying, path, "di").status() == 204 }
    expect hand_over(ann, path, "di").status() == 404

    expect hand_over(di, path, "ann").status() == 204
    expect hand_over(retrying, path, "di").status() == 204
    expect whole_view(ann, path) == handed_back and di.get(path).status() == 404
  })
}

test "a former designer's retries save nothing, and show nothing that came after the handover" {
  with_server(() => {
    (ann, di) = (member("ann"), member("di"))
    (adding, editing) =
      (ann.with_header("idempotency-key", "a"), ann.with_header("idempotency-key", "e"))
    added = adding.post("/patterns", design("Base"))
    path = "/patterns/{added.int_at("id")}"
    _ = (
      editing.put(path, design("Edited")),
      hand_over(ann, path, "di"),
      di.put(path, design("Di's")),
    )
    before = whole_view(di, path)
    expect adding.post("/patterns", design("Base")).body == added.body
    expect editing.put(path, design("Edited")).status() == 404
    expect whole_view(di, path) == before and titles(ann.get("/patterns")) == []
  })
}

test "of two handovers at once, just one succeeds" {
  with_server(() => {
    Studio { path, ann, bo, .. } = studio()
    _ = member("ed")
    names = ["di", "ed"]
    statuses = race_many(2, i => hand_over(ann, path, names[i]).status())

    expect statuses == [204, 404] or statuses == [404, 204]
    expect bo.get(path).text_at("designer") == if statuses[0] == 204 { "di" } else { "ed" }
  })
}

test "whatever races a handover, the new designer isn't left as a reviewer" {
  set_time_limit(2m)
  rival = each(0..3)
  with_server(() => {
    Studio { path, ann, bo, di, .. } = studio()
    (name, heir) = if rival == 0 { ("di", di) } else { ("bo", bo) }
    statuses = race(
      () => hand_over(ann, path, name).status(),
      () => match rival {
        0 => invite(ann, path, "di").status()
        1 => approve(bo, path).status()
        else => request_changes(bo, path).status()
      },
    )

    expect statuses == [204, 204] or statuses == [204, if rival == 0 { 404 } else { 403 }]
    expect reviews(heir, path).all(review => review.0 != name)
    expect_conflict(publish(heir, path), "not_approved")
  })
}

// ## A draft that's handed over during a request

// The method, path and body of each write that a designer can make in a studio.
fn designer_writes(path: Str) -> List<(Text, Text, Text)> {
  [
    ("PUT", copy path, design("Wiped", [])),
    ("POST", "{path}/invitations", `{"reviewer":"admin"}`),
    ("DELETE", "{path}/invitations/cy", `{}`),
    ("POST", "{path}/publish", `{}`),
    ("POST", "{path}/handover", `{"designer":"admin"}`),
  ]
}

test "once a handover has been answered, nothing more is saved by the former designer" {
  set_time_limit(2m)
  with_server(() => {
    Studio { path, ann, bo, di, .. } = studio()
    _ = approve(bo, path)
    (method, target, body) = designer_writes(path)[each(0..4)]
    _ = race(
      () => {
        expect ann.call(method, target, body).status() is 200 | 204 | 404
      },
      () => {
        expect hand_over(ann, path, "di").status() is 204 | 409
        at_first = whole_view(di, path)
        wait(1m)
        expect whole_view(di, path) == at_first
      },
    )
  })
}

test "a write that began before a handover is refused, even if the draft has been handed back" {
  is_handed_back = each(false, true)
  with_server(() => {
    Studio { path, ann, bo, di, .. } = studio()
    _ = approve(bo, path)
    handed_back = whole_view(ann, path).map(reply => with_former(`["ann","di"]`, reply))
    for (method, target, body) in designer_writes(path) {
      statuses = tasks.map_index(2, i => {
        if i == 0 {
          return ann.with_slow_body(2s).call(method, target, body).status()
        }

        wait(1s)
        status = hand_over(ann, path, "di").status()
        if is_handed_back { _ = hand_over(di, path, "ann") }
        status
      })

      if not is_handed_back { _ = hand_over(di, path, "ann") }
      expect statuses == [404, 204] and whole_view(ann, path) == handed_back
    }

    expect publish(ann, path).status() == 200
  })
}

// Ann sends an edit but for its last bytes, and the rest once Di has been handed the draft, has
// saved version 2 and has handed it back. Returns the reply as it was sent.
fn edit_across_a_handover(body: Str, stalls_in_headers: Bool) -> Text {
  Studio { path, ann, di, .. } = studio()
  head = "PUT {path} HTTP/1.1\r\nhost: 127.0.0.1\r\nauthorization: {ann.headers[0].1}\r\n"
    + "content-type: application/json\r\ncontent-length: {body.size}\r\n"
  request = "{head}\r\n{body}"
  stall = if stalls_in_headers { head.size } else { request.size - 1 }
  expect scenarios.write_bytes("ann", request[..stall], 1s).bytes().is_empty()

  _ = (hand_over(ann, path, "di"), di.put(path, design("Di's")), hand_over(di, path, "ann"))
  reply = scenarios.write_bytes("ann", request[stall..], 1s)
  shown = ann.get(path)
  expect shown.int_at("version") == 2 and shown.text_at("title") == "Di's"
  reply.bytes().utf8_lossy()
}

test "an edit that stalled in its headers begins after the handover, and its version stops it" {
  with_server(() => {
    reply = edit_across_a_handover(based_on("1", design("Late", [])), stalls_in_headers: true)
    expect reply.starts_with("HTTP/1.1 409") and reply.contains(`"code":"not_current"`)
  })
}

test "an edit that stalled in its body began before the handover, whatever version it names" {
  late = design("Late", [])
  body = each(copy late, based_on("1", late), based_on("2", late))
  with_server(() => {
    expect edit_across_a_handover(body, stalls_in_headers: false).starts_with("HTTP/1.1 404")
  })
}

test "a handover stops only the writes to that draft, and the admin's as it does anyone's" {
  with_server(() => {
    di = member("di")
    paths = [add_draft(admin()), add_draft(admin(), "Other")]
    statuses = tasks.map_index(3, i => {
      if i < 2 {
        return admin().with_slow_body(2s).put(paths[i], design("Late")).status()
      }

      wait(1s)
      _ = hand_over(admin(), paths[0], "di")
      hand_over(di, paths[0], "admin").status()
    })

    expect statuses == [404, 200, 204]
    expect admin().put(paths[0], design("New")).int_at("version") == 2
  })
}

// ## The database's own rules

// Makes these changes to Ann's pattern, and records that she has handed it over.
fn recorded_handover(changes: sql.Fragment<access.Patterns>) -> sql.Statement {
  """
    with recorded as (insert into handover (pattern_id, former_designer) values (1, 'ann'))
    update pattern set {changes}
    """
}

test "the database refuses to delete a pattern, to give it another id, or to edit it in a handover" {
  with_server(() => {
    _ = (add_draft(member("ann"), "Blank", []), member("bo"))
    expect breaks("handover_is_not_an_edit", recorded_handover("designer = 'bo', version = 2"))
    expect breaks("edit_makes_a_version", recorded_handover("designer = 'bo', title = 'Other'"))
    expect breaks("pattern_keeps_id", "update pattern set id = 2")
    expect breaks("patterns_are_never_deleted", "delete from pattern")
  })
}

test "the database refuses to make a reviewer the designer, or to hand over a published pattern" {
  with_server(() => {
    Studio { path, ann, bo, .. } = studio()
    _ = approve(bo, path)
    expect breaks("designer_is_not_a_reviewer", recorded_handover("designer = 'bo'"))
    _ = publish(ann, path)
    expect breaks("published_is_final", recorded_handover("designer = 'di'"))
  })
}

test "the database refuses a handover that isn't recorded, and never forgets one" {
  with_server(() => {
    Studio { path, ann, di, .. } = studio()
    expect breaks("handover_is_recorded", "update pattern set designer = 'di'")
    _ = (hand_over(ann, path, "di"), hand_over(di, path, "ann"))
    expect breaks("handover_is_recorded", "update pattern set designer = 'di'")
    expect breaks("handovers_never_change", "update handover set former_designer = 'bo'")
    expect breaks("handovers_are_never_deleted", "delete from handover")
  })
}

// ## Old databases

test "a draft from before handovers can be handed over, with its review" {
  inserts: List<Sql> = [
    "insert into account (name) values ('bo')",
    "insert into pattern (designer, title, width, height) values ('admin', 'Old', 100, 100)",
    "insert into invitation values (1, 'bo')",
    "insert into approval values (1, 'bo', 1)",
  ]
  with_old_database(:before_handovers, inserts, () => {
    di = member("di")
    expect hand_over(admin(), "/patterns/1", "di").status() == 204
    expect admin().get("/patterns/1").status() == 404
    expect publish(di, "/patterns/1").status() == 200
  })
}

test "handovers from before former designers were shown are named too" {
  inserts: List<Sql> = [
    "insert into account (name) values ('ed'), ('di')",
    "insert into pattern (designer, title, width, height) values ('di', 'Old', 100, 100)",
    "insert into invitation values (1, 'admin')",
    "insert into handover (pattern_id, former_designer) values (1, 'ed'), (1, 'di'), (1, 'ed')",
  ]
  with_old_database(:before_former_designers, inserts, () => {
    expect_former_designers(admin(), "/patterns/1", ["ed", "di"])
  })
}
