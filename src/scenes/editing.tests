// Editing a draft. An edit's races with a check, with publishing and with a handover are in
// faults.tests, publishing.tests and handovers.tests.
import json
import sql
import ../drawings { line }
import ../geometry { Crease }
import ../main { with_old_database, with_server }
import ./helpers {
  Studio, add_draft, admin, approve, awaited, based_on, breaks, design, expect_conflict, invite,
  invited, member, publish, race, race_many, reviews, studio, waterbomb,
}

with main

const pleats: List<Crease> = List.filled_by(77, at => line(:valley, 0, at + 1, 100, at + 1))

test "an edit replaces the design of that draft alone, and makes a new version" {
  with_server(() => {
    ann = member("ann")
    (path, other) = (add_draft(ann), add_draft(ann, "Other"))
    before = ann.get(other).body
    creases = [line(:mountain, 7, 0, 7, 9)]
    book = design("Book", creases, width: 14)
    expect ann.put(path, book).int_at("version") == 2

    shown = ann.get(path)
    expect shown.text_at("title") == "Book" and shown.json_at("creases") == json.encode(creases)
    expect shown.json_at("sheet") == `{"width":14,"height":100}`
    expect ann.get(other).body == before
  })
}

test "an edit that's refused changes nothing" {
  with_server(() => {
    ann = member("ann")
    path = add_draft(ann)
    before = ann.get(path).body
    expect ann.put(path, design("Doubled", waterbomb + waterbomb)).text_at("code") == "overlap"
    expect member("bo").put(path, design("Mine")).status() == 404
    expect ann.get(path).body == before
  })
}

test "an edit's title and sheet may reach their limits, and its title isn't trimmed" {
  with_server(() => {
    Studio { path, ann, bo, .. } = studio()
    for (body, field) in [
      (design("鶴".repeat(201)), "title"),
      (design("Base", [], width: 0), "sheet.width"),
      (design("Base", [], height: 1_000_001), "sheet.height"),
    ] {
      refusal = ann.put(path, body)
      expect refusal.status() == 400 and refusal.text_at("field") == field
    }

    title = " {"鶴".repeat(198)} "
    saved = ann.put(path, design(title, [], width: 1, height: 1_000_000))
    expect saved.status() == 200 and saved.int_at("version") == 2
    expect bo.get(path).text_at("title") == title
  })
}

test "any edit clears all of that draft's approvals, and no others" {
  with_server(() => {
    Studio { path, ann, bo, cy, .. } = studio()
    other = add_draft(ann)
    _ = invite(ann, other, "bo")
    _ = approve(bo, other)
    for at, edited in [design("Base"), design("Renamed"), design("Renamed", [])] {
      for reviewer in [bo, cy] { _ = approve(reviewer, path, at + 1) }
      expect ann.put(path, design("Doubled", waterbomb + waterbomb)).status() == 400
      expect reviews(ann, path) == [("bo", true), ("cy", true)]
      expect ann.put(path, edited).status() == 200
      expect reviews(ann, path) == [("bo", false), ("cy", false)]
    }

    expect reviews(ann, other) == [("bo", true)]
  })
}

// ## Edits that name their version

test "a stale edit is refused, and keeps the newer one and its approvals" {
  with_server(() => {
    Studio { path, ann, bo, .. } = studio()
    expect ann.put(path, based_on("1", design("Base", pleats))).int_at("version") == 2
    _ = approve(bo, path, 2)
    for version in [1, 0, 3, -1, Int.max_value()] {
      expect_conflict(ann.put(path, based_on("{version}", design("Base"))), "not_current")
    }

    for malformed in [`"2"`, "2.5", "true", "[2]"] {
      refusal = ann.put(path, based_on(malformed, design("Base")))
      expect refusal.status() == 400 and refusal.text_at("field") == "version"
    }

    shown = ann.get(path)
    expect shown.int_at("version") == 2 and shown.json_at("creases") == json.encode(pleats)
    expect awaited(ann) == [("Base", ["cy"])]

    expect ann.put(path, design("Base")).int_at("version") == 3
    expect ann.put(path, based_on("null", design("Base"))).int_at("version") == 4
  })
}

test "a version of 64 bits is stale and a larger one is malformed, in an edit as in a review" {
  with_server(() => {
    Studio { path, ann, bo, .. } = studio()
    for (client, method, target, body) in [
      (ann, "PUT", copy path, based_on("N", design("Base"))),
      (bo, "POST", "{path}/approvals", `{"version":N}`),
      (bo, "POST", "{path}/change-requests", `{"version":N,"notes":[{"text":"Fix"}]}`),
    ] {
      stale = client.call(method, target, body.replace("N", "9223372036854775807"))
      expect_conflict(stale, "not_current")
      malformed = client.call(method, target, body.replace("N", "9223372036854775808"))
      expect malformed.status() == 400 and malformed.text_at("field") == "version"
    }
  })
}

test "an edit is refused as malformed, then as stale, then as published, and last for a flaw" {
  with_server(() => {
    Studio { path, ann, bo, di, .. } = studio()
    flawed = design("Base", [line(:valley, 0, 0, 500, 0)])
    expect_conflict(ann.put(path, based_on("2", flawed)), "not_current")
    refusal = ann.put(path, based_on("1", flawed))
    expect refusal.status() == 400 and refusal.text_at("code") == "off_sheet"
    expect di.put(path, based_on("2", flawed)).status() == 404

    _ = (approve(bo, path), publish(ann, path))
    expect_conflict(ann.put(path, based_on("2", flawed)), "not_current")
    expect_conflict(ann.put(path, based_on("1", flawed)), "published")
    expect ann.put(path, based_on(`"2"`, flawed)).status() == 400
    expect bo.put(path, based_on("2", flawed)).status() == 403
  })
}

test "a new draft can't name a version, and an edit's other fields are read as a new draft's are" {
  with_server(() => {
    Studio { path, ann, .. } = studio()
    for version in ["1", "null"] {
      expect ann.post("/patterns", based_on(version, design("Base"))).status() == 400
    }

    for (good, bad) in [("Base", " "), (":50", ":-1"), (`"title"`, `"verson":1,"title"`)] {
      body = design("Base").replace(good, bad)
      refusal = ann.put(path, body)
      expect refusal.status() == 400
      expect refusal.text_at("field") == ann.post("/patterns", body).text_at("field")
    }
  })
}

// ## Races

test "an approval that races an edit never counts for the new version" {
  with_server(() => {
    ann = member("ann")
    path = add_draft(ann)
    bo = invited(ann, path, "bo")
    statuses =
      race(() => ann.put(path, design("Edited")).status(), () => approve(bo, path).status())

    expect statuses == [200, 204] or statuses == [200, 409]
    expect reviews(ann, path) == [("bo", false)]
  })
}

test "of two edits of one version at once, just one is saved, and its retry gets its first reply" {
  with_server(() => {
    Studio { path, ann, .. } = studio()
    names = ["Crane", "Frog"]
    windows = names.map(title => ann.with_header("idempotency-key", title))
    edits = names.map(title => based_on("1", design(title)))
    replies = race_many(2, i => windows[i].put(path, edits[i]))

    won = if replies[0].status() == 200 { 0 } else { 1 }
    expect_conflict(replies[1 - won], "not_current")
    retry = windows[won].put(path, edits[won])
    expect retry.status() == 200 and retry.body == replies[won].body
    shown = ann.get(path)
    expect shown.int_at("version") == 2 and shown.text_at("title") == names[won]
  })
}

// Each window adds its own crease to what it has read, and starts again if it's too late.
test "however windows that name their version overlap, no crease that was saved is lost" {
  set_time_limit(2m)
  with_server(() => {
    ann = member("ann")
    path = add_draft(ann, "Pleats", [])
    _ = race_many(3, window => {
      loop {
        shown = ann.get(path)
        creases = json.decode<List<Crease>>(shown.json_at("creases")) + [pleats[window]]
        reply = ann.put(path, based_on(shown.json_at("version"), design("Pleats", creases)))
        if reply.status() == 200 { break }
        expect_conflict(reply, "not_current")
      }
    })

    shown = ann.get(path)
    saved = json.decode<List<Crease>>(shown.json_at("creases"))
    expect saved.sorted_by(crease => crease.from.y) == pleats[..3] and shown.int_at("version") == 4
  })
}

// ## The database's own rules

test "the database refuses to change what has been approved, or to store a false approval" {
  with_server(() => {
    Studio { path, bo, .. } = studio()
    _ = approve(bo, path)
    expect breaks("approval_pattern_id_version_fkey", "update pattern set version = 2")
    expect breaks("edit_makes_a_version", "update pattern set title = 'Other'")
    expect breaks("edit_makes_a_version", "update pattern set width = 200")
    expect breaks(
      "approved_creases_gain_none",
      "insert into crease values (1, 3, 0, 0, 1, 2, 'valley')",
    )
    expect breaks("creases_are_only_replaced", "update crease set fold = 'valley'")
    expect breaks("approved_creases_lose_none", "delete from crease where position = 0")
    expect breaks("designer_is_not_a_reviewer", "insert into invitation values (1, 'ann')")
    expect breaks("approval_pattern_id_reviewer_fkey", "insert into approval values (1, 'di', 1)")
    expect breaks("approval_pattern_id_version_fkey", "insert into approval values (1, 'cy', 2)")
  })
}

test "the database refuses to change a draft's creases without a new version" {
  with_server(() => {
    ann = member("ann")
    (path, _) = (add_draft(ann), add_draft(ann, "Other"))
    before = ann.get(path).body
    expect breaks("version_fixes_creases", "insert into crease values (1, 3, 0, 0, 1, 2, 'valley')")
    expect breaks("version_fixes_creases", "delete from crease where position = 0")

    // It's not enough to give another draft a new version, or to pretend to have made one.
    expect breaks(
      "version_fixes_creases",
      """
        with edited as (update pattern set version = 2 where id = 2)
        delete from crease where pattern_id = 1
        """,
    )
    expect breaks(
      "version_fixes_creases",
      """
        with edited as (update pattern set versioned_in = pg_current_xact_id())
        delete from crease where pattern_id = 1
        """,
    )
    expect ann.get(path).body == before
  })
}

test "the database refuses to carry an approval over to a new version" {
  with_server(() => {
    ann = member("ann")
    path = add_draft(ann)
    _ = approve(invited(ann, path, "bo"), path)
    expect breaks(
      "new_version_has_no_approval",
      """
        with edited as (update pattern set version = 2, title = 'Other')
        update approval set version = 2
        """,
    )
  })
}

// ## Old databases

test "a draft from before the rules on versions keeps them too, and can still be edited" {
  inserts: List<Sql> = [
    "insert into pattern (designer, title, width, height) values ('admin', 'Old', 100, 100)",
    "insert into crease values (1, 0, 0, 0, 100, 100, 'valley')",
  ]
  with_old_database(:before_version_rules, inserts, () => {
    expect breaks("version_fixes_creases", "delete from crease")
    expect admin().put("/patterns/1", design("New")).int_at("version") == 2
  })
}
