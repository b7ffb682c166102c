// Searches every route for anything that it shows to, or changes for, the wrong person.
import server/access_test { Customer }
import server/scenarios { TestClient, anonymous }
import server/two_worlds
import ../main { with_server }
import ./helpers {
  Studio, add_draft, admin, approve, design, hand_over, invite, invited, loose_end, member, publish,
  request_changes, states, studio, two_notes, with_a_published_pattern, withdraw,
}

with main

// ## Teams that have nothing in common

// A designer, their reviewer, and another who is about to leave.
fn set_up_team(name: Str) -> Customer {
  designer = member(name)
  (crane, _) = (add_draft(designer, "{name}'s crane"), add_draft(designer, "{name}'s frog"))
  _ = designer.put(crane, design("{name}'s crane"))
  reviewer = invited(designer, crane, "{name}-reviewer")
  leaver = invited(designer, crane, "{name}-leaver")
  for _ in 0..2 {
    _ = request_changes(reviewer, crane, 2, two_notes.replace("the model", "{name}'s wing"))
  }

  _ = approve(reviewer, crane, 2)
  for list in ["/patterns", "/pending-reviews", "{crane}/invitations", "{crane}/change-requests"] {
    _ = designer.get("{list}?after={designer.get("{list}?limit=1").text_at("next")}")
  }

  for title in ["{name}'s boat", "{name}'s kite"] {
    _ = invite(designer, add_draft(designer, title), "{name}-reviewer")
  }

  _ = reviewer.get("/review-queue?after={reviewer.get("/review-queue?limit=1").text_at("next")}")

  Customer {
    people: [designer, reviewer],
    leavers: [(leaver, designer.new_request("DELETE", "{crane}/invitations/{name}-leaver", ""))],
  }
}

// This finds each route by itself, and fails if one team can see or change another's drafts.
test "each route keeps teams apart" {
  set_time_limit(5m)
  access_test.run(with_server, set_up_team, [
    :shared_input("POST /patterns/:id/invitations", "reviewer"),  // Anyone may be invited.
    :shared_reply("GET /published"),                              // The next test searches it.
    :grants_access("POST /patterns/:id/publish"),
    :untested("POST /patterns/:id/handover"),  // It has its own test, below.
    :untested("/accounts/*"),                  // Only the admin can call these.
  ])
}

// Here neither team publishes, so anything of theirs in the public list would be a leak.
test "no route shows a team's drafts, not even the list of published patterns" {
  set_time_limit(5m)
  access_test.run(with_a_published_pattern, set_up_team, [
    :shared_input("POST /patterns/:id/invitations", "reviewer"),
    :untested("POST /patterns/:id/handover"),  // It has its own test, below.
    :untested("POST /patterns/:id/publish"),
    :untested("/accounts/*"),
  ])
}

// Nobody leaves here. The tests above would hand their leaver a draft, and take it for a leak that
// they still see it once their invitation to another has been withdrawn.
fn set_up_team_with_heir(name: Str) -> Customer {
  (designer, heir) = (member(name), member("{name}-heir"))
  (gift, crane) = (add_draft(designer, "{name}'s gift"), add_draft(designer, "{name}'s crane"))
  _ = designer.put(crane, design("{name}'s crane"))
  _ = hand_over(designer, gift, "{name}-heir")
  Customer { people: [designer, heir] }
}

test "one team can't hand over another's drafts" {
  set_time_limit(5m)
  access_test.run(with_server, set_up_team_with_heir, [
    :shared_input("POST /patterns/:id/handover", "designer"),  // Anyone may be handed a draft.
    :untested("/* except /patterns /patterns/:id /patterns/:id/handover"),
  ])
}

// ## Two worlds, which differ only in a draft or a change request

// Gives Bo and Cy something in each list, so that a leak can also show in an order or a cursor. Bo
// reviews another of Ann's drafts, and a pattern that she has published.
fn set_up_neighbors(ann: TestClient) -> List<TestClient> {
  (bo, cy) = (member("bo"), member("cy"))
  (public, open) = (add_draft(ann, "Public"), add_draft(ann, "Open"))
  for path in [public, open] { _ = (invite(ann, path, "bo"), approve(bo, path)) }
  _ = (publish(ann, public), invite(bo, add_draft(bo, "Own"), "cy"))
  [bo, cy, admin(), anonymous()]
}

const short_pages: List<Text> = [
  "/patterns?limit=1", "/published?limit=1", "/pending-reviews?limit=1", "/review-queue?limit=1",
]

fn try_each_write(client: TestClient, path: Str) {
  _ = (client.put(path, design("Mine")), publish(client, path), approve(client, path))
  _ = (invite(client, path, "cy"), withdraw(client, path, "cy"))
  _ = (request_changes(client, path), hand_over(client, path, "cy"))
}

test "no reply tells an outsider whether a draft exists" {
  set_time_limit(5m)

  // Ids count up, so a new one shows how many patterns there are.
  two_worlds.run(with_server, except: ["POST /patterns"], worlds => {
    ann = member("ann")
    outsiders = set_up_neighbors(ann)
    added = worlds.secretly(owner: ann, outsiders, () => ann.post("/patterns", design("Secret")))
    for outsider in outsiders { try_each_write(outsider, "/patterns/{added.int_at("id")}") }
    worlds.also_get(short_pages)
  })
}

test "no reply tells an outsider, or a former reviewer or designer, of a draft's edits or approvals" {
  set_time_limit(5m)
  two_worlds.run(with_server, worlds => {
    (ann, founder) = (member("ann"), member("fay"))
    path = add_draft(founder, "Secret")
    expect hand_over(founder, path, "ann").status() == 204
    (di, leaver) = (member("di"), invited(ann, path, "ed"))
    _ = (approve(leaver, path), withdraw(ann, path, "ed"))
    outsiders = set_up_neighbors(ann) + [leaver, founder]
    _ = worlds.secretly_either(
      owner: ann,
      outsiders,
      () => ann.put(path, design("Loose", loose_end)),
      () => {
        _ = (invite(ann, path, "di"), approve(di, path))
        ann.get(path)
      },
    )
    for outsider in outsiders { try_each_write(outsider, path) }
    worlds.also_get(short_pages)
  })
}

// Cy asks before and after Bo, so that Bo's request could show as a gap in a cursor.
test "no reply tells a fellow reviewer or an outsider that someone has asked for changes" {
  set_time_limit(5m)
  two_worlds.run(with_server, worlds => {
    Studio { path, ann, bo, cy, di } = studio()
    _ = request_changes(cy, path)
    _ = worlds.secretly(owner: bo, outsiders: [cy, di], () => request_changes(bo, path))
    for _ in 0..2 { _ = request_changes(cy, path) }
    expect states(cy.get("{path}/change-requests?limit=2")) == ["cy replaced", "cy replaced"]
    worlds.also_get(short_pages)
  })
}

test "no reply about a published pattern tells others that someone had asked for changes" {
  set_time_limit(5m)
  two_worlds.run(with_server, worlds => {
    Studio { path, ann, bo, cy, di } = studio()
    _ = worlds.secretly(owner: bo, outsiders: [cy, di], () => request_changes(bo, path))
    _ = approve(bo, path)
    expect publish(ann, path).status() == 200

    // Nor does it show in the cursor of another designer's list.
    own = add_draft(di)
    _ = (invite(di, own, "cy"), request_changes(cy, own), request_changes(cy, own))
    expect states(di.get("{own}/change-requests?limit=1")) == ["cy replaced"]
  })
}
