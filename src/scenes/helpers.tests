// What the scenes in this folder share. A helper that only one file needs is in that file.
import json
import sql
import tasks
import server/db { Db }
import server/scenarios { Reply, TestClient, as_user }
import server/test_db
import ../change_requests { ChangeRequest }
import ../drawings { line }
import ../geometry { Crease }
import ../main { admin_token, with_server }
import ../reviews { PendingReviews, Review }

// ## Designs and notes

// The waterbomb base: three creases that cross in the middle, where both checks pass.
pub const waterbomb: List<Crease> = [
  line(:valley, 0, 0, 100, 100),
  line(:valley, 100, 0, 0, 100),
  line(:mountain, 0, 50, 100, 50),
]

pub const loose_end: List<Crease> = [line(:valley, 0, 0, 50, 50)]

pub fn design(
  title: Str,
  creases: [Crease] = waterbomb,
  width: Int = 100,
  height: Int = 100,
) -> Text {
  sheet = json.object().put("width", width).put("height", height)
  json.object().put("title", title).object("sheet", sheet).put("creases", creases).finish()
}

// `version` goes into the JSON as it is.
pub fn based_on(version: Str, design: Str) -> Text { `{"version":` + version + "," + design[1..] }

pub const two_notes: Str = `[{"text":"Make this vertical","crease":2},{"text":"Name the model"}]`

pub const two_notes_shown: Text = `[{"text":"Make this vertical","crease":2,`
  + `"line":{"from":{"x":0,"y":50},"to":{"x":100,"y":50},"fold":"mountain"}},`
  + `{"text":"Name the model"}]`

pub fn note_on(crease: Int) -> Text { `[{"text":"Here","crease":` + "{crease}}]" }

// ## Calling the routes

pub fn with_token(name: Str, token: Str) -> TestClient {
  as_user(name).with_header("authorization", "Bearer {token}")
}

pub fn admin() -> TestClient { with_token("admin", admin_token) }

pub fn add_account(client: TestClient, name: Str) -> Reply {
  client.post("/accounts", json.object().put("name", name).finish())
}

pub fn member(name: Str) -> TestClient {
  with_token(name, add_account(admin(), name).text_at("token"))
}

// Returns the new draft's path.
pub fn add_draft(designer: TestClient, title: Str = "Base", creases: [Crease] = waterbomb) -> Text {
  "/patterns/{designer.post("/patterns", design(title, creases)).int_at("id")}"
}

pub fn invite(designer: TestClient, path: Str, reviewer: Str) -> Reply {
  designer.post("{path}/invitations", json.object().put("reviewer", reviewer).finish())
}

// Adds an account, and invites it.
pub fn invited(designer: TestClient, path: Str, name: Str) -> TestClient {
  reviewer = member(name)
  expect invite(designer, path, name).status() == 204
  reviewer
}

pub fn withdraw(designer: TestClient, path: Str, reviewer: Str) -> Reply {
  designer.delete("{path}/invitations/{reviewer}")
}

pub fn approve(reviewer: TestClient, path: Str, version: Int = 1) -> Reply {
  reviewer.post("{path}/approvals", json.object().put("version", version).finish())
}

pub fn request_changes(
  reviewer: TestClient,
  path: Str,
  version: Int = 1,
  notes: Str = two_notes,
) -> Reply {
  reviewer.post("{path}/change-requests", `{"version":` + "{version}" + `,"notes":` + notes + "}")
}

pub fn publish(designer: TestClient, path: Str) -> Reply { designer.post("{path}/publish", "") }

pub fn hand_over(designer: TestClient, path: Str, to: Str) -> Reply {
  designer.post("{path}/handover", json.object().put("designer", to).finish())
}

pub fn faults_of(client: TestClient, path: Str) -> Reply { client.get("{path}/faults") }

// ## Reading the replies

pub fn titles(page: Reply) -> List<Text> {
  List.filled_by(page.int_at("items.size"), i => page.text_at("items.{i}.title"))
}

// Each invited reviewer, and whether they've approved.
pub fn reviews(client: TestClient, path: Str) -> List<(Text, Bool)> {
  items = json.decode<List<Review>>(client.get("{path}/invitations").json_at("items"))
  items.map(review => (review.reviewer, review.has_approved))
}

pub fn pending(designer: TestClient) -> List<PendingReviews> {
  json.decode<List<PendingReviews>>(designer.get("/pending-reviews").json_at("items"))
}

// The title of each draft, and whom it's waiting for.
pub fn awaited(designer: TestClient) -> List<(Text, List<Text>)> {
  pending(designer).map(draft => (draft.title, draft.awaiting))
}

pub fn queue(client: TestClient) -> List<Text> { titles(client.get("/review-queue")) }

pub fn states(page: Reply) -> List<Text> {
  items = json.decode<List<ChangeRequest>>(page.json_at("items"))
  items.map(request => "{request.reviewer} {request.state.name}")
}

// The reviewer and the state of each request that the client is shown.
pub fn requests(client: TestClient, path: Str) -> List<Text> {
  states(client.get("{path}/change-requests"))
}

pub fn expect_conflict(refusal: Reply, code: Str) {
  expect refusal.status() == 409 and refusal.text_at("code") == code
}

pub fn expect_objectors(refusal: Reply, names: [Str]) {
  expect_conflict(refusal, "changes_requested")
  expect refusal.json_at("reviewers") == json.encode(names)
}

// ## Where a scene starts

pub data Studio { path: Text, ann: TestClient, bo: TestClient, cy: TestClient, di: TestClient }

// Ann has one draft, and has invited Bo and Cy, but not Di.
pub fn studio() -> Studio {
  ann = member("ann")
  path = add_draft(ann)
  (bo, cy) = (invited(ann, path, "bo"), invited(ann, path, "cy"))
  Studio { path, ann, bo, cy, di: member("di") }
}

pub fn with_a_published_pattern(scene: fn()) {
  with_server(() => {
    ann = member("ann")
    path = add_draft(ann)
    _ = (approve(invited(ann, path, "bo"), path), publish(ann, path))
    scene()
  })
}

// ## Races

// Has that many callers act at once, and returns their results in order. The test is run many
// times, with their steps in a different order each time.
pub fn race_many<T: Owned>(callers: Size, act: concurrent fn(Int) -> T) -> List<T> {
  simulate(only: [], () => tasks.map_index(callers, act))
}

pub fn race<T: Owned>(first: concurrent fn() -> T, second: concurrent fn() -> T) -> List<T> {
  race_many(2, i => if i == 0 { first() } else { second() })
}

// ## The database's own rules

// Sends a statement straight to the database, as a route with a bug might, and returns whether that
// rule refused it.
pub fn breaks(rule: Str, statement: sql.Statement) -> Bool {
  with db.Pool = db.new_pool(), Db = test_db.of_scene() {
    db.transaction(tx => tx.execute(statement)) catch e {
      return e.operator_message().contains(rule)
    }
  }

  false
}
