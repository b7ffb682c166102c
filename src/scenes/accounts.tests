// Adding accounts, and replacing their tokens.
import tasks
import server/scenarios { TestClient, anonymous, wait }
import ../main { with_server }
import ./helpers {
  add_account, add_draft, admin, approve, design, expect_conflict, invite, invited, member, race,
  reviews, with_token,
}

with main

test "only the admin adds accounts" {
  with_server(() => {
    expect add_account(member("ann"), "bo").status() == 403
    expect add_account(anonymous(), "bo").status() == 401
    expect add_account(with_token("bo", "a token that nobody issued"), "bo").status() == 401
  })
}

test "a name belongs to one account, and has one spelling" {
  with_server(() => {
    _ = member("ann")
    for name in ["ann", "admin"] { expect_conflict(add_account(admin(), name), "name_taken") }

    for name in ["", "Ann", "ann ", "änn", "a/b"] {
      expect add_account(admin(), name).status() == 400
    }

    expect add_account(admin(), "a".repeat(40)).status() == 201
    expect add_account(admin(), "a".repeat(41)).status() == 400
  })
}

test "a new token ends the last one, and the admin's own can't be replaced" {
  with_server(() => {
    ann = member("ann")
    expect ann.post("/accounts/ann/token", "").status() == 403
    token = admin().post("/accounts/ann/token", "").text_at("token")
    expect add_account(ann, "bo").status() == 401
    expect add_account(with_token("ann", token), "bo").status() == 403
    expect admin().post("/accounts/nobody/token", "").status() == 404
    expect admin().post("/accounts/admin/token", "").status() == 404
  })
}

// ## A token that's replaced during a request

// The client takes two seconds to send its body, and halfway through the admin replaces its token.
// Returns the request's status, and a client that has the new token.
fn send_while_replaced(
  name: Str,
  client: TestClient,
  method: Str,
  path: Str,
  body: Str,
) -> (Int, TestClient) {
  [sent, replaced] = tasks.map_index(2, i => {
    if i == 0 { return client.with_slow_body(2s).call(method, path, body) }
    wait(1s)
    admin().post("/accounts/{name}/token", "")
  }) else never

  (sent.status(), with_token(name, replaced.text_at("token")))
}

test "a thief who began an edit can't finish it once the token is replaced" {
  with_server(() => {
    stolen = member("ann")
    path = add_draft(stolen)
    before = stolen.get(path).body
    (status, ann) = send_while_replaced("ann", stolen, "PUT", path, design("Wiped", []))
    expect ann.get(path).body == before and status == 401
  })
}

// This finds each route by itself. The admin's own token is a setting, so it's never replaced.
test "no route serves a token that was replaced while its request was arriving" {
  set_time_limit(2m)
  with_server(() => {
    var (ann, bo) = (member("ann"), member("bo"))
    expect invite(ann, add_draft(ann), "bo").status() == 204
    for (method, route) in scenarios.served_routes() {
      if route == "/healthz" or route.starts_with("/accounts") { continue }
      path = route.replace(":id", "1").replace(":reviewer", "bo")
      (as_designer, new_ann) = send_while_replaced("ann", ann, method, path, design("Mine"))
      (as_reviewer, new_bo) = send_while_replaced("bo", bo, method, path, design("Mine"))
      expect (method, route, as_designer, as_reviewer) == (method, route, 401, 401)
      (ann, bo) = (new_ann, new_bo)
    }
  })
}

test "once a token's replacement has been answered, nothing more is saved with the old one" {
  with_server(() => {
    stolen = member("ann")
    path = add_draft(stolen)
    _ = approve(invited(stolen, path, "bo"), path)
    _ = member("thief")
    (method, target, body) = each(
      ("PUT", copy path, design("Wiped", [])),
      ("POST", "/patterns", design("Forged")),
      ("POST", "{path}/invitations", `{"reviewer":"thief"}`),
      ("POST", "{path}/publish", ""),
    )

    _ = race(
      () => {
        expect stolen.call(method, target, body).status() is 200 | 201 | 204 | 401
      },
      () => {
        ann = with_token("ann", admin().post("/accounts/ann/token", "").text_at("token"))
        at_first = (ann.get("/patterns").body, reviews(ann, path))
        wait(1m)
        expect (ann.get("/patterns").body, reviews(ann, path)) == at_first
      },
    )
  })
}
