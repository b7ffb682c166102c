// These tests run the real server beside an empty database, on a simulated network and clock.
import json
import keys { FakeKeys }
import server/db { Schema }
import server/scenarios { Reply, TestClient, anonymous, as_user }
import server/test_db

with scenarios

const admin_token: Str = "the admin's token for tests"

// The test database accepts any client, so its password is empty.
with Keys, KeyChecks =
  FakeKeys.with_keys([("DATABASE_URL", "".bytes), ("ADMIN_TOKEN", admin_token.bytes)])

fn with_server(scene: fn()) { test_db.run(main, database.Migrations.steps, scene) }

// ## Accounts

fn with_token(name: Str, token: Str) -> TestClient {
  as_user(name).with_header("authorization", "Bearer {token}")
}

fn admin() -> TestClient { with_token("admin", admin_token) }

fn add_account(client: TestClient, name: Str) -> Reply {
  client.post("/accounts", json.object().put("name", name).finish())
}

fn member(name: Str) -> TestClient {
  with_token(name, add_account(admin(), name).text_at("token"))
}

test "only the admin adds accounts" {
  with_server(() => {
    expect add_account(member("ann"), "bo").status() == 403
    expect add_account(anonymous(), "bo").status() == 401
    expect add_account(with_token("bo", "a token that nobody issued"), "bo").status() == 401
  })
}

test "a name belongs to one account, and has one spelling" {
  with_server(() => {
    _ = member("ann")
    for name in ["ann", "admin"] {
      expect add_account(admin(), name).text_at("code") == "name_taken"
    }

    for name in ["", "Ann", "ann ", "änn", "a/b"] {
      expect add_account(admin(), name).status() == 400
    }

    expect add_account(admin(), "a".repeat(40)).status() == 201
    expect add_account(admin(), "a".repeat(41)).status() == 400
  })
}

test "a new token ends the last one, and the admin's own can't be replaced" {
  with_server(() => {
    ann = member("ann")
    expect ann.post("/accounts/ann/token", "").status() == 403
    token = admin().post("/accounts/ann/token", "").text_at("token")
    expect add_account(ann, "bo").status() == 401
    expect add_account(with_token("ann", token), "bo").status() == 403
    expect admin().post("/accounts/nobody/token", "").status() == 404
    expect admin().post("/accounts/admin/token", "").status() == 404
  })
}
