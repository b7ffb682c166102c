// The admin adds accounts, and hands out their tokens.
import error
import json { Json }
import server/auth
import server/db { Tx }
import server/http { Staff }
import server/verbs { Verbs }
import ./access { Login }

pub fn add_routes(edit router: http.Router<Login>) {
  // A token is never stored, so a retry can't be sent the same one.
  router.change("POST /accounts", add_account, key: :ignored)
  router.change("POST /accounts/:name/token", replace_token, key: :ignored)
}

// Each name has one spelling, so that a designer can't invite a look-alike by mistake.
pub type Name = Text where is_name(it), "must be 1 to 40 of a-z, 0-9, _ and -"

fn is_name(text: Str) -> Bool {
  1 <= text.size <= 40 and text.bytes.all(byte => byte is 'a'..='z' | '0'..='9' | '_' | '-')
}

pub fn refuse_unknown(edit tx: Tx, name: Name) {
  if not access.has_account(edit tx, name) {
    fail error.new(422, "no account has that name", code: "no_such_account")
  }
}

data NewAccount is Json { name: Name }

fn add_account(admin: Staff<Login>, edit tx: Tx, new: NewAccount) -> http.Response {
  token = auth.new_token()
  added = tx.execute_and_count("""
    insert into {access.accounts_for_admin(admin)} (name, token_hash)
    values ({new.name}, {token.hash}) on conflict (name) do nothing
    """)
  if added == 0 {
    fail error.conflict("that name is taken", code: "name_taken")
  }

  http.json_with_token(201, "token", token)
}

// The account's last token stops working, even for a request that has begun (see `access.Member`).
fn replace_token(admin: Staff<Login>, edit tx: Tx, name: Name) -> http.Response {
  token = auth.new_token()
  accounts = access.accounts_for_admin(admin)
  tx.must_change("update {accounts} set token_hash = {token.hash} where name = {name}")
  http.json_with_token(201, "token", token)
}
