// Who is calling, and which rows they may reach. A statement takes each table from one of these
// functions, so a handler can't forget a check.

import keys
import sql { Row }
import server/auth
import server/http { Staff }
import server/tables

// ## Signing in
// A caller's id is their account's name, which never changes and is never reused.

// In order, since the library knows a rank by its number.
pub type Rank = member | admin

// The first migration adds this account.
const admin_name: Str = "admin"

data Account is Row { name: Text }

// The admin's token is a setting. Every other is stored, as its hash.
pub fn sign_in(request: http.SignInRequest, admin_token: keys.Key) -> auth.SignIn<Text> {
  proof = auth.verify_key("ADMIN_TOKEN", request.bearer(), admin_token) catch e {
    return auth.key_unavailable(e)
  }

  if proof is not none {
    return auth.by_proof_lookup(proof, _ => :found(copy admin_name, Int(Rank.admin)))
  }

  auth.by_hash(request.bearer(), hash => {
    account = Accounts.whole().find_by_token<Account>("token_hash", hash) else return :unknown
    :found(account.name, Int(Rank.member))
  })
}

// ## Accounts

pub type Accounts {}

Accounts is tables.Unowned {
  name = "account"
  Public = Account
  fixed = ["name"]
}

// The admin's own is left out, since a stored token would outlast a change of ADMIN_TOKEN.
pub fn accounts_for_admin(admin: Staff<Text>) -> sql.Writable<Accounts, sql.Everyone> {
  Accounts.whole().for_staff(admin).where("name <> {admin_name}")
}
