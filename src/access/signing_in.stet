// Who is calling, and whose accounts they may reach.
part of access

// An account's name never changes and is never reused. The admin's has no stored token.
// `last_handover` is the number of their latest handover when the request began, or 0. A request
// begins when it's signed in, however long ago it was sent.
pub type Login { name: Text, token_hash: List<u8>?, last_handover: Int }

// In order, since the library knows a rank by its number.
pub type Rank = member | admin

// The first migration adds this account.
const admin_name: Str = "admin"

data Account is Row { name: Text }

// The admin's token is a setting. Every other is stored, as its hash.
pub fn sign_in(request: http.SignInRequest, admin_token: keys.Key) -> auth.SignIn<Login> {
  proof = auth.verify_key("ADMIN_TOKEN", request.bearer(), admin_token) catch e {
    return auth.key_unavailable(e)
  }

  if proof is not none {
    return auth.by_proof_lookup_with_id(proof, _ => look_up(none, :admin), name_of)
  }

  auth.by_hash_with_id(request.bearer(), hash => look_up(copy hash[..], :member), name_of)
}

data LoginRow is Row { name: Text, last_handover: Int }

fn look_up(take token_hash: List<u8>?, rank: Rank) -> auth.LookupResult<Login> {
  account = Accounts.rows().where(match rank {
    :admin => "name = {admin_name}"
    :member => "token_hash = {token_hash}"
  })

  found = db.one<LoginRow>("""
    select name, (select coalesce(max(number), 0) from {Handovers.rows()}
      where former_designer = account.name) as last_handover
    from {account}
    """)
    else return :unknown
  :found(Login { name: found.name, token_hash, last_handover: found.last_handover }, Int(rank))
}

fn name_of(login: Login) -> Text { login.name }

// Someone whose token is still their account's. Sign-in can't say that, since the token may be
// replaced while a body arrives or a draft is checked. Every way to a pattern starts from this.
pub check Member { name: Text, token_hash: List<u8>?, may_write: Bool }

pub Member is verbs.Caller<Login> {
  checks = ["current token"]
  fn admit(take by: SignedIn<Login>, _: (), edit tx: Tx) -> Member {
    claim if succeeds { result.name == old by.id.name }

    confirm(edit tx, by.id.name, by.id.token_hash)
  }
}

fn confirm(edit tx: Tx, name: Str, token_hash: List<u8>?) -> Member {
  claim if succeeds { result.name == name }

  account = Accounts.rows().where("name = {name} and token_hash is not distinct from {token_hash}")
  found = tx.one<Bool>("select current_setting('transaction_read_only') = 'off' from {account}")
  may_write = found else fail token_replaced()

  // An account's writes and the replacement of its token take turns. With a shared lock, a thief
  // could hold the replacement off by overlapping their writes. A snapshot can't lock a row.
  if may_write and tx.one<Account>("select name from {account} for no key update") is none {
    fail token_replaced()
  }

  Member { name, token_hash, may_write }
}

fn token_replaced() -> error.Error { error.new(401, "that token has been replaced") }

// ## Accounts

pub fn has_account(edit tx: Tx, name: Str) -> Bool {
  tx.one<Account>("select name from {Accounts.rows()} where name = {name}") is not none
}

// The admin's own is left out, since a stored token would outlast a change of ADMIN_TOKEN.
pub fn accounts_for_admin(admin: Staff<Login>) -> sql.Writable<Accounts, sql.Everyone> {
  Accounts.whole().for_staff(admin).where("name <> {admin_name}")
}
