// Who is calling, and which rows they may reach. A statement takes each table from one of these
// functions. Anyone who is signed in may read about the league, so the rules are about who writes.

import error
import json { Json }
import keys
import sql { Row }
import server/auth
import server/db { Tx }
import server/http { MaybeStaff, SignedIn, Staff }
import server/row_ids { Id }
import server/tables
import server/verbs

// ## Signing in

// In order of rank, since the library knows a role by its number.
pub type Role = captain | referee | secretary
pub Role is Json
pub Role is Row

// The first secretary has no `token_hash`, since their token is a setting.
pub type Bearer { account: AccountId, token_hash: [u8; 32]? }

fn Bearer.account_id(self) -> Text { "{@account.value}" }

// A migration adds this account.
pub const first_secretary = AccountId(1)

data TokenOwner is Row { id: AccountId, role: Role }

// The first secretary's token is a setting. Every other is stored, as its hash.
pub fn sign_in(request: http.SignInRequest, secretary_token: keys.Key) -> auth.SignIn<Bearer> {
  proof = auth.verify_key("SECRETARY_TOKEN", request.bearer(), secretary_token) catch e {
    return auth.key_unavailable(e)
  }

  if proof is not none {
    first = Bearer { account: first_secretary, token_hash: none }
    return auth.by_proof_lookup_with_id(
      proof,
      _ => :found(first, Int(Role.secretary)),
      Bearer.account_id,
    )
  }

  auth.by_hash_with_id(request.bearer(), find_bearer, Bearer.account_id)
}

fn find_bearer(take hash: [u8; 32]) -> auth.LookupResult<Bearer> {
  owner = Accounts.whole().find_by_token<TokenOwner>("token_hash", hash) else return :unknown
  :found(Bearer { account: owner.id, token_hash: hash }, Int(owner.role))
}

// ## Replacing a token
// A caller is signed in when their headers arrive, and their token may be replaced at any time
// after that. So a write looks again in its transaction, which begins once its body is in, and then
// holds the token until it ends (NOTES.md, rule 8).

// Writes share their token's lock, and its replacement has it alone. It's an advisory lock because
// those are granted in turn. With a row's, a stream of writes could keep a replacement waiting.
const token_locks: Sql = "current_schema() || ' tokens'"

fn share_token_lock(edit tx: Tx, id: AccountId) {
  _ = tx.one<Int>(
    "select 1 from pg_advisory_xact_lock_shared(hashtextextended({token_locks}, {id}))"
  )
}

fn lock_token(edit tx: Tx, id: AccountId) {
  _ = tx.one<Int>("select 1 from pg_advisory_xact_lock(hashtextextended({token_locks}, {id}))")
}

// A token that's held can't be replaced until the transaction ends.
type TokenUse = look | hold

fn Bearer.check_token(self, edit tx: Tx, token_use: TokenUse) {
  hash = @token_hash else return  // No route replaces the first secretary's.
  owner = match token_use {
    :look => tx.one<Int>("select id from {Accounts.rows()} where token_hash = {hash}")
    :hold => {
      share_token_lock(edit tx, @account)

      // The transaction's snapshot may be older than a replacement. The hash is a unique key, so
      // `for key share` then makes it run again.
      tx.one<Int>("select id from {Accounts.rows()} where token_hash = {hash} for key share")
    }
  }

  if owner is none {
    fail error.new(401, "That token has been replaced.", code: "token_replaced")
  }
}

// ## Callers
// A handler's first parameter is one of these five. A read can't lock rows, so it holds no token.
//
//   Type              Who          Its routes       What it does about the caller's token
//   Reader            anyone       read             Nothing, once they're signed in
//   ReadingSecretary  a secretary  read             Checks that it's still current
//   Secretary         a secretary  write            Holds it
//   Caller            anyone       write            Holds it
//   TokenIssuer       a secretary  replace a token  Holds it, and locks the one that it replaces
//
// A Caller only reaches rows through `writable_roster` and `writable_result`, which ask who it is.

pub type Reader = SignedIn<Bearer>

pub check ReadingSecretary {}

pub ReadingSecretary is verbs.Caller<Bearer> {
  checks = ["current_token"]
  may_write = false
  fn admit(take by: Staff<Bearer>, _: (), edit tx: Tx) -> ReadingSecretary {
    by.id.check_token(edit tx, :look)
    ReadingSecretary {}
  }
}

pub check Secretary {}

pub Secretary is verbs.Caller<Bearer> {
  checks = ["current_token"]
  fn admit(take by: Staff<Bearer>, _: (), edit tx: Tx) -> Secretary {
    by.id.check_token(edit tx, :hold)
    Secretary {}
  }
}

pub check Caller { account: AccountId, is_secretary: Bool }

pub Caller is verbs.Caller<Bearer> {
  checks = ["current_token"]
  fn admit(take by: MaybeStaff<Bearer>, _: (), edit tx: Tx) -> Caller {
    by.caller.id.check_token(edit tx, :hold)
    Caller { account: by.caller.id.account, is_secretary: by.staff is not none }
  }
}

fn is_or_stands_in_for(caller: Caller, account: AccountId?) -> Bool {
  caller.is_secretary or account == caller.account
}

// A secretary who is replacing the token of the account in the path. Every write that held that
// token has ended, and no other can begin until this transaction has.
pub check TokenIssuer { account: AccountId }

data InPath { id: AccountId }

pub TokenIssuer is verbs.Caller<Bearer> {
  checks = ["current_token"]
  fn admit(take by: Staff<Bearer>, given: InPath, edit tx: Tx) -> TokenIssuer {
    // The lower id goes first, so that replacements that cross can't deadlock.
    if given.id.value <= by.id.account.value {
      lock_token(edit tx, given.id)
      by.id.check_token(edit tx, :hold)
    } else {
      by.id.check_token(edit tx, :hold)
      lock_token(edit tx, given.id)
    }

    TokenIssuer { account: given.id }
  }
}

// ## Accounts

pub type Accounts {}
pub type AccountId = Id<Accounts>

Accounts is tables.Shared {
  name = "account"
  fixed = ["role"]
}

pub Accounts is row_ids.Table {
  Key = Int
  fn column() -> row_ids.Column { Accounts.whole().ids_in("id") }
}

pub fn accounts(_: Secretary) -> sql.Writable<Accounts, sql.Everyone> { Accounts.rows() }
pub fn listed_accounts(_: ReadingSecretary) -> sql.Rows<Accounts> { Accounts.rows().read_only() }

pub fn token_owner(issuer: TokenIssuer) -> sql.Writable<Accounts, sql.Everyone> {
  Accounts.rows().where("id = {issuer.account}")
}

// ## Seasons

pub type Seasons {}
pub type SeasonId = Id<Seasons>
Seasons is tables.Shared { name = "season" }

pub Seasons is row_ids.Table {
  Key = Int
  fn column() -> row_ids.Column { Seasons.whole().ids_in("id") }
}

pub fn seasons() -> sql.Rows<Seasons> { Seasons.rows().read_only() }
pub fn writable_seasons(_: Secretary) -> sql.Writable<Seasons, sql.Everyone> { Seasons.rows() }

// ## Teams

pub type Teams {}
pub type TeamId = Id<Teams>

Teams is tables.Shared {
  name = "team"
  fixed = ["season_id"]
}

pub Teams is row_ids.Table {
  Key = Int
  fn column() -> row_ids.Column { Teams.whole().ids_in("id") }
}

pub fn teams() -> sql.Rows<Teams> { Teams.rows().read_only() }
pub fn writable_teams(_: Secretary) -> sql.Writable<Teams, sql.Everyone> { Teams.rows() }

// ## Players

pub type Players {}
pub type PlayerId = Id<Players>
Players is tables.Shared { name = "player" }

pub Players is row_ids.Table {
  Key = Int
  fn column() -> row_ids.Column { Players.whole().ids_in("id") }
}

pub fn players() -> sql.Rows<Players> { Players.rows().read_only() }

pub fn writable_players(_: Secretary) -> sql.Writable<Players, sql.Everyone> { Players.rows() }

pub fn writable_roster(
  caller: Caller,
  team: TeamId,
  captain: AccountId,
) -> sql.Writable<Players, sql.Everyone> {
  if not is_or_stands_in_for(caller, captain) {
    fail error.forbidden("Only the team's captain may change its roster.")
  }

  Players.rows().restrict_to("team_id = {team}")
}

// A captain who could backdate a registration could win any contested shirt.
pub fn check_may_backdate(caller: Caller) {
  if not caller.is_secretary {
    fail error.forbidden("Only the secretary may date a registration.")
  }
}

// A captain who could rename a veteran could hand their seniority to a newcomer.
pub fn check_may_rename(caller: Caller) {
  if not caller.is_secretary {
    fail error.forbidden("Only the secretary may change a player's name.")
  }
}

// ## Fixtures

pub type Fixtures {}
pub type FixtureId = Id<Fixtures>

Fixtures is tables.Shared {
  name = "fixture"
  fixed = ["season_id", "round"]
}

pub Fixtures is row_ids.Table {
  Key = Int
  fn column() -> row_ids.Column { Fixtures.whole().ids_in("id") }
}

pub fn fixtures() -> sql.Rows<Fixtures> { Fixtures.rows().read_only() }
pub fn writable_fixtures(_: Secretary) -> sql.Writable<Fixtures, sql.Everyone> { Fixtures.rows() }

pub fn writable_result(
  caller: Caller,
  fixture: FixtureId,
  referee: AccountId?,
) -> sql.Writable<Fixtures, sql.Everyone> {
  if not is_or_stands_in_for(caller, referee) {
    fail error.forbidden("Only the match's referee may enter its result.")
  }

  Fixtures.rows().where("id = {fixture}")
}

// ## Fields

pub type Fields {}
pub type FieldId = Id<Fields>
Fields is tables.Shared { name = "field" }

pub Fields is row_ids.Table {
  Key = Int
  fn column() -> row_ids.Column { Fields.whole().ids_in("id") }
}

pub fn fields() -> sql.Rows<Fields> { Fields.rows().read_only() }
pub fn writable_fields(_: Secretary) -> sql.Writable<Fields, sql.Everyone> { Fields.rows() }

// ## Notices

pub type Notices {}
Notices is tables.Shared { name = "notice" }

pub fn notices() -> sql.Rows<Notices> { Notices.rows().read_only() }
pub fn writable_notices(_: Secretary) -> sql.Writable<Notices, sql.Everyone> { Notices.rows() }

// ## Taking turns
// Rivals that wrote first would deadlock, each waiting to learn whether the other's value is taken.
// So they wait here, before they write. These locks don't hold up a foreign key's check.

pub fn lock_season(edit tx: Tx, id: SeasonId) {
  _ = tx.one<Int>("select id from {Seasons.rows()} where id = {id} for no key update")
}

pub fn lock_team(edit tx: Tx, id: TeamId) {
  _ = tx.one<Int>("select id from {Teams.rows()} where id = {id} for no key update")
}

pub fn lock_field_and_referee(edit tx: Tx, field: FieldId, referee: AccountId) {
  _ = tx.one<Int>("select id from {Fields.rows()} where id = {field} for no key update")
  _ = tx.one<Int>("select id from {Accounts.rows()} where id = {referee} for no key update")
}
