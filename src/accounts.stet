// The secretary adds captains, referees and other secretaries, and hands out their tokens.
import error
import json { Json }
import sql { Row }
import server/auth
import server/db { Page, Tx }
import server/http { Created }
import server/owned
import server/row
import server/verbs { Verbs }
import ./access { AccountId, ReadingSecretary, Role, Secretary, TokenIssuer }
import ./names { Name }

pub fn add_routes(edit router: http.Router<access.Bearer>) {
  router.change("POST /accounts", add_account)
  router.query("GET /accounts", list_accounts)

  // A token is never stored, so a retry can't be sent the same one. It gets a new one.
  router.change("POST /accounts/:id/token", replace_token, key: :ignored)
}

data Account is Json, Row { id: AccountId, name: Text, role: Role }
data NewAccount is Json { name: Name, role: Role }

fn add_account(secretary: Secretary, edit tx: Tx, new: NewAccount) -> Created<Account> {
  Created(row.required(tx.execute_one<Account>("""
    insert into {access.accounts(secretary)} (name, role) values ({new.name}, {new.role})
    returning *
    """)))
}

fn list_accounts(
  secretary: ReadingSecretary,
  edit tx: Tx,
  paging: owned.Wanted<100>,
) -> Page<Account> {
  tx.page<Account>(access.listed_accounts(secretary), "id", paging.page())
}

// The token that was last handed out for the account stops working.
fn replace_token(issuer: TokenIssuer, edit tx: Tx, id: AccountId) -> http.Response {
  if id == access.first_secretary {
    fail error.conflict(
      "The first secretary's token is replaced by changing SECRETARY_TOKEN.",
      code: "token_is_a_setting",
    )
  }

  token = auth.new_token()
  tx.must_change(
    "update {access.token_owner(issuer)} set token_hash = {token.hash} where id = {id}"
  )
  http.json_with_token(201, "token", token)
}

pub fn has_role(secretary: Secretary, edit tx: Tx, id: AccountId, role: Role) -> Bool {
  tx.find<Account>(access.accounts(secretary), id) is some(account) and account.role == role
}
