// Staff add and remove accounts, and hand out their tokens.
import error
import json { Json }
import sql { Row }
import server/auth
import server/db { Page, Tx }
import server/http { Created }
import server/row
import server/verbs { Verbs }
import ./access { Clerk, Login, Role }
import ./api { Paging }
import ./rules/names { Code, Name }

pub fn add_routes(edit router: http.Router<Login>) {
  router.query("GET /accounts", list_accounts)
  router.change("POST /accounts", add_account)
  router.change("DELETE /accounts/:id", remove_account)

  // A token is never stored, so a retry can't be sent the same one. It gets a new one.
  router.change("POST /accounts/:id/token", replace_token, key: :ignored)
}

data Account is Json { id: Int, name: Name, role: Role, district: Code?, teacher: Code? }

Account is Row {
  district as "district_code"
  teacher as "teacher_code"
}

fn list_accounts(clerk: Clerk, edit tx: Tx, paging: Paging) -> Page<Account> {
  tx.page<Account>(access.accounts(clerk), "id", paging.page())
}

data NewAccount is Json { name: Name, role: Role, district: Code? = none, teacher: Code? = none }
data Added is Json, Row { id: Int }

fn add_account(clerk: Clerk, edit tx: Tx, new: NewAccount) -> Created<Added> {
  error.check(
    (new.district is none) == (new.role is :staff),
    "Staff have no district, and everyone else needs one.",
  )
  error.check(
    (new.teacher is not none) == (new.role is :member),
    "A member needs a teacher, and nobody else has one.",
  )

  Created(row.required(tx.execute_one<Added>("""
    insert into {access.accounts(clerk)} (name, role, district_code, teacher_code)
    values ({new.name}, {new.role}, {new.district}, {new.teacher}) returning id
    """)))
}

fn remove_account(clerk: Clerk, edit tx: Tx, id: Int) {
  tx.must_change("delete from {access.accounts(clerk)} where id = {id}")
}

// The account's last token stops working.
fn replace_token(clerk: Clerk, edit tx: Tx, id: Int) -> http.Response {
  token = auth.new_token()
  tx.must_change("update {access.accounts(clerk)} set token_hash = {token.hash} where id = {id}")
  http.json_with_token(201, "token", token)
}
