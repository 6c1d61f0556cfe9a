// The credentials that a teacher can hold or a position can require. Each has to be entered here
// first, since a misspelled one would quietly make a teacher look unqualified.
import json { Json }
import sql { Row }
import server/db { Page, Tx }
import server/http
import server/verbs { Verbs }
import ./access { Clerk, Login, User }
import ./api { Paging }
import ./rules/names { Code, Name }

pub fn add_routes(edit router: http.Router<Login>) {
  router.query("GET /credentials", list_credentials)
  router.change("PUT /credentials/:credential", save_credential)
}

data Credential is Json, Row { code: Code, name: Name }

fn list_credentials(_: User, edit tx: Tx, paging: Paging) -> Page<Credential> {
  tx.page<Credential>(access.credentials(), "code", paging.page())
}

data CredentialForm is Json { name: Name }

fn save_credential(clerk: Clerk, edit tx: Tx, credential: Code, form: CredentialForm) {
  tx.execute("""
    insert into {access.editable_credentials(clerk)} (code, name) values ({credential}, {form.name})
    on conflict (code) do update set name = excluded.name
    """)
}

pub fn refuse_unknown(edit tx: Tx, codes: [Code]) {
  known = tx.all<Code>("select code from {access.credentials()} where code = any({codes})")
  unknown = codes.first_where(code => not known.has(code)) else return
  fail api.unprocessable(unknown, "isn't a known credential", code: "unknown_credential")
}
