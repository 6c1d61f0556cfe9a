// The credentials that a teacher can hold or a position can require. Each has to be entered here
// first, since a misspelled one would quietly make a teacher look unqualified.
import json { Json }
import sql { Row }
import server/db { Page, Tx }
import server/http { SignedIn, Staff }
import server/verbs { Verbs }
import ./access
import ./api { Paging }
import ./rules/names { Code, Name }

pub fn add_routes(edit router: http.Router<Text>) {
  router.read("GET /credentials", list_credentials)
  router.change("PUT /credentials/:credential", save_credential)
}

data Credential is Json, Row { code: Code, name: Name }

fn list_credentials(_: SignedIn<Text>, paging: Paging) -> Page<Credential> {
  db.page<Credential>(access.credentials(), "code", paging.page())
}

data CredentialForm is Json { name: Name }

fn save_credential(staff: Staff<Text>, edit tx: Tx, credential: Code, form: CredentialForm) {
  tx.execute("""
    insert into {access.editable_credentials(staff)} (code, name) values ({credential}, {form.name})
    on conflict (code) do update set name = excluded.name
    """)
}

pub fn refuse_unknown(edit tx: Tx, codes: [Code]) {
  known = tx.all<Code>("select code from {access.credentials()} where code = any({codes})")
  unknown = codes.first_where(code => not known.has(code)) else return
  fail api.unprocessable(unknown, "isn't a known credential", code: "unknown_credential")
}
