// Staff enter each district, with the terms of its contract.
import json { Json }
import sql { Row }
import server/db { Page, Tx }
import server/http
import server/verbs { Verbs }
import ./access { Clerk, Login, User }
import ./api { Paging }
import ./rules/contract { Contract }
import ./rules/names { Code, Name }

pub fn add_routes(edit router: http.Router<Login>) {
  router.query("GET /districts", list_districts)
  router.change("PUT /districts/:district", save_district)
}

data Listed is Json, Row { code: Code, name: Name, contract: Contract }

fn list_districts(user: User, edit tx: Tx, paging: Paging) -> Page<Listed> {
  tx.page<Listed>(access.visible_districts(user), "code", paging.page())
}

data DistrictForm is Json { name: Name, contract: Contract }

fn save_district(clerk: Clerk, edit tx: Tx, district: Code, form: DistrictForm) {
  terms = form.contract
  tx.execute("""
    insert into {access.districts(clerk)}
      (code, name, allows_displacement, tie_breakers, recall_months, own_school_first)
    values ({district}, {form.name}, {terms.allows_displacement}, {terms.tie_breakers}::text[],
      {terms.recall_months}, {terms.own_school_first})
    on conflict (code) do update set name = excluded.name,
      allows_displacement = excluded.allows_displacement, tie_breakers = excluded.tie_breakers,
      recall_months = excluded.recall_months, own_school_first = excluded.own_school_first
    """)
}
