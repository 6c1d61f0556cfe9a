// Staff enter each district, with the terms of its contract.
import json { Json }
import server/db { Tx }
import server/http { Staff }
import server/verbs { Verbs }
import ./access
import ./rules/contract { Contract }
import ./rules/names { Code, Name }

pub fn add_routes(edit router: http.Router<Text>) {
  router.change("PUT /districts/:district", save_district)
}

data DistrictForm is Json { name: Name, contract: Contract }

fn save_district(staff: Staff<Text>, edit tx: Tx, district: Code, form: DistrictForm) {
  terms = form.contract
  tx.execute("""
    insert into {access.districts(staff)} (code, name, allows_displacement, tie_breakers)
    values ({district}, {form.name}, {terms.allows_displacement}, {terms.tie_breakers}::text[])
    on conflict (code) do update set name = excluded.name,
      allows_displacement = excluded.allows_displacement, tie_breakers = excluded.tie_breakers
    """)
}
