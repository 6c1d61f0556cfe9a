// Reads a district's records in the form that the rules work on.
import time { Date }
import server/db { Tx }
import server/row
import ./access { District }
import ./rules/contract { Contract }
import ./rules/roster { Position, Roster }
import ./teachers

pub fn load(edit tx: Tx, district: District, as_of: Date) -> Roster {
  // Service and credentials are those of the date asked about.
  claim if succeeds {
    any Roster.new(_, _, _, day) returned made { day == as_of and made == result }
  }

  terms = row.required(tx.one<Contract>("select * from {district.contract()}"))

  // The order settles which vacancy is tried first, so it mustn't vary with the database's locale.
  positions =
    tx.all<Position>("select * from {district.positions()}").sorted_by(one => one.code[..])
  Roster(terms, teachers.load_all(edit tx, district), positions, as_of)
}
