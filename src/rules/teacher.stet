// What the union has on record about a teacher.
import json { Json }
import sql { Row }
import time { Date }
import ./names { Code, Name }
import ./service { Appointment }

// Both days are included. A credential has no limit on a side that has no date.
pub data HeldCredential is Json, Row {
  code: Code,
  valid_from: Date? = none,
  valid_until: Date? = none,
} where service.is_in_order(valid_from, valid_until), "can't expire before it's valid"

pub data Teacher is Json {
  code: Code,  // The district's employee number.
  name: Name,
  lottery_number: Int? = none,
  appointments: List<Appointment>,
  credentials: List<HeldCredential>,
}

// In alphabetical order. One that has been renewed is listed once.
pub fn Teacher.credentials_on(self, day: Date) -> List<Code> {
  claim every code in result { @holds(code, day) }
  claim every held in @credentials {
    if held.covers(day) { result.has(held.code) }
  }

  var codes = List<Code>()
  for held in @credentials {
    if (held.valid_from else day) <= day <= (held.valid_until else day) {
      _ = codes.push_unique(held.code)
    }
  }

  codes.sorted()
}

spec fn Teacher.holds(self, code: Code, day: Date) -> Bool {
  any held in @credentials { held.code == code and held.covers(day) }
}

spec fn HeldCredential.covers(self, day: Date) -> Bool {
  not (@valid_from is some(first) and day < first)
    and not (@valid_until is some(last) and last < day)
}

pub fn Teacher.first_hired(self) -> Date? {
  @appointments.map(appointment => appointment.first_day).min()
}
