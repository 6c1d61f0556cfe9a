// What the union has on record about a teacher.
import json { Json }
import sql { Row }
import time { Date, DayNumber }
import ./contract { RecallMonths }
import ./layoff { Layoff, RecallRight }
import ./names { Code, Name }
import ./service { Appointment }

// Both days are included. A credential has no limit on a side that has no date.
pub data HeldCredential is Json, Row {
  code: Code,
  valid_from: Date? = none,
  valid_until: Date? = none,
} where service.is_in_order(valid_from, valid_until), "can't expire before it's valid"

pub data Teacher {
  code: Code,  // The district's employee number.
  name: Name,
  lottery_number: Int? = none,
  leaves_on: Date? = none,  // It may be a day of service, but their position is already vacant.
  appointments: List<Appointment>,
  credentials: List<HeldCredential>,
  layoffs: List<Layoff> = [],
}

pub Teacher is Json { omits_defaults = true }

pub fn Teacher.has_left(self, day: Date) -> Bool { day >= (@leaves_on else return false) }

pub fn Teacher.can_hold_position(self, day: Date) -> Bool {
  claim result == not @is_away(day)

  not @has_left(day) and not @layoffs.any(one => one.includes(day))
}

pub fn Teacher.days_served(self, day: Date) -> Int {
  claim result == @served(day)

  service.days_served(@appointments, @layoffs, min(day, @leaves_on else day))
}

pub spec fn Teacher.is_gone(self, day: Date) -> Bool { @leaves_on is some(last) and last <= day }

pub spec fn Teacher.is_away(self, day: Date) -> Bool {
  @is_gone(day) or layoff.is_laid_off(@layoffs, day.day_number())
}

// Their days of service up to and including `day`.
pub spec fn Teacher.served(self, day: Date) -> Int {
  match @leaves_on {
    some(last) if last < day => service.served(@appointments, @layoffs, last)
    else => service.served(@appointments, @layoffs, day)
  }
}

pub proof fn service_ends_on_leaving(one: Teacher, day: Date, later: Date) {
  require one.is_gone(day) and day <= later
  claim one.served(later) == one.served(day)
}

// A teacher neither gains nor loses a day while they're laid off.
pub proof fn service_stands_still_in_layoff(one: Teacher, day: Date, later: Date) {
  require day <= later
  require every between in day.day_number() + 1..=later.day_number() {
    layoff.is_laid_off(one.layoffs, between)
  }

  claim one.served(later) == one.served(day)
}

pub fn Teacher.recall_right(self, recall_months: RecallMonths?, day: Date) -> RecallRight? {
  claim @is_due(result, recall_months, day)

  months = try recall_months
  if @has_left(day) { return none }
  current = try @layoffs.first_where(one => one.includes(day) and day <= one.recall_until(months))
  current.recall_right(months)
}

// This is the recall right that the teacher has on the day, or they have none.
pub spec fn Teacher.is_due(
  self,
  right: RecallRight?,
  recall_months: RecallMonths?,
  day: Date,
) -> Bool {
  months = recall_months else return right is none
  if @is_gone(day) { return right is none }
  match right {
    some(held) => any one in @layoffs {
      one.covers(day.day_number()) and one.is_recent(months, day) and one.gives(held, months)
    }
    none => every one in @layoffs {
      not (one.covers(day.day_number()) and one.is_recent(months, day))
    }
  }
}

// In alphabetical order. One that has been renewed is listed once.
pub fn Teacher.credentials_on(self, day: Date) -> List<Code> {
  claim every code in result { @holds(code, day) }
  claim every held in @credentials {
    if held.covers(day) { result.has(held.code) }
  }

  claim result.size == @credential_count(day)

  var codes = List<Code>()
  for at, held in @credentials {
    invariant codes.size == range_list(0, at).count(i => is_first_valid(@credentials, i, day))
    invariant every code in codes {
      any i in 0..at { @credentials[i].code == code and @credentials[i].covers(day) }
    }

    invariant every i in 0..at {
      if @credentials[i].covers(day) { codes.has(@credentials[i].code) }
    }

    if (held.valid_from else day) <= day <= (held.valid_until else day) {
      _ = codes.push_unique(held.code)
    }
  }

  codes.sorted()
}

spec fn Teacher.holds(self, code: Code, day: Date) -> Bool {
  any held in @credentials { held.code == code and held.covers(day) }
}

// How many different credentials are valid on the day.
pub spec fn Teacher.credential_count(self, day: Date) -> Int {
  opaque
  range_list(0, @credentials.size).count(at => is_first_valid(@credentials, at, day))
}

spec fn is_first_valid(held: [HeldCredential], at: Int, day: Date) -> Bool {
  0 <= at < held.size and held[at].covers(day) and every earlier in 0..at {
    not (held[earlier].code == held[at].code and held[earlier].covers(day))
  }
}

spec fn HeldCredential.covers(self, day: Date) -> Bool {
  not (@valid_from is some(first) and day < first)
    and not (@valid_until is some(last) and last < day)
}

pub fn Teacher.first_hired(self) -> DayNumber? {
  @appointments.map(appointment => appointment.first_day.day_number()).min()
}
