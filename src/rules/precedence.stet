// Which of two teachers comes first under a contract, in the terms that the claims use. The
// seniority list is proved to agree with this, and shares no code with it.
import time { Date }
import ./contract { TieBreaker }
import ./teacher { Teacher }

// A tie that's `level` may be broken by a further tie breaker, and one that's `undecidable` can't.
pub type Precedence = ahead | behind | level | undecidable

// How `a` stands to `b`, among the teachers of a district.
pub spec fn between(
  a: Teacher,
  b: Teacher,
  district: [Teacher],
  tie_breakers: [TieBreaker],
  day: Date,
) -> Precedence {
  last = tie_breakers.last() else return larger_first(a.served(day), b.served(day))

  earlier = tie_breakers[..tie_breakers.size - 1]
  so_far = between(a, b, district, earlier, day)
  if so_far is not :level { return so_far }

  is_record_missing = any tied in district {
    between(a, tied, district, earlier, day) is :level and lacks_record(tied, last)
  }

  if is_record_missing { :undecidable } else { by_tie_breaker(a, b, last, day) }
}

pub spec fn lacks_record(one: Teacher, tie_breaker: TieBreaker) -> Bool {
  match tie_breaker {
    :earlier_hire => one.appointments.size == 0
    :more_credentials => false
    :lower_lottery_number => one.lottery_number is none
  }
}

pub spec fn by_tie_breaker(
  a: Teacher,
  b: Teacher,
  tie_breaker: TieBreaker,
  day: Date,
) -> Precedence {
  match tie_breaker {
    :earlier_hire => first_if(was_hired_before(a, b), was_hired_before(b, a))
    :more_credentials => larger_first(a.credential_count(day), b.credential_count(day))
    :lower_lottery_number => first_if(drew_lower(a, b), drew_lower(b, a))
  }
}

spec fn was_hired_before(a: Teacher, b: Teacher) -> Bool {
  any own in a.appointments {
    every other in b.appointments { own.first_day.day_number() < other.first_day.day_number() }
  }
}

spec fn drew_lower(a: Teacher, b: Teacher) -> Bool {
  a.lottery_number is some(own) and b.lottery_number is some(other) and own < other
}

spec fn larger_first(a: Int, b: Int) -> Precedence { first_if(a > b, b > a) }

spec fn first_if(is_ahead: Bool, is_behind: Bool) -> Precedence {
  if is_ahead { :ahead } else if is_behind { :behind } else { :level }
}
