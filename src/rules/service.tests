fn date(text: Str) -> Date { Date.parse(text) else panic("not a date") }

fn days(periods: [(Str, Str?)], as_of: Str = "2027-06-30") -> Int {
  appointments = periods.map(((first, last)) => {
    Appointment { first_day: date(first), last_day: last.map(day => date(day)) }
  })

  days_served(appointments, [], date(as_of))
}

test "an appointment's first and last days both count" {
  expect days([]) == 0
  expect days([("2020-09-01", "2020-09-01")]) == 1
  expect days([("2020-01-01", "2020-12-31")]) == 366
}

test "overlapping appointments count once, in any order" {
  expect days([("2021-01-06", "2021-01-15"), ("2021-01-01", "2021-01-10")]) == 15
  expect days([("2021-01-01", "2021-01-10"), ("2021-01-01", "2021-01-10")]) == 10
  expect days([
    ("2021-01-01", "2021-01-31"),
    ("2021-01-05", "2021-01-06"),
    ("2021-01-20", "2021-02-01"),
  ]) == 32
}

test "a break in service doesn't count" {
  expect days([("2021-01-01", "2021-01-10"), ("2021-01-12", "2021-01-20")]) == 19
}

test "days that are still to come don't count" {
  expect days([("2027-06-01", none)]) == 30
  expect days([("2027-06-01", "9999-12-31")]) == 30
  expect days([("2027-07-01", none), ("9999-12-31", none)]) == 0
}

test "the whole calendar can be counted" {
  expect days([("0000-01-01", none)], as_of: "9999-12-31") == 3_652_425
}

type Few = Int where 0 <= it <= 12

// Each is a first day, and how many more there are if it has ended.
type Periods = List<(Few, Few?)>

test "a day counts just if it's in an appointment and in no layoff" (
  worked: Periods,
  off: Periods,
  as_of: Few,
) {
  appointments = worked.map(((first, more)) => Appointment {
    first_day: Date.from_day_number(first),
    last_day: more.map(count => Date.from_day_number(first + count)),
  })

  layoffs = off.map(((first, more)) => Layoff {
    first_day: Date.from_day_number(first),
    last_day: more.map(count => Date.from_day_number(first + count)),
  })

  var counted = 0
  for day in 0..=as_of {
    if is_within(worked, day) and not is_within(off, day) { counted += 1 }
  }

  expect days_served(appointments, layoffs, Date.from_day_number(as_of)) == counted
}

fn is_within(periods: Periods, day: Int) -> Bool {
  periods.any(((first, more)) => first <= day <= first + (more else 12))
}
