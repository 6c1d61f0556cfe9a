fn date(text: Str) -> Date { Date.parse(text) else panic("not a date") }

fn days(periods: [(Str, Str?)], as_of: Str = "2027-06-30") -> Int {
  appointments = periods.map(((first, last)) => {
    Appointment { first_day: date(first), last_day: last.map(day => date(day)) }
  })

  days_served(appointments, date(as_of))
}

test "an appointment's first and last days both count" {
  expect days([]) == 0
  expect days([("2020-09-01", "2020-09-01")]) == 1
  expect days([("2020-01-01", "2020-12-31")]) == 366
}

test "overlapping appointments count once, in any order" {
  expect days([("2021-01-06", "2021-01-15"), ("2021-01-01", "2021-01-10")]) == 15
  expect days([("2021-01-01", "2021-01-10"), ("2021-01-01", "2021-01-10")]) == 10
  expect days([
    ("2021-01-01", "2021-01-31"),
    ("2021-01-05", "2021-01-06"),
    ("2021-01-20", "2021-02-01"),
  ]) == 32
}

test "a break in service doesn't count" {
  expect days([("2021-01-01", "2021-01-10"), ("2021-01-12", "2021-01-20")]) == 19
}

test "days that are still to come don't count" {
  expect days([("2027-06-01", none)]) == 30
  expect days([("2027-06-01", "9999-12-31")]) == 30
  expect days([("2027-07-01", none), ("9999-12-31", none)]) == 0
}

test "the whole calendar can be counted" {
  expect days([("0000-01-01", none)], as_of: "9999-12-31") == 3_652_425
}
