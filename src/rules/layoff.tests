type Few = Int where 0 <= it <= 8

test "layoffs are separate just if no day is in two of them" (drawn: List<(Few, Few?)>) {
  layoffs = drawn.map(((first, more)) => Layoff {
    first_day: Date.from_day_number(first),
    last_day: more.map(days => Date.from_day_number(first + days)),
  })

  expect are_separate(layoffs) == every day in 0..=8 {
    drawn.count(((first, more)) => first <= day <= first + (more else 8)) <= 1
  }
}

fn until(first_day: Str, months: RecallMonths) -> Text {
  "{Layoff { first_day: Date.parse(first_day) else panic("not a date") }.recall_until(months)}"
}

test "a recall right ends a day before its months are up" {
  expect until("2027-07-01", 24) == "2029-06-30"
  expect until("2027-01-01", 120) == "2036-12-31"
  expect until("2027-08-31", 6) == "2028-02-28"
  expect until("2027-01-31", 1) == "2027-02-27"
  expect until("2028-02-29", 12) == "2029-02-27"
}

test "a recall right may last to the end of the calendar" {
  expect until("9997-12-31", 24) == "9999-12-30"
  expect until("9998-01-01", 24) == "9999-12-31"
  expect until("9999-12-31", 120) == "9999-12-31"
}
