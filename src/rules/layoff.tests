type Few = Int where 0 <= it <= 8

test "layoffs are separate just if no day is in two of them" (drawn: List<(Few, Few?)>) {
  layoffs = drawn.map(((first, more)) => Layoff {
    first_day: Date.from_day_number(first),
    last_day: more.map(days => Date.from_day_number(first + days)),
  })

  expect are_separate(layoffs) == every day in 0..=8 {
    drawn.count(((first, more)) => first <= day <= first + (more else 8)) <= 1
  }
}
