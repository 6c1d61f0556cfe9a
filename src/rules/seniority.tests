import random
import ./service { Appointment }
import ./teacher { HeldCredential }

fn date(text: Str) -> Date { Date.parse(text) else panic("not a date") }

fn served(
  code: Code,
  days: Int,
  since: Str = "2020-01-01",
  lottery: Int? = none,
  holds: [Code] = [],
) -> Teacher {
  Teacher {
    code,
    name: "A teacher",
    lottery_number: lottery,
    appointments: [
      Appointment { first_day: date(since), last_day: date(since).plus_days(days - 1) },
    ],
    credentials: holds.map(held => HeldCredential { code: held }),
  }
}

fn listed(teachers: [Teacher], tie_breakers: [TieBreaker]) -> Text {
  rank(teachers, tie_breakers, date("2027-06-30")).map(one => "{one.rank} {one.code}").join(", ")
}

test "one more day of service outranks every tie breaker" {
  ann = served("ann", 100, since: "2001-01-01", lottery: 1, holds: ["art", "math"])
  expect listed([ann, served("bo", 101, lottery: 2)], TieBreaker.all) == "1 bo, 2 ann"
  expect listed([], TieBreaker.all) == ""
}

test "tie breakers apply in the contract's order" {
  teachers = [
    served("ann", 100, since: "2019-01-01", lottery: 3),
    served("bo", 100, lottery: 2, holds: ["math"]),
    served("cy", 100, lottery: 1),
  ]

  expect listed(teachers, [:earlier_hire, :more_credentials]) == "1 ann, 2 bo, 3 cy"
  expect listed(teachers, [:earlier_hire, :lower_lottery_number]) == "1 ann, 2 cy, 3 bo"
  expect listed(teachers, [:more_credentials, :lower_lottery_number]) == "1 bo, 2 cy, 3 ann"
  expect listed(teachers, [:lower_lottery_number, :earlier_hire]) == "1 cy, 2 bo, 3 ann"
}

test "teachers who are still tied share a rank" {
  teachers = [served("ann", 5), served("bo", 9), served("cy", 9)]
  expect listed(teachers, [:earlier_hire]) == "1 bo, 1 cy, 3 ann"
}

test "a missing lottery number leaves its own tie standing, and no other" {
  teachers = [
    served("ann", 9, lottery: 2),
    served("bo", 9, lottery: 1),
    served("cy", 5, lottery: 3, holds: ["art"]),
    served("di", 5),
  ]

  expect listed(teachers, [:lower_lottery_number, :more_credentials]) == "1 bo, 2 ann, 3 cy, 3 di"
}

test "a credential counts from its first valid day to its last, and a renewal counts once" {
  ann = Teacher {
    ..served("ann", 1),
    credentials: [
      HeldCredential { code: "math", valid_until: date("2027-06-30") },
      HeldCredential {
        code: "math",
        valid_from: date("2027-06-01"),
        valid_until: date("2027-07-01"),
      },
      HeldCredential { code: "art", valid_from: date("2027-07-01") },
    ],
  }

  expect ann.credentials_on(date("2027-06-30")) == ["math"]
  expect ann.credentials_on(date("2027-07-01")) == ["art", "math"]
  expect ann.credentials_on(date("2027-07-02")) == ["art"]
}

// There are few days and numbers, so that most teachers are tied until a tie breaker is applied.
// Some have no appointment or no lottery number, and some were hired after the date in question
// or have left before it.
fn drawn_teachers(edit rng: random.Rng) -> List<Teacher> {
  var teachers = List<Teacher>()
  for at in 0..rng.below(10) {
    var one = Teacher { ..served(Code.of("t{at}") else panic("not a code"), 1), appointments: [] }
    if rng.below(6) > 0 {
      one.lottery_number = [Int.min_value(), 0, 1, Int.max_value()][rng.below(4)]
    }

    if rng.below(4) == 0 { one.leaves_on = Date.from_day_number(rng.below(4)) }
    for _ in 0..[0, 1, 1, 1, 1, 2][rng.below(6)] {
      day = Date.from_day_number(rng.below(4))
      one.appointments.push(Appointment { first_day: day, last_day: day })
    }

    for _ in 0..rng.below(3) {
      code: Code = if rng.below(2) == 0 { "art" } else { "math" }
      one.credentials.push(HeldCredential {
        code,
        valid_until: Date.from_day_number(1 + rng.below(3)),
      })
    }

    teachers.push(one)
  }

  teachers
}

fn drawn_tie_breakers(edit rng: random.Rng) -> List<TieBreaker> {
  var tie_breakers = TieBreaker.all.map(one => one)
  rng.shuffle(edit tie_breakers)
  tie_breakers.truncate(rng.below(4))
  tie_breakers
}

const drawn_day = Date.from_day_number(2)

// Sorts the teachers into piles by a number, lowest first.
fn piles(teachers: [Teacher], number: fn(Teacher) -> Int?) -> List<List<Teacher>> {
  var numbers = teachers.filter_map(one => number(one)).sorted()
  numbers.dedup()
  numbers.map(shared => teachers.filter(one => number(one) == shared))
}

fn by_service(teachers: [Teacher]) -> List<List<Teacher>> {
  piles(teachers, one => {
    days = one.appointments.map(worked => worked.first_day)
    -Set.of(days.filter(day => day <= drawn_day and day <= (one.leaves_on else day))).size
  })
}

// Settles a tie as a clerk would, by splitting the pile again for each tie breaker.
fn settle(tied: [Teacher], tie_breakers: [TieBreaker]) -> List<List<Teacher>> {
  next = tie_breakers.first() else return [copy tied]
  if tied.any(one => on_paper(one, next) is none) { return [copy tied] }
  piles(tied, one => on_paper(one, next)).flat_map(pile => settle(pile, tie_breakers[1..]))
}

fn on_paper(one: Teacher, tie_breaker: TieBreaker) -> Int? {
  valid = one.credentials.filter(held => held.valid_until is some(last) and drawn_day <= last)
  match tie_breaker {
    :earlier_hire => one.appointments.map(worked => Int(worked.first_day.day_number())).min()
    :more_credentials => -Set.of(valid.map(held => held.code)).size
    :lower_lottery_number => one.lottery_number
  }
}

test "the list is the one that a clerk would get by sorting the teachers into piles" (seed: u64) {
  var rng = random.new(seed), expected = List<Text>()
  (teachers, tie_breakers) = (drawn_teachers(edit rng), drawn_tie_breakers(edit rng))
  for tied in by_service(teachers).flat_map(pile => settle(pile, tie_breakers)) {
    shared = expected.size + 1
    for one in tied { expected.push("{shared} {one.code}") }
  }

  expect rank(teachers, tie_breakers, drawn_day).map(one => "{one.rank} {one.code}") == expected
}

// Each record for want of which the clerk has to leave a pile as it is.
fn wanted(tied: [Teacher], tie_breakers: [TieBreaker]) -> List<Text> {
  next = tie_breakers.first() else return []
  lacking = tied.filter(one => on_paper(one, next) is none).map(one => one.code).sorted()
  if lacking.first() is some(code) { return ["{code} {next.name}"] }
  piles(tied, one => on_paper(one, next)).flat_map(pile => wanted(pile, tie_breakers[1..]))
}

test "the missing records are the ones that would stop the clerk" (seed: u64) {
  var rng = random.new(seed), found = List<Text>()
  (teachers, tie_breakers) = (drawn_teachers(edit rng).reversed(), drawn_tie_breakers(edit rng))
  list = rank(teachers, tie_breakers, drawn_day)
  for shared, missing in missing_records(list, teachers, tie_breakers, drawn_day) {
    expect list[missing.teacher].rank == shared
    found.push("{list[missing.teacher].code} {missing.needed_by.name}")
  }

  expect found.sorted()
    == by_service(teachers).flat_map(pile => wanted(pile, tie_breakers)).sorted()
}

test "nobody falls in rank because their record came last, or their number wasn't entered" (
  seed: u64,
) {
  var rng = random.new(seed)
  (teachers, tie_breakers) = (drawn_teachers(edit rng), drawn_tie_breakers(edit rng))
  for entry in rank(teachers, tie_breakers, drawn_day) {
    expect rank(teachers.reversed(), tie_breakers, drawn_day).has(entry)

    forgotten = teachers.map(one => {
      Teacher {
        ..one,
        lottery_number: if one.code == entry.code { none } else { one.lottery_number },
      }
    })

    expect rank(forgotten, tie_breakers, drawn_day)
      .any(one => one.code == entry.code and one.rank <= entry.rank)
  }
}
