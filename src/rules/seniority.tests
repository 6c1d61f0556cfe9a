import ./service { Appointment }
import ./teacher { HeldCredential }

fn date(text: Str) -> Date { Date.parse(text) else panic("not a date") }

fn served(
  code: Code,
  days: Int,
  since: Str = "2020-01-01",
  lottery: Int? = none,
  holds: [Code] = [],
) -> Teacher {
  Teacher {
    code,
    name: "A teacher",
    lottery_number: lottery,
    appointments: [
      Appointment { first_day: date(since), last_day: date(since).plus_days(days - 1) },
    ],
    credentials: holds.map(held => HeldCredential { code: held }),
  }
}

fn listed(teachers: [Teacher], tie_breakers: [TieBreaker]) -> Text {
  rank(teachers, tie_breakers, date("2027-06-30")).map(one => "{one.rank} {one.code}").join(", ")
}

test "one more day of service outranks every tie breaker" {
  ann = served("ann", 100, since: "2001-01-01", lottery: 1, holds: ["art", "math"])
  expect listed([ann, served("bo", 101, lottery: 2)], TieBreaker.all) == "1 bo, 2 ann"
  expect listed([], TieBreaker.all) == ""
}

test "tie breakers apply in the contract's order" {
  teachers = [
    served("ann", 100, since: "2019-01-01", lottery: 3),
    served("bo", 100, lottery: 2, holds: ["math"]),
    served("cy", 100, lottery: 1),
  ]

  expect listed(teachers, [:earlier_hire, :more_credentials]) == "1 ann, 2 bo, 3 cy"
  expect listed(teachers, [:earlier_hire, :lower_lottery_number]) == "1 ann, 2 cy, 3 bo"
  expect listed(teachers, [:more_credentials, :lower_lottery_number]) == "1 bo, 2 cy, 3 ann"
  expect listed(teachers, [:lower_lottery_number, :earlier_hire]) == "1 cy, 2 bo, 3 ann"
}

test "teachers who are still tied share a rank" {
  teachers = [served("ann", 5), served("bo", 9), served("cy", 9)]
  expect listed(teachers, [:earlier_hire]) == "1 bo, 1 cy, 3 ann"
}

test "a missing lottery number leaves its own tie standing, and no other" {
  teachers = [
    served("ann", 9, lottery: 2),
    served("bo", 9, lottery: 1),
    served("cy", 5, lottery: 3, holds: ["art"]),
    served("di", 5),
  ]

  expect listed(teachers, [:lower_lottery_number, :more_credentials]) == "1 bo, 2 ann, 3 cy, 3 di"
}

test "a credential counts from its first valid day to its last, and a renewal counts once" {
  ann = Teacher {
    ..served("ann", 1),
    credentials: [
      HeldCredential { code: "math", valid_until: date("2027-06-30") },
      HeldCredential {
        code: "math",
        valid_from: date("2027-06-01"),
        valid_until: date("2027-07-01"),
      },
      HeldCredential { code: "art", valid_from: date("2027-07-01") },
    ],
  }

  expect ann.credentials_on(date("2027-06-30")) == ["math"]
  expect ann.credentials_on(date("2027-07-01")) == ["art", "math"]
  expect ann.credentials_on(date("2027-07-02")) == ["art"]
}
