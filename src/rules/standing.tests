import random
import ./displacement
import ./sample { Drawn }

test "a standing has what a teacher could claim, and what they lack exactly one credential for" {
  given = sample.district([
    "own art: ann 50 math",
    "vacant math",
    "junior math: bo 10",
    "equal math: cy 50",
    "senior math: di 90",
    "near-vacant math esl",
    "near-junior art: ed 20",
    "near-senior art: flo 80",
    "far art esl",
  ])

  ann = of(given.roster, 2)
  expect ann.teacher.code == "ann" and ann.teacher.rank == 3 and ann.position?.code == "own"
  expect ann.teachers_in_district == 6 and ann.tied_with == 1
  expect ann.vacancies.map(one => one.code) == ["vacant"]
  expect ann.held_by_juniors.map(one => one.code) == ["junior"]
  expect ann.one_credential_short.map(
    one => "{one.position.code} {one.missing} {one.would_be_claimable}"
  ) == ["near-vacant esl true", "near-junior art true", "near-senior art false"]
}

// Cuts only each teacher's own position, if they have one.
fn expect_standings_to_come_true(district: Roster) {
  for teacher in 0..district.teachers.size {
    told = of(district, teacher)
    choices = if told.vacancies.is_empty() { told.held_by_juniors } else { told.vacancies }
    is_cut = district.staffing.holder_of.map(holder => holder == teacher)
    match displacement.follow_cuts(district, is_cut).position_of[teacher] {
      some(given) => expect choices.any(choice => choice.code == district.positions[given].code)
      none if told.position is none => expect told.held_by_juniors.is_empty()
      none => expect choices.is_empty()
    }
  }
}

test "a standing foretells what happens if only that teacher's position is cut" (
  drawn: List<Drawn>,
  allows_displacement: Bool,
) {
  expect_standings_to_come_true(sample.generated(drawn, allows_displacement).roster)
}

test "a standing foretells it where some teachers have no position" (seed: u64) {
  var rng = random.new(seed)
  expect_standings_to_come_true(sample.busy(edit rng).roster)
}
