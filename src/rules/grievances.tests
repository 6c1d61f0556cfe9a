import ./displacement
import ./hiring { Hire }
import ./proposal { Proposal }
import ./review
import ./sample { Drawn, Sample }

fn raised(given: Sample, layoffs: Str, moves: Str?) -> List<Grievance> {
  lawful = displacement.follow_cuts(given.roster, given.is_cut)
  find(given.roster, lawful, given.propose(layoffs, moves).plan(given.roster))
}

// Each as its teacher, its ground, and any colleague and position.
fn grounds(given: Sample, layoffs: Str, moves: Str?) -> List<Text> {
  raised(given, layoffs, moves).map(one => {
    "{one.teacher} {one.ground.name} {one.colleague else "-"} {one.position else "-"}"
  })
}

test "a senior is laid off in place of the junior whom they could displace" {
  given = sample.district(["cut p0: ann 90 math", "p1 math: bo 50", "p2 art: cy 30"])
  expect grounds(given, "bo", none).is_empty()
  expect grounds(given, "ann", none) == ["ann contract_keeps_teacher - p1", "ann junior_kept bo p1"]
  expect raised(given, "ann", none)[0].explanation
    == "ANN (rank 1, 90 days) is laid off, but under the contract would hold position p1 (Teacher at Elm)."
}

test "the contract lays off two, and the district spares only the junior" {
  given = sample.district(["cut p0: ann 90 math art", "cut p1: bo 50 math", "cut p2: cy 30 esl"])
  expect grounds(given, "ann cy", none) == ["ann junior_kept bo -"]
  expect grounds(given, "ann bo", none) == ["ann junior_kept cy -", "bo junior_kept cy -"]
}

test "a junior who is spared has a credential that their position didn't require" {
  given = sample.district(["cut p1 math: ann 90 math", "cut p2 math: bo 50 math art"])
  expect grounds(given, "ann", none) == ["ann junior_kept bo -"]
  expect grounds(given, "ann bo", none).is_empty()

  in_art = sample.district(["cut p1 math: ann 90 math", "cut p2 art: bo 50 math art"])
  expect grounds(in_art, "ann", none).is_empty()
}

test "a senior who has all of a spared junior's credentials needn't suit their position" {
  given = sample.district(["cut p1 math: ann 90 math", "cut p2 art: bo 50 math"])
  expect grounds(given, "ann", none) == ["ann junior_kept bo -"]
}

test "a vacancy is left unused" {
  given = sample.district(["cut p0: ann 90 math", "p1: bo 50", "p2 math"])
  expect grounds(given, "bo", "ann p1")
    == ["bo displaced_despite_vacancy ann p2", "bo contract_keeps_teacher - p1"]
  expect grounds(given, "ann", "").has("ann vacancy_not_offered - p2")
}

test "a teacher is displaced by someone who could have had a vacancy" {
  given = sample.district(["cut p0: ann 90 math", "p1: bo 50 art math", "p2 math", "p3 art"])
  for moves in ["ann p1, bo p3", "ann p1, bo p2"] {
    expect grounds(given, "", moves) == ["bo displaced_despite_vacancy ann p2"]
  }
}

// The contract has Ann displace Fay, so it never moves Bo, and never gives him a vacancy.
test "a teacher is displaced by someone whose vacancy is given to a junior" {
  days = each(79, 80, 81)
  cy = "cut p2: cy {days} art"
  given = sample.district([
    "cut p0: ann 90 math",
    "p1 math: bo 80 art",
    cy[..],
    "p3 art: di 20 esl",
    "p4 math: fay 10",
    "p5 art",
    "p6 esl",
  ])

  expect grounds(given, "", "ann p1, bo p3, cy p5, di p6").join(", ")
    == if days < 80 { "di displaced_despite_vacancy bo p5" } else { "" }
}

test "a teacher is displaced by a junior, by an equal, or against the contract" {
  (days, allows_displacement, why) = each(
    (49, true, "who isn't more senior."),
    (50, true, "who isn't more senior."),
    (51, false, "but the contract allows no displacement."),
  )
  given = sample.district(["cut p0: ann {days}", "p1: bo 50 art", "p2 art"], allows_displacement)
  expect grounds(given, "", "ann p1, bo p2") == ["bo displaced_without_right ann p1"]
  expect raised(given, "", "ann p1, bo p2")[0].explanation.ends_with(why)
}

// Ann isn't qualified for her own position, so it doesn't count as a vacancy that she passed over.
test "a teacher is displaced by a senior who lost no position" {
  others: List<Str> = ["p1 math: bo 50 art", "p2 art"]
  uncut = sample.district(others + ["p0 esl: ann 90 math", "cut p3: zed 99 esl", "p4 esl"])
  expect grounds(uncut, "", "zed p4, ann p1, bo p2") == ["bo displaced_without_right ann p1"]
  expect raised(uncut, "", "zed p4, ann p1, bo p2")[0].explanation
    .ends_with("whose own position is neither cut nor given to anyone else.")

  cut = sample.district(others + ["cut p0 esl: ann 90 math"])
  expect grounds(cut, "", "ann p1, bo p2").is_empty()
  taken = sample.district(others + ["p0 esl: ann 90 math", "cut p3: zed 99 esl"])
  expect grounds(taken, "", "zed p0, ann p1, bo p2").is_empty()
}

test "a teacher is moved without a credential, or is forgotten" {
  given = sample.district(["cut p0: ann 90 math", "p1 math esl"])
  expect grounds(given, "", "ann p1") == ["ann missing_credential - p1"]
  expect raised(given, "", "ann p1")[0].explanation.ends_with("but lacks esl.")
  expect grounds(given, "", "") == ["ann left_without_position - -"]
}

test "a lawful choice that differs from the service's is no grievance" {
  expect grounds(sample.district(["cut p0: ann 90", "p1", "p2"]), "", "ann p2").is_empty()
}

// As text, 10 comes before 9. 0 has no position, and 1 is laid off too.
test "a tie names the first colleague who is kept, and the position that they had" {
  (allows_displacement, moves) = (each(true, false), each(none, some("10 p4")))
  given = sample.district(
    [": 0 50", "cut p0: ann 50", "p1 art: 9 50", "cut p2 art: 10 50 art", "cut p3: 1 50", "p4 art"],
    allows_displacement,
  )

  expect grounds(given, "ann 1", moves) == ["ann tie_unresolved 10 p2", "1 tie_unresolved 10 p2"]
  expect raised(given, "ann 1", moves)[0].explanation
    == "ANN (rank 1, 50 days) is laid off, while 10 (rank 1, 50 days) is kept. "
      + "The tie has to be settled."
}

test "the moves that would make room end at the first hire who is behind the teacher" {
  given = sample.district([
    ": ann 90 math art laid-off",
    ": bo 50 math laid-off",
    ": cy 30 art esl laid-off",
    "p0 math",
    "p1 art",
    "p2 esl",
  ])
  hires = [
    Hire { position: "p0", teacher: some(some("ann")) },
    Hire { position: "p1", teacher: some(some("cy")) },
    Hire { position: "p2", teacher: some(none) },
  ]

  found = review.of(given.roster, Proposal { ..given.propose("", none), hires }).found
  expect found.map(one => "{one.teacher} {one.ground.name}") == ["bo recall_passed_over"]
  expect found[0].explanation.ends_with(
    "takes position p1 (Teacher at Elm), which goes to CY (rank 3, 30 days)."
  )
}

test "a district that follows the contract gets no grievances but for its ties" (
  drawn: List<Drawn>,
  allows_displacement: Bool,
) {
  given = sample.generated(drawn, allows_displacement)
  var layoffs = "", moves = ""
  for at, held in displacement.follow_cuts(given.roster, given.is_cut).position_of {
    teacher = given.roster.teachers[at].code
    match held {
      some(position) => moves.add("{teacher} {given.roster.positions[position].code}, ")
      none => layoffs.add("{teacher} ")
    }
  }

  (everyone, laid_off) = (given.roster.teachers, sample.codes(layoffs))
  kept_ranks = everyone.filter(one => not laid_off.has(one.code)).map(one => one.rank)
  tied = everyone.filter(one => laid_off.has(one.code) and kept_ranks.has(one.rank))
  for said in [none, some(moves[..])] {
    expect raised(given, layoffs, said).map(one => (one.teacher, one.ground))
      == tied.map(one => (one.code, Ground.tie_unresolved))
  }
}
