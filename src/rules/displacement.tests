import random
import ./names { Code }
import ./sample { Drawn, Sample, can_all_fit }

// Where each teacher who doesn't stay in place ends up, most senior first.
fn moves(lines: [Str], allows_displacement: Bool = true, own_school_first: Bool = false) -> Text {
  given = sample.district(lines, allows_displacement, own_school_first)
  after = follow_cuts(given.roster, given.is_cut)
  var moved = List<Text>()
  for teacher, held in after.position_of {
    if held == given.roster.staffing.position_of[teacher] { continue }
    destination: Text = if held is some(position) {
      given.roster.positions[position].code
    } else {
      "out"
    }

    moved.push("{given.roster.teachers[teacher].code} {destination}")
  }

  moved.join(", ")
}

test "nobody moves unless a position that's held is cut" {
  expect moves([]) == ""
  expect moves(["p0: ann 90", "cut p1", "p2"]) == ""
}

test "a suitable vacancy is used before anyone is displaced" {
  expect moves(["cut p0: ann 90 math", "p1 math: bo 10", "p2 art", "p3 math"]) == "ann p3"
}

test "a teacher displaces the least senior colleague whose position they're qualified for" {
  expect moves(["cut p0: ann 90 math", "p1 math: bo 50", "p2 math: cy 30", "p3 math esl: di 10"])
    == "ann p2, cy out"
}

test "each displacement is followed to its end" {
  chain: List<Str> = [
    "cut p0: ann 90 math",
    "p1 math: bo 50 art",
    "p2 art: cy 30 esl",
    "p3 esl: di 70",
  ]
  expect moves(chain) == "ann p1, bo p2, cy out"
  expect moves(chain + ["p4 esl"]) == "ann p1, bo p2, cy p4"
}

test "a displaced senior gets the last vacancy ahead of a junior whose position was cut" {
  expect moves(["cut p0: ann 90 math", "p1 math: bo 50 art", "cut p2: cy 30 art", "p3 art"])
    == "ann p1, bo p3, cy out"
}

test "a senior takes the vacancy, even though a junior then has to displace someone" {
  expect moves(["cut p0: ann 90 math", "cut p1: bo 50 math", "p2 math: cy 10", "p3 math"])
    == "ann p3, bo p2, cy out"
}

test "a teacher who had no position is given none, however senior they are" {
  expect moves([": ann 90", "cut p0: bo 50", "p1: cy 10", "p2 art"]) == "bo p1, cy out"
  expect moves([": ann 90", "p0"]) == ""
}

test "nobody displaces an equal or a senior" {
  expect moves(["cut p0: ann 50", "p1: bo 50", "p2: cy 51"]) == "ann out"
}

test "a contract may offer vacancies alone" {
  lines = ["cut p0: bo 50", "cut p1: ann 90", "p2: cy 10", "p3"]
  expect moves(lines, allows_displacement: false) == "ann p3, bo out"
}

test "teachers change vacancies if that saves a colleague from being displaced" {
  expect moves([
    "cut p0: ann 90 math art",
    "cut p1: bo 80 art esl",
    "cut p2: cy 70 math",
    "p3 math: di 10",
    "p4 math",
    "p5 art",
    "p6 esl",
  ]) == "ann p5, bo p6, cy p4"
}

test "nobody gives up their only vacancy for a junior" {
  expect moves(["cut p0: ann 90 math art", "cut p1: bo 80 math", "p2 art: cy 10", "p3 math"])
    == "ann p3, bo out"
}

fn vacancy_taken(given: Sample, after: Staffing, teacher: Size) -> Code? {
  position = given.roster.positions[try after.position_of[teacher]]
  if position.holder is none { position.code } else { none }
}

fn suitable_vacancies(given: Sample, teacher: Size) -> List<Code> {
  given.vacancies_for(teacher).map(one => one.code)
}

// The seed draws a busy district, since shifts need several cuts and vacancies at once.
test "a teacher gets a vacancy whenever any sharing of them with their seniors would allow it" (
  seed: u64,
) {
  var rng = random.new(seed), drawn = List<Drawn>()
  for _ in 0..5 {
    drawn.push(Drawn { requires: [1, 2, 4, 3][rng.below(4)], holder: none, is_cut: false })
    for is_cut in [true, false] {
      drawn.push(Drawn { requires: rng.below(8), holder: (1 + rng.below(6), rng.below(8)), is_cut })
    }
  }

  given = sample.generated(drawn, allows_displacement: true)
  (before, after) = (given.roster.staffing, follow_cuts(given.roster, given.is_cut))
  var seated = List<List<Code>>()
  for teacher, held in after.position_of {
    if held == before.position_of[teacher] { continue }
    choices = suitable_vacancies(given, teacher)
    got_vacancy = vacancy_taken(given, after, teacher) is not none
    expect got_vacancy == can_all_fit(seated + [choices], [])
    if got_vacancy { seated.push(choices) }
  }
}

// ## A teacher's own school

test "a vacancy at another school comes before a junior at a teacher's own" {
  expect moves(["cut p0: ann 90", "p1: bo 10", "p2 @Oak"], own_school_first: true) == "ann p2"
}

test "a teacher goes elsewhere if their own school has only seniors, equals or other subjects" {
  expect moves(
    [
      "cut p0: ann 50", "p1: bo 90", "p2: cy 50", "p3 art: di 10", "p4 @Oak: ed 30",
      "p5 @Pine: flo 20",
    ],
    own_school_first: true,
  ) == "ann p5, flo out"
}

test "own_school_first gives no right to displace where the contract has none" {
  expect moves(["cut p0: ann 90", "p1: bo 10"], allows_displacement: false, own_school_first: true)
    == "ann out"
}

test "a displaced teacher takes a vacancy at their own school, unless it's cut or doesn't suit" {
  lines: List<Str> = [
    "cut p0: ann 90", "p1 @Oak: bo 50 art", "p2 art", "cut p3 @Oak", "p4 esl @Oak",
  ]
  expect moves(lines, own_school_first: true) == "ann p1, bo p2"
  expect moves(lines + ["p5 art @Oak"], own_school_first: true) == "ann p1, bo p5"
}

test "a vacancy goes to a junior at its school only if their senior can have another" {
  lines: List<Str> = ["cut p0 @Oak: ann 90", "cut p1: bo 50", "p2"]
  expect moves(lines + ["p3 @Pine"], own_school_first: true) == "ann p3, bo p2"
  expect moves(lines, own_school_first: true) == "ann p2, bo out"
}

test "the senior of two stays at their school, if it has a vacancy for only one" {
  lines = ["cut p1: ann 90", "cut p2: bo 50", "v1 @Oak", "v2"]
  expect moves(lines, own_school_first: true) == "ann v2, bo v1"
}

test "nobody keeps their school at the cost of a colleague's vacancy" {
  lines = [
    "cut p1 math: ann 90 math art",
    "cut p2 math @Oak: bo 50 math",
    "p3 math @Oak: cy 30 math",
    "v1 math",
    "v2 art @Pine",
  ]
  expect moves(lines, own_school_first: true) == "ann v2, bo v1"
}

test "a teacher who makes room moves within their own school if they can, and else leaves it" {
  lines: List<Str> = ["cut p0: ann 90 math art", "cut p1: bo 50 math", "p2 math", "p3 art @Oak"]
  expect moves(lines, own_school_first: true) == "ann p3, bo p2"
  expect moves(lines + ["p4 art", "p5 art"], own_school_first: true) == "ann p4, bo p2"
  expect moves(lines + ["p4 art", "p5 art"]) == "ann p3, bo p2"
}

test "if room can be made at either of two schools, it's made at the teacher's own" {
  lines = [
    "cut p0 @Pine: ann 90 math art",
    "cut p1 @Pine: bo 80 math art",
    "cut p2: cy 70 math",
    "p3 math @Oak",
    "p4 math",
    "p5 art @Oak",
  ]
  expect moves(lines, own_school_first: true) == "ann p5, bo p3, cy p4"
  expect moves(lines) == "ann p5, bo p4, cy p3"
}

test "nobody leaves their own school to make room, if a colleague can move instead" {
  lines = [
    "cut p0: ann 90 math art",
    "cut p1 @Pine: bo 80 math art",
    "cut p2: cy 70 math",
    "p3 math",
    "p4 math @Oak",
    "p5 art @Oak",
  ]
  expect moves(lines, own_school_first: true) == "ann p3, bo p5, cy p4"
}

// Five vacancies, and then five positions that are cut, whose teachers are in order of seniority.
fn crowded(edit rng: random.Rng) -> List<Text> {
  var lines = List<Text>()
  for at in 0..5 {
    school = drawn_school(edit rng)
    lines.push("v{at} {sample.subject_names([1, 2, 4][rng.below(3)])} @{school}")
  }

  for at in 0..5 {
    school = drawn_school(edit rng)
    lines.push("cut p{at} @{school}: t{at} {15 - at} {sample.subject_names(1 + rng.below(7))}")
  }

  lines
}

fn drawn_school(edit rng: random.Rng) -> Text { ["Elm", "Oak", "Pine"][rng.below(3)] }

fn suitable_at_own_school(given: Sample, teacher: Size) -> List<Code> {
  Roster { positions, staffing, .. } = given.roster
  own = positions[staffing.position_of[teacher] else panic("they have a position")]
  given.vacancies_for(teacher).filter(one => one.school == own.school).map(one => one.code)
}

// The last teacher's turn is seen by following the cuts with and without theirs.
test "a turn fits a teacher in if it can, and sends nobody from their school if it needn't" (
  seed: u64,
) {
  var rng = random.new(seed)
  for _ in 0..20 {
    lines = crowded(edit rng)
    given = sample.district(
      lines.map(line => line[..]),
      allows_displacement: false,
      own_school_first: true,
    )
    Sample { roster, is_cut } = given
    before = follow_cuts(roster, is_cut[..is_cut.size - 1] + [false])
    after = follow_cuts(roster, is_cut)
    everyone = List.filled_by(roster.teachers.size, teacher => Size(teacher))
    taken = everyone.filter_map(teacher => vacancy_taken(given, after, teacher))

    var anywhere = List<List<Code>>(), staying = List<List<Code>>(), is_anyone_sent_away = false
    for teacher in everyone {
      if before.position_of[teacher] is none { continue }
      (suitable, own) = (suitable_vacancies(given, teacher), suitable_at_own_school(given, teacher))
      was_at_own = vacancy_taken(given, before, teacher) is some(code) and own.has(code)
      anywhere.push(suitable)
      staying.push(if was_at_own { own } else { suitable })
      if vacancy_taken(given, after, teacher) is some(code) and own.has(code) { continue }
      expect own.all(code => taken.has(code))
      if was_at_own { is_anyone_sent_away = true }
    }

    is_placed = after.position_of.last() is some(some(_))
    expect is_placed == can_all_fit(anywhere, [])
    expect is_anyone_sent_away == (is_placed and not can_all_fit(staying, []))
  }
}

// What each teacher would have if they took the first free choice in turn, with their own school's
// before the others, and nobody made way. It's none if that leaves someone out.
fn first_come(own: [List<Code>], anywhere: [List<Code>]) -> List<Code>? {
  var taken = List<Code>()
  for at, choices in anywhere {
    taken.push(try (own[at] + choices).first_where(position => not taken.has(position)))
  }

  taken
}

test "each in turn stays at their school, unless it costs anyone a vacancy or a senior their school" (
  seed: u64,
) {
  var rng = random.new(seed)
  for _ in 0..20 {
    // The last three positions aren't cut, so that some who take vacancies have been displaced.
    lines =
      crowded(edit rng) + ["q0 art @Elm: u0 3 esl", "q1 esl @Oak: u1 2 math", "q2 @Pine: u2 1 art"]
    given = sample.district(lines.map(line => line[..]), rng.below(2) == 0, own_school_first: true)
    after = follow_cuts(given.roster, given.is_cut)
    var taken = List<Code>(), own = List<List<Code>>(), anywhere = List<List<Code>>()
    for teacher in 0..given.roster.teachers.size {
      taken.push(vacancy_taken(given, after, teacher) else continue)
      own.push(suitable_at_own_school(given, teacher))
      anywhere.push(suitable_vacancies(given, teacher))
    }

    var choices = copy anywhere
    for at, vacancy in taken {
      choices[at] = own[at]
      if not can_all_fit(choices, []) { choices[at] = anywhere[at] }
      expect choices[at].has(vacancy)
    }

    if first_come(own, anywhere) is some(plain)
        and every at, vacancy in plain { choices[at].has(vacancy) } {
      expect taken == plain
    }
  }
}

test "under any other contract, schools make no difference" (seed: u64) {
  var rng = random.new(seed)
  lines = crowded(edit rng) + ["q0 art @Elm: u0 3", "q1 art @Oak: u1 2", "q2 art @Pine: u2 1"]
  at_elm = lines.map(line => line.replace("Oak", "Elm").replace("Pine", "Elm"))
  expect moves(lines.map(line => line[..])) == moves(at_elm.map(line => line[..]))
}
