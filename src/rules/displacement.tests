import ./sample

// Where each teacher who doesn't stay in place ends up, most senior first.
fn moves(lines: [Str], allows_displacement: Bool = true) -> Text {
  given = sample.district(lines, allows_displacement)
  after = follow_cuts(given.roster, given.is_cut)
  var moved = List<Text>()
  for teacher, held in after.position_of {
    if held == given.roster.staffing.position_of[teacher] { continue }
    destination: Text = if held is some(position) {
      given.roster.positions[position].code
    } else {
      "out"
    }

    moved.push("{given.roster.teachers[teacher].code} {destination}")
  }

  moved.join(", ")
}

test "nobody moves unless a position that's held is cut" {
  expect moves([]) == ""
  expect moves(["p0: ann 90", "cut p1", "p2"]) == ""
}

test "a suitable vacancy is used before anyone is displaced" {
  expect moves(["cut p0: ann 90 math", "p1 math: bo 10", "p2 art", "p3 math"]) == "ann p3"
}

test "a teacher displaces the least senior colleague whose position they're qualified for" {
  expect moves(["cut p0: ann 90 math", "p1 math: bo 50", "p2 math: cy 30", "p3 math esl: di 10"])
    == "ann p2, cy out"
}

test "each displacement is followed to its end" {
  chain: List<Str> = [
    "cut p0: ann 90 math",
    "p1 math: bo 50 art",
    "p2 art: cy 30 esl",
    "p3 esl: di 70",
  ]
  expect moves(chain) == "ann p1, bo p2, cy out"
  expect moves(chain + ["p4 esl"]) == "ann p1, bo p2, cy p4"
}

test "a displaced senior gets the last vacancy ahead of a junior whose position was cut" {
  expect moves(["cut p0: ann 90 math", "p1 math: bo 50 art", "cut p2: cy 30 art", "p3 art"])
    == "ann p1, bo p3, cy out"
}

test "nobody displaces an equal or a senior" {
  expect moves(["cut p0: ann 50", "p1: bo 50", "p2: cy 51"]) == "ann out"
}

test "a contract may offer vacancies alone" {
  lines = ["cut p0: bo 50", "cut p1: ann 90", "p2: cy 10", "p3"]
  expect moves(lines, allows_displacement: false) == "ann p3, bo out"
}
