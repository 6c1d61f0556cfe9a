import ./sample

fn planned(layoffs: Str, moves: Str?) -> Plan {
  given = sample.district(["cut p0: ann 90", "p1: bo 50", "p2: cy 30", "p3", ": di 10"])
  given.propose(layoffs, moves).plan(given.roster)
}

test "a plan has the staffing that a proposal would leave, if it says" {
  expect planned("cy", none) == Plan {
    is_cut: [true, false, false, false],
    is_laid_off: [false, false, true, false],
    staffing: none,
    hires: [],
  }

  for moves in ["ann p1, bo p3", "bo p3, ann p1"] {
    expect planned("cy", moves).staffing is some(after)
      and after.position_of == [some(1), some(3), none, none]
  }
}

test "a proposal that can't be carried out is refused" {
  expect planned("zed", none) fails Unworkable { mistake: :unknown_teacher, code: "zed" }
  expect planned("", "ann p9") fails Unworkable { mistake: :unknown_position, code: "p9" }
  expect planned("di", none) fails Unworkable { mistake: :holds_no_position, code: "di" }
  expect planned("", "di p3") fails Unworkable { mistake: :holds_no_position, code: "di" }
  expect planned("cy cy", none) fails Unworkable { mistake: :teacher_listed_twice, code: "cy" }
  expect planned("cy", "cy p3") fails Unworkable { mistake: :teacher_listed_twice, code: "cy" }
  expect planned("", "ann p3, bo p3") fails Unworkable {
    mistake: :position_listed_twice,
    code: "p3",
  }

  expect planned("", "bo p0") fails Unworkable { mistake: :position_listed_twice, code: "p0" }
}
