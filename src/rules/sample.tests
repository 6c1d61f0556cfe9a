// Small districts for the tests of the rules.
import random
import time { Date }
import ./contract { Contract }
import ./layoff { Layoff }
import ./names { Code, Name }
import ./proposal { Proposal, Reassignment }
import ./roster { Position, Roster }
import ./service { Appointment }
import ./teacher { HeldCredential, Teacher }

pub data Sample { roster: Roster, is_cut: List<Bool> }

// Each line is a position, with what it requires. After a colon comes its holder, with their days
// of service and their credentials. So "cut p1 math: ann 90 math art" is a position that's cut, and
// "p2 art" is a vacancy. ": zed 40 art" is a teacher who has no position. ": zed 40 art laid-off
// p2" has a recall right, and has declined p2. A position is at Elm, unless it names a school, as
// "p3 art @Oak" does.
pub fn district(
  lines: [Str],
  allows_displacement: Bool = true,
  own_school_first: Bool = false,
) -> Sample {
  var teachers = List<Teacher>(), positions = List<Position>(), is_cut = List<Bool>()
  for line in lines {
    (about_position, about_holder) = line.trim_prefix("cut ").cut(':')
    holder = about_holder.map(text => parse_teacher(text))
    if holder is some(one) { teachers.push(one) }
    (about_work, school) = about_position.cut('@')
    words = codes(about_work)
    if words.is_empty() { continue }

    is_cut.push(line.starts_with("cut "))
    positions.push(Position {
      code: words[0],
      school: Name.of(school else "Elm") else panic("not a name"),
      title: "Teacher",
      requires: copy words[1..],
      holder: holder?.code,
    })
  }

  terms = Contract { allows_displacement, tie_breakers: [], recall_months: 24, own_school_first }
  Sample { roster: Roster(terms, teachers, positions, Date.from_day_number(0)), is_cut }
}

pub fn codes(text: Str) -> List<Code> {
  text.words().map(word => Code.of(word) else panic("not a code"))
}

fn parse_teacher(text: Str) -> Teacher {
  (record, declined) = text.cut_text("laid-off")
  layoffs: List<Layoff> = match declined {
    some(listed) => [Layoff { first_day: Date.from_day_number(0), declined: codes(listed) }]
    none => []
  }

  // A layoff has lasted one day, which isn't one of service.
  words = codes(record)
  days = layoffs.size + (words[1].to_int() else panic("not a number of days"))
  Teacher {
    code: words[0],
    name: words[0].upper_ascii(),
    appointments: [Appointment { first_day: Date.from_day_number(1 - days), last_day: none }],
    credentials: words[2..].map(code => HeldCredential { code }),
    layoffs,
  }
}

// A generated position. There are few values, so that teachers often tie and compete.
pub data Drawn { requires: Subjects, holder: (Days, Subjects)?, is_cut: Bool }
pub type Days = Int where 1 <= it <= 6
pub type Subjects = Int where 0 <= it <= 7  // A bit for each of three credentials.

pub fn generated(drawn: [Drawn], allows_displacement: Bool) -> Sample {
  var lines = List<Text>()
  for at, one in drawn {
    var line = "{if one.is_cut { "cut " } else { "" }}p{at} {subject_names(one.requires)}"
    if one.holder is some((days, holds)) { line.add(": t{at} {days} {subject_names(holds)}") }
    lines.push(line)
  }

  district(lines.map(line => line[..]), allows_displacement)
}

// A district with several cuts and vacancies at once, and sometimes a teacher who has no position.
pub fn busy(edit rng: random.Rng) -> Sample {
  var lines = List<Text>()
  for at in 0..3 + rng.below(7) {
    requires = subject_names([0, 1, 2, 4, 3][rng.below(5)])
    position = "{["cut ", "", ""][rng.below(3)]}p{at} {requires} @{["Elm", "Oak"][rng.below(2)]}"
    teacher = ": t{at} {1 + rng.below(6)} {subject_names(rng.below(8))}"
    lines.push(match rng.below(10) {
      0 => teacher
      1..=3 => position
      else => position + teacher
    })
  }

  district(
    lines.map(line => line[..]),
    allows_displacement: rng.below(4) > 0,
    own_school_first: rng.below(2) == 0,
  )
}

// A district where several teachers are laid off, and some have declined a vacancy. Its positions
// aren't in the order of their codes, since p10 sorts before p7.
pub fn after_layoffs(edit rng: random.Rng) -> Sample {
  var lines = List<Text>()
  for at in 7..14 {
    position = "{if rng.below(6) == 0 { "cut " } else { "" }}p{at} {subject_names(rng.below(4))}"
    var teacher = ": t{at} {1 + rng.below(4)} {subject_names(rng.below(4))}"
    if rng.below(3) > 0 {
      teacher.add(" laid-off")
      for _ in 0..rng.below(4) { teacher.add(" p{7 + rng.below(7)}") }
    }

    lines.push(match rng.below(6) {
      0 | 1 => teacher
      2 => position
      else => position + teacher
    })
  }

  district(lines.map(line => line[..]))
}

// Six vacancies, and seven teachers who are nearly all laid off. Each suits few enough vacancies
// that making room for one may take several moves.
pub fn after_mass_layoff(edit rng: random.Rng) -> Sample {
  var lines = List<Text>()
  for at in 7..13 { lines.push("p{at} {subject_names([1, 2, 4][rng.below(3)])}") }
  for at in 0..7 {
    var teacher = ": t{at} {1 + rng.below(6)} {subject_names(1 + rng.below(6))}"
    if rng.below(12) > 0 {
      teacher.add(" laid-off")
      for _ in 0..rng.below(3) { teacher.add(" p{7 + rng.below(6)}") }
    }

    lines.push(teacher)
  }

  district(lines.map(line => line[..]))
}

// Tries every way of giving each teacher a vacancy from their own list.
pub fn can_all_fit(choices: [List<Code>], taken: [Code]) -> Bool {
  first = choices.first() else return true
  first.any(code => not taken.has(code) and can_all_fit(choices[1..], taken + [code]))
}

// The positions that are vacant before any cuts, and that the teacher is qualified for.
pub fn Sample.vacancies_for(self, teacher: Size) -> List<Position> {
  held = Set.of(@roster.teachers[teacher].credentials)
  @roster.positions.filter(one => one.holder is none and held.has_all(Set.of(one.requires)))
}

// The vacancies that a teacher can claim by their recall right, if they have one.
pub fn Sample.recall_claims(self, teacher: Code) -> List<Code> {
  at = @roster.teachers.find_where(one => one.code == teacher) else panic("not a teacher")
  right = @roster.recall_rights[at] else return []
  @vacancies_for(at).map(one => one.code).filter(code => not right.declined.has(code))
}

pub fn subject_names(subjects: Subjects) -> Str {
  ["", "art", "esl", "art esl", "math", "art math", "esl math", "art esl math"][subjects]
}

// A proposal to make the sample's cuts. Its moves are written as in "ann p1, bo p2".
pub fn Sample.propose(self, layoffs: Str, moves: Str?) -> Proposal {
  var cuts = List<Code>()
  for at, position in @roster.positions {
    if @is_cut[at] { cuts.push(position.code) }
  }

  Proposal {
    effective_on: Date.from_day_number(0),
    cuts,
    layoffs: codes(layoffs),
    reassignments: moves.map(text => parse_moves(text)),
  }
}

fn parse_moves(text: Str) -> List<Reassignment> {
  words = codes(text.replace(",", " "))
  words.chunks(2).map(pair => Reassignment { teacher: pair[0], position: pair[1] })
}
