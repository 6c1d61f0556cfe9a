// Where one teacher stands. Members are shown this, so it names none of their colleagues.
import json { Json }
import time { Date }
import ./names { Code, Name }
import ./roster { Position, Roster }
import ./seniority { Ranked }

pub data Standing is Json {
  teacher: Ranked,
  teachers_in_district: Int,
  tied_with: Int,  // How many colleagues have the same rank.
  position: Post?,
  recall_until: Date?,  // It's none unless they have a recall right.

  // What they could claim if theirs were the only position cut. They may only displace someone if
  // `vacancies` is empty, and never if they have no position to lose.
  vacancies: List<Post>,
  held_by_juniors: List<Post>,

  one_credential_short: List<NearMiss>,
}

// A position, without its holder.
pub data Post { code: Code, school: Name, title: Name }

pub data NearMiss {
  position: Post,
  missing: Code,
  would_be_claimable: Bool,  // It's vacant, or held by someone whom the teacher may displace.
}

pub fn of(roster: Roster, teacher: Size) -> Standing {
  claim teacher < roster.teachers.size and result.teacher == roster.teachers[teacher]
  claim result.teachers_in_district == roster.teachers.size
  claim result.tied_with == tie_size(roster, teacher) - 1
  claim result.position
    == roster.staffing.position_of[teacher].map(own => post(roster.positions[own]))
  claim result.recall_until == roster.recall_rights[teacher]?.until
  claim result.vacancies == claimable(roster, teacher, :vacant, roster.positions.size)
  claim result.held_by_juniors == claimable(roster, teacher, :displaceable, roster.positions.size)
  claim result.one_credential_short == near_misses(roster, teacher, roster.positions.size)

  entry = roster.teachers[teacher]
  has_position = roster.staffing.position_of[teacher] is not none
  var standing = Standing {
    teacher: entry,
    teachers_in_district: roster.teachers.size,
    tied_with: roster.teachers.count(other => other.rank == entry.rank) - 1,
    position: roster.staffing.position_of[teacher].map(own => post(roster.positions[own])),
    recall_until: roster.recall_rights[teacher]?.until,
    vacancies: [],
    held_by_juniors: [],
    one_credential_short: [],
  }

  for at, position in roster.positions {
    invariant standing.vacancies == claimable(roster, teacher, :vacant, at)
    invariant standing.held_by_juniors == claimable(roster, teacher, :displaceable, at)
    invariant standing.one_credential_short == near_misses(roster, teacher, at)

    holder = roster.staffing.holder_of[at]
    if holder == teacher { continue }
    may_displace =
      has_position and holder is some(colleague) and roster.may_displace(teacher, colleague)
    match roster.missing_credentials(teacher, at) {
      [] if holder is none => standing.vacancies.push(post(position))
      [] if may_displace => standing.held_by_juniors.push(post(position))
      [missing] => standing.one_credential_short.push(NearMiss {
        position: post(position),
        missing,
        would_be_claimable: holder is none or may_displace,
      })
      else => {}
    }
  }

  standing
}

fn post(position: Position) -> Post {
  Post { code: position.code, school: position.school, title: position.title }
}

// ## What a standing may depend on

// All that a teacher may learn about who holds a position.
pub type Tenure = own | vacant | displaceable | out_of_reach

pub spec fn tenure(roster: Roster, teacher: Size, position: Int) -> Tenure {
  holder = roster.staffing.holder_of.get(position) else return :out_of_reach
  colleague = holder else return :vacant
  if colleague == teacher { return :own }
  is_junior = teacher < roster.teachers.size
    and roster.teachers[colleague].rank > roster.teachers[teacher].rank
  has_position = roster.staffing.position_of.get(teacher) is some(some(_))
  if is_junior and has_position and roster.allows_displacement {
    :displaceable
  } else {
    :out_of_reach
  }
}

pub spec fn tie_size(roster: Roster, teacher: Size) -> Int {
  own = roster.teachers.get(teacher) else return 0
  roster.teachers.count(other => other.rank == own.rank)
}

// Those of the first `count` positions that have this tenure, and that the teacher is qualified
// for.
spec fn claimable(roster: Roster, teacher: Size, wanted: Tenure, count: Int) -> [Post] {
  if count <= 0 or count > roster.positions.size { return [] }
  earlier = claimable(roster, teacher, wanted, count - 1)
  if tenure(roster, teacher, count - 1) == wanted
      and roster.has_every_credential(teacher, count - 1) {
    earlier + [post(roster.positions[count - 1])]
  } else {
    earlier
  }
}

// Those of the first `count` positions, besides their own, that the teacher lacks one credential
// for.
spec fn near_misses(roster: Roster, teacher: Size, count: Int) -> [NearMiss] {
  if count <= 0 or count > roster.positions.size or teacher >= roster.teachers.size { return [] }
  earlier = near_misses(roster, teacher, count - 1)
  (position, held) = (roster.positions[count - 1], tenure(roster, teacher, count - 1))
  lacking = position.requires.filter(code => not roster.teachers[teacher].credentials.has(code))
  if held is :own or lacking.size != 1 { return earlier }
  earlier + [
    NearMiss {
      position: post(position),
      missing: lacking[0],
      would_be_claimable: held is not :out_of_reach,
    },
  ]
}

// Two districts, or one on two dates, that a teacher mustn't be able to tell apart. Their
// colleagues may have any names, numbers, service, credentials, recall rights and order, and may
// hold other positions.
pub spec fn look_alike(a: Roster, in_a: Size, b: Roster, in_b: Size) -> Bool {
  in_a < a.teachers.size
    and in_b < b.teachers.size
    and a.teachers[in_a] == b.teachers[in_b]
    and a.recall_rights[in_a]?.until == b.recall_rights[in_b]?.until
    and a.teachers.size == b.teachers.size
    and tie_size(a, in_a) == tie_size(b, in_b)
    and a.positions.size == b.positions.size
    and every at, position in a.positions {
      other = b.positions[at]
      (position.code, position.school, position.title) == (other.code, other.school, other.title)
        and position.requires == other.requires
        and tenure(a, in_a, at) == tenure(b, in_b, at)
    }
}

pub proof fn shows_nothing_else_of_colleagues(a: Roster, in_a: Size, b: Roster, in_b: Size) {
  require look_alike(a, in_a, b, in_b)
  claim if of(a, in_a) returns first and of(b, in_b) returns second { first == second }

  same_lists(a, in_a, b, in_b, a.positions.size)
}

proof fn same_lists(a: Roster, in_a: Size, b: Roster, in_b: Size, count: Int) {
  require look_alike(a, in_a, b, in_b)
  claim claimable(a, in_a, :vacant, count) == claimable(b, in_b, :vacant, count)
  claim claimable(a, in_a, :displaceable, count) == claimable(b, in_b, :displaceable, count)
  claim near_misses(a, in_a, count) == near_misses(b, in_b, count)

  if count > 0 { same_lists(a, in_a, b, in_b, count - 1) }
}
