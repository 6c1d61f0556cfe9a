// Where one teacher stands. Members are shown this, so it names none of their colleagues.
import json { Json }
import ./names { Code, Name }
import ./roster { Position, Roster }
import ./seniority { Ranked }

pub data Standing is Json {
  teacher: Ranked,
  teachers_in_district: Int,
  tied_with: Int,  // How many colleagues have the same rank.
  position: Post?,

  // What they could claim if theirs were the only position cut. They may only displace someone if
  // `vacancies` is empty.
  vacancies: List<Post>,
  held_by_juniors: List<Post>,

  one_credential_short: List<NearMiss>,
}

// A position, without its holder.
pub data Post { code: Code, school: Name, title: Name }

pub data NearMiss {
  position: Post,
  missing: Code,
  would_be_claimable: Bool,  // It's vacant, or held by someone whom the teacher may displace.
}

pub fn of(roster: Roster, teacher: Size) -> Standing {
  entry = roster.teachers[teacher]
  var standing = Standing {
    teacher: entry,
    teachers_in_district: roster.teachers.size,
    tied_with: roster.teachers.count(other => other.rank == entry.rank) - 1,
    position: roster.staffing.position_of[teacher].map(own => post(roster.positions[own])),
    vacancies: [],
    held_by_juniors: [],
    one_credential_short: [],
  }

  for at, position in roster.positions {
    holder = roster.staffing.holder_of[at]
    if holder == teacher { continue }
    may_displace = holder is some(colleague) and roster.may_displace(teacher, colleague)
    match roster.missing_credentials(teacher, at) {
      [] if holder is none => standing.vacancies.push(post(position))
      [] if may_displace => standing.held_by_juniors.push(post(position))
      [missing] => standing.one_credential_short.push(NearMiss {
        position: post(position),
        missing,
        would_be_claimable: holder is none or may_displace,
      })
      else => {}
    }
  }

  standing
}

fn post(position: Position) -> Post {
  Post { code: position.code, school: position.school, title: position.title }
}
