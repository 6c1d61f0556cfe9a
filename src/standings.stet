// The seniority list, the recall list, and each teacher's standing.
import error
import format
import json { Json }
import time { Date }
import server/db { Tx }
import server/http
import server/verbs { Verbs }
import ./access { District, Login, Member, Officer }
import ./api
import ./rosters
import ./rules/names { Code }
import ./rules/recall
import ./rules/seniority { Ranked }
import ./rules/standing { Standing }

pub fn add_routes(edit router: http.Router<Login>) {
  router.with(api.whole_district, group => {
    group.query("GET /districts/:district/seniority", show_list)
    group.read("GET /districts/:district/recall", show_recall_list)
    group.query("GET /districts/:district/teachers/:teacher/standing", show_standing)
    group.query("GET /me/standing", show_own_standing)
  })
}

data When is http.Query { as_of: Date? = none }

fn When.date(self) -> Date { @as_of else today() }

fn today() -> Date { time.date(Clock.now()) }

data SeniorityList is Json { as_of: Date, teachers: List<Ranked> }

fn show_list(officer: Officer, edit tx: Tx, when: When) -> SeniorityList {
  as_of = when.date()
  SeniorityList { as_of, teachers: rosters.load(edit tx, officer.district, as_of).teachers }
}

data RecallList is Json { as_of: Date, teachers: List<recall.Entry> }

// Sharing the vacancies takes seconds after the largest layoffs, so it holds neither a transaction
// nor the core that serves requests.
fn show_recall_list(officer: Officer, request: http.Request, when: When) -> RecallList {
  as_of = when.date()
  roster = db.snapshot(tx => rosters.load(edit tx, officer.district, as_of))
  RecallList { as_of, teachers: request.compute(() => recall.list(roster)) }
}

data DatedStanding is Json { as_of: Date, standing: format.Flat<Standing> }

fn show_standing(officer: Officer, edit tx: Tx, teacher: Code, when: When) -> DatedStanding {
  find_standing(edit tx, officer.district, teacher, when.date())
}

// A member who could compare dates would find, to the day, when a colleague was hired or is due to
// leave. So they're kept to today.
fn show_own_standing(member: Member, edit tx: Tx, when: When) -> DatedStanding {
  claim if succeeds { result.standing.value.teacher.code == member.teacher }
  claim before rosters.load(_, district, day) {
    district.code == member.whole_district().code and any today() returned now { day == now }
  }

  // The clock is read once, or a request with no date could be refused at midnight.
  as_of = today()
  error.check(
    (when.as_of else as_of) == as_of,
    "A member's standing is for today. For another date, ask your representative.",
  )
  find_standing(edit tx, member.whole_district(), member.teacher, as_of)
}

fn find_standing(edit tx: Tx, district: District, code: Code, as_of: Date) -> DatedStanding {
  // The reply is that teacher's standing and nothing more, and no colleague's record can refuse it.
  claim if succeeds {
    result.as_of == as_of and any rosters.load(_, _, day) returned loaded {
      day == as_of and any at, one in loaded.teachers {
        one.code == code and result.standing.value == standing.of(loaded, at)
      }
    }
  }

  claim if fails {
    every rosters.load(_, _, _) returned loaded {
      every one in loaded.teachers { one.code != code }
    }
  }

  roster = rosters.load(edit tx, district, as_of)
  teacher = error.found(roster.teachers.find_where(one => one.code == code))
  DatedStanding { as_of, standing: format.Flat(standing.of(roster, teacher)) }
}
