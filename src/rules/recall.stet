// The recall list: who has a recall right, and which vacancy each of them is offered.
import format
import json { Json }
import time { Date }
import ./guarantees { only_claims_are_offered, offers_go_in_list_order }
import ./names { Code }
import ./roster { Roster }
import ./seniority { Ranked }
import ./staffing { Staffing }
import ./vacancies

pub data Entry is Json { teacher: format.Flat<Ranked>, recall_until: Date, offer: Code? }

pub fn list(roster: Roster) -> List<Entry> {
  claim if share_vacancies(roster) returns offers {
    result == entries(roster, offers, roster.teachers.size)
  }

  offers = share_vacancies(roster)
  var listed = List<Entry>()
  for at, teacher in roster.teachers {
    right = roster.recall_rights[at] else continue
    listed.push(Entry {
      teacher: format.Flat(teacher),
      recall_until: right.until,
      offer: offers.position_of[at].map(vacancy => roster.positions[vacancy].code),
    })
  }

  listed
}

// Those of the first `count` teachers who have a recall right.
spec fn entries(roster: Roster, offers: Staffing, count: Int) -> [Entry] {
  if count <= 0 or count > roster.teachers.size { return [] }
  earlier = entries(roster, offers, count - 1)
  right = roster.recall_rights[count - 1] else return earlier
  offer = match offers.position_of.get(count - 1) {
    some(some(vacancy)) => roster.positions.get(vacancy)?.code
    else => none
  }

  earlier
    + [Entry { teacher: format.Flat(roster.teachers[count - 1]), recall_until: right.until, offer }]
}

// The result has just the offers, and none of the teachers who are in work.
fn share_vacancies(roster: Roster) -> Staffing {
  claim only_claims_are_offered(roster, result)
  claim offers_go_in_list_order(roster, result, roster.teachers.size)

  // Nobody is offered a colleague's job, or one that someone who has served longer goes without.
  claim every position, holder in result.holder_of {
    if holder is some(given) {
      roster.staffing.holder_of[position] is none and every other, offer in result.position_of {
        if offer is none and roster.has_recall_claim(other, position) {
          roster.teachers[given].rank <= roster.teachers[other].rank
            and roster.teachers[given].service_days >= roster.teachers[other].service_days
        }
      }
    }
  }

  var offers = Staffing.empty(roster.teachers.size, roster.positions.size)
  var is_open = roster.staffing.holder_of.map(holder => holder is none)
  for teacher, right in roster.recall_rights {
    // The guarantees hold after each teacher's turn, and so they hold at the end.
    invariant is_fair_so_far(roster, is_open, offers, teacher)

    if right is not none {
      _ = vacancies.give_one(roster, edit is_open, edit offers, teacher)
    }
  }

  offers
}

// The guarantees hold, and only the first `count` teachers have offers. Any of those who has none
// can claim no open vacancy, so giving one to someone else wrongs nobody. A vacancy that's closed
// has been offered.
spec fn is_fair_so_far(roster: Roster, is_open: [Bool], offers: Staffing, count: Int) -> Bool {
  only_claims_are_offered(roster, offers)
    and offers_go_in_list_order(roster, offers, count)
    and is_open.size == roster.positions.size
    and (every position, holder in roster.staffing.holder_of {
      if holder is none {
        is_open[position] or offers.holder_of[position] is not none
      } else {
        not is_open[position]
      }
    })
    and every teacher, offer in offers.position_of {
      if teacher >= count {
        offer is none
      } else {
        offer is not none or every vacancy in 0..is_open.size {
          not (is_open[vacancy] and roster.has_recall_claim(teacher, vacancy))
        }
      }
    }
}
