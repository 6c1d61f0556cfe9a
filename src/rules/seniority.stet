// The seniority list: teachers ranked by their days of service, and then by the tie breakers.
import json { Json }
import time { Date }
import ./contract { TieBreaker }
import ./names { Code, Name }
import ./precedence
import ./teacher { Teacher }

// A teacher's entry in the list, on one date.
pub data Ranked is Json {
  rank: Int,  // One more than the number of teachers who are more senior. Tied teachers share it.
  code: Code,
  name: Name,
  service_days: Int,
  credentials: List<Code>,
}

// The most senior teacher comes first. Tied teachers stay in the order that they're given.
pub fn rank(teachers: [Teacher], tie_breakers: [TieBreaker], as_of: Date) -> List<Ranked> {
  // Nobody is left out, and nobody is listed twice.
  claim is_permutation(result.map(entry => entry.code), teachers.map(one => one.code))
  claim result.size == teachers.size

  // Each entry is made from that teacher's own record.
  claim every entry in result {
    any one in teachers {
      entry.code == one.code
        and entry.name == one.name
        and entry.service_days == one.served(as_of)
        and entry.credentials == one.credentials_on(as_of)
        and entry.rank == rank_of(one, teachers, tie_breakers, as_of)
    }
  }

  // Of any two teachers, one ranks higher just when the contract puts them ahead.
  claim every a in teachers {
    every b in teachers {
      (rank_of(a, teachers, tie_breakers, as_of) < rank_of(b, teachers, tie_breakers, as_of))
        == (precedence.between(a, b, teachers, tie_breakers, as_of) is :ahead)
    }
  }

  claim is_most_senior_first(result)
  claim service_comes_first(result)
  claim every entry in result {
    entry.rank == 1 + result.count(other => other.rank < entry.rank)
  }

  claim if is_in_code_order(teachers) { ties_go_by_code(result) }

  days = teachers.map(one => one.days_served(as_of))
  ranks = break_ties(ranks_by(days.map(served => (-served, 0))), teachers, tie_breakers, as_of)
  prove every at, one in teachers { ranks[at] == rank_of(one, teachers, tie_breakers, as_of) }
  entries = List.filled_by(teachers.size, at => Ranked {
    rank: ranks[at],
    code: teachers[at].code,
    name: teachers[at].name,
    service_days: days[at],
    credentials: teachers[at].credentials_on(as_of),
  })

  entries.sorted_by(entry => entry.rank)
}

// For each rank that has a teacher who is wanted, the place of the first by employee number.
pub fn first_of_each_rank(list: [Ranked], is_wanted: [Bool]) -> Map<Int, Size> {
  require is_wanted.size == list.size
  claim every shared, at in result { at < list.size and is_wanted[at] and list[at].rank == shared }
  claim every at, entry in list {
    if is_wanted[at] {
      result.get(entry.rank) is some(first) and list[first].code <= entry.code
    }
  }

  var firsts = Map<Int, Size>()
  for at, entry in list {
    if not is_wanted[at] { continue }
    if firsts.get(entry.rank) is some(first) and list[first].code <= entry.code { continue }
    firsts[entry.rank] = at
  }

  firsts
}

// A teacher, by their place in the list, and the tie breaker that they have no record for.
pub data MissingRecord { teacher: Size, needed_by: TieBreaker }

// For each rank, the missing record that stopped its tie breakers, if one did. Those after it were
// never tried, so it doesn't matter who lacks what they need.
pub fn missing_records(
  list: [Ranked],
  teachers: [Teacher],
  tie_breakers: [TieBreaker],
  as_of: Date,
) -> Map<Int, MissingRecord> {
  var found = Map<Int, MissingRecord>()
  for needed_by in tie_breakers {
    var lacking = Set<Code>()
    for one in teachers {
      if score(needed_by, one, as_of) is none { lacking.add(one.code) }
    }

    for shared, first in first_of_each_rank(list, list.map(entry => lacking.has(entry.code))) {
      if not found.has(shared) { found[shared] = MissingRecord { teacher: first, needed_by } }
    }
  }

  found
}

pub spec fn is_most_senior_first(list: [Ranked]) -> Bool {
  every i in 0..list.size {
    every j in 0..i { list[j].rank <= list[i].rank }
  }
}

// No tie breaker outweighs a single day of service.
pub spec fn service_comes_first(list: [Ranked]) -> Bool {
  every a in list {
    every b in list {
      if a.service_days > b.service_days { a.rank < b.rank }
    }
  }
}

pub spec fn is_in_code_order(teachers: [Teacher]) -> Bool {
  every i in 0..teachers.size {
    every j in 0..i { teachers[j].code < teachers[i].code }
  }
}

pub spec fn ties_go_by_code(list: [Ranked]) -> Bool {
  every i in 0..list.size {
    every j in 0..i {
      if list[j].rank == list[i].rank { list[j].code < list[i].code }
    }
  }
}

spec fn counts_seniors(ranks: [Int]) -> Bool {
  every own in ranks { own == 1 + ranks.count(other => other < own) }
}

pub spec fn rank_of(
  one: Teacher,
  district: [Teacher],
  tie_breakers: [TieBreaker],
  day: Date,
) -> Int {
  opaque
  1 + district.count(other => precedence.between(other, one, district, tie_breakers, day) is :ahead)
}

fn break_ties(
  by_service: [Int],
  teachers: [Teacher],
  tie_breakers: [TieBreaker],
  as_of: Date,
) -> List<Int> {
  require by_service.size == teachers.size
  proved require counts_seniors(by_service)
  proved require every i, a in teachers {
    every j, b in teachers {
      (by_service[i] < by_service[j]) == (a.served(as_of) > b.served(as_of))
    }
  }

  claim keeps_order(by_service, result)
  claim counts_seniors(result)
  claim every i, a in teachers {
    every j, b in teachers {
      (result[i] < result[j]) == (precedence.between(a, b, teachers, tie_breakers, as_of) is :ahead)
    }
  }

  var ranks = copy by_service, tie_stands = List.filled(teachers.size, false)
  for applied, tie_breaker in tie_breakers {
    invariant agrees(ranks, tie_stands, teachers, tie_breakers[..applied], as_of)

    scores = teachers.map(one => score(tie_breaker, one, as_of))
    prove every i, a in teachers {
      every j, b in teachers { scores_agree(scores[i], scores[j], a, b, tie_breaker, as_of) }
    }

    tie_stands = undecidable_ties(ranks, tie_stands, scores)
    ranks = ranks_by(List.filled_by(ranks.size, at => match scores[at] {
      some(points) if not tie_stands[at] => (ranks[at], points)
      else => (ranks[at], 0)
    }))
  }

  ranks
}

// If a tie breaker needs something that one of the tied teachers has no record of, their tie
// stands. Otherwise someone could lose their job because a number was never entered.
fn undecidable_ties(ranks: [Int], stood: [Bool], scores: [Int?]) -> List<Bool> {
  require stood.size == ranks.size and scores.size == ranks.size
  claim result.size == ranks.size
  claim every at, own in ranks {
    result[at]
      == any tied in 0..scores.size { ranks[tied] == own and (stood[tied] or scores[tied] is none) }
  }

  var undecidable = Set<Int>()
  for at, found in scores {
    invariant every shared: Int {
      undecidable.has(shared) == any tied in 0..at {
        ranks[tied] == shared and (stood[tied] or scores[tied] is none)
      }
    }

    if stood[at] or found is none { undecidable.add(ranks[at]) }
  }

  ranks.map(shared => undecidable.has(shared))
}

// The ranks so far are in the order that those tie breakers give.
spec fn agrees(
  ranks: [Int],
  tie_stands: [Bool],
  teachers: [Teacher],
  tie_breakers: [TieBreaker],
  day: Date,
) -> Bool {
  ranks.size == teachers.size and tie_stands.size == teachers.size and every i, a in teachers {
    every j, b in teachers {
      match precedence.between(a, b, teachers, tie_breakers, day) {
        :ahead => ranks[i] < ranks[j]
        :behind => ranks[i] > ranks[j]
        :level => ranks[i] == ranks[j] and not tie_stands[i] and not tie_stands[j]
        :undecidable => ranks[i] == ranks[j] and tie_stands[i] and tie_stands[j]
      }
    }
  }
}

spec fn keeps_order(before: [Int], after: [Int]) -> Bool {
  after.size == before.size and every i in 0..before.size {
    every j in 0..before.size {
      if before[i] < before[j] { after[i] < after[j] }
    }
  }
}

// Comparing two teachers' scores says what the tie breaker does.
spec fn scores_agree(
  x: Int?,
  y: Int?,
  a: Teacher,
  b: Teacher,
  tie_breaker: TieBreaker,
  day: Date,
) -> Bool {
  own = x else return precedence.lacks_record(a, tie_breaker)
  not precedence.lacks_record(a, tie_breaker)
    and if y is some(other) {
      match precedence.by_tie_breaker(a, b, tie_breaker, day) {
        :ahead => own < other
        :behind => own > other
        :level => own == other
        :undecidable => false
      }
    } else {
      true
    }
}

// The lower score wins.
fn score(tie_breaker: TieBreaker, one: Teacher, as_of: Date) -> Int? {
  match tie_breaker {
    :earlier_hire => try one.first_hired()
    :more_credentials => -one.credentials_on(as_of).size
    :lower_lottery_number => one.lottery_number
  }
}

// Each key's rank is one more than the number of keys that are less than it.
fn ranks_by(keys: [(Int, Int)]) -> List<Int> {
  claim result.size == keys.size
  claim every i in 0..keys.size {
    every j in 0..keys.size { (result[i] < result[j]) == (keys[i] < keys[j]) }
  }

  claim every at, key in keys { result[at] == 1 + keys.count(other => other < key) }
  claim counts_seniors(result)

  in_order = keys.sorted()
  keys.map(key => in_order.partition_point(other => other < key) + 1)
}
