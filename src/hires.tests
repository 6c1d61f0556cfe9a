// What a review makes of a district's hires.
import json
import keys
import server/scenarios { Reply }
import ./scene {
  add_east, add_teacher, add_vacancies_to_east, admin, by_contract, grievances_in_east,
  grounds_in_east, on_layoff, put_position, saved_review, with_server,
}

with scenarios
with Keys, KeyChecks = scene.secrets()

const reviews: Str = "/districts/east/reviews"

fn with_vacancies(steps: fn()) {
  with_server(() => {
    add_east(recall_months: 24)
    add_vacancies_to_east()
    steps()
  })
}

fn proposal(hires: [(Str?, Str)], rest: Str) -> Text {
  listed = hires.map(((teacher, position)) => {
    json.object().put("position", position).put("teacher", teacher).finish()
  })

  `{"effective_on":"2027-09-01",` + rest + `,"hires":[` + listed.join(",") + "]}"
}

const no_cuts: Str = `"cuts":[],"layoffs":[]`

fn hire(hires: [(Str?, Str)], rest: Str = no_cuts) -> Reply {
  admin().post(reviews, proposal(hires, rest))
}

test "a hire needs a vacancy, and a teacher who has no position and hasn't left" {
  with_vacancies(() => {
    add_teacher("east", "A", since: "2010-09-01", layoffs: on_layoff)
    add_teacher("east", "B", since: "2015-09-01", position: "P2", leaves_on: "2027-06-30")
    add_teacher("east", "C", since: "2020-09-01", position: "P1")
    moves_c = no_cuts + `,"reassignments":[{"teacher":"C","position":"V1"}]`
    for (refusal, code) in [
      (hire([("A", "P1")]), "not_vacant"),
      (hire([(none, "P1")], `"cuts":[],"layoffs":["C"]`), "not_vacant"),
      (hire([("C", "V1")]), "holds_position"),
      (hire([("B", "V1")]), "has_left"),
      (hire([("A", "V1"), ("A", "V2")]), "teacher_listed_twice"),
      (hire([("C", "V1")], `"cuts":[],"layoffs":["C"]`), "teacher_listed_twice"),
      (hire([("A", "V1")], `"cuts":["V1"],"layoffs":[]`), "position_listed_twice"),
      (hire([("A", "V1")], moves_c), "position_listed_twice"),
      (hire([("A", "V1"), (none, "V1")]), "position_listed_twice"),
      (hire([("Z", "V1")]), "unknown_teacher"),
      (hire([("A", "V9")]), "unknown_position"),
    ] {
      expect refusal.status() == 422 and refusal.text_at("code") == code
    }

    unsaid = proposal([(none, "V1")], no_cuts).replace(`,"teacher":null`, "")
    expect admin().post(reviews, unsaid).status() == 400
    expect admin().get(reviews).int_at("items.size") == 0
  })
}

test "a review keeps its hires as they were sent, and changes no record" {
  with_vacancies(() => {
    add_teacher("east", "A", since: "2010-09-01", position: "P1", layoffs: on_layoff)
    paths = ["/districts/east/teachers/A", "/districts/east/positions"]
    before = paths.map(path => admin().get(path).body)
    sent = proposal([(none, "V2"), (none, "V1"), ("A", "P1")], no_cuts)
    expect saved_review("east", admin().post(reviews, sent)).json_at("proposal") == sent
    expect paths.map(path => admin().get(path).body) == before
  })
}

test "a teacher is passed over for an outsider or a junior, unless they've declined the vacancy" {
  rest = each(no_cuts, `"cuts":[],"layoffs":[],"reassignments":[]`)
  with_vacancies(() => {
    add_teacher("east", "A", since: "2010-09-01", layoffs: on_layoff)
    add_teacher("east", "B", since: "2015-09-01", layoffs: on_layoff)
    outsider = hire([(none, "V1")], rest)
    expect grounds_in_east(outsider) == ["A recall_passed_over - V1", "B recall_passed_over - V1"]
    expect grievances_in_east(outsider)[0].explanation
      == "A of east (rank 1, 6,147 days) has a recall right, "
        + "but position V1 (Teacher at east High) goes to an outsider."
    expect grounds_in_east(hire([("B", "V1")], rest)) == ["A recall_passed_over B V1"]
    expect grounds_in_east(hire([("A", "V1")], rest)).is_empty()
    expect grounds_in_east(hire([], rest)).is_empty()

    add_teacher("east", "A", since: "2010-09-01", layoffs: scene.declined_v1)
    expect grounds_in_east(hire([("B", "V1")], rest)).is_empty()
  })
}

test "a teacher is passed over for a senior whose recall right has ended" {
  with_vacancies(() => {
    add_teacher("east", "A", since: "2010-09-01", layoffs: `{"first_day":"2025-09-01"}`)
    add_teacher("east", "B", since: "2015-09-01", layoffs: on_layoff)
    review = hire([("A", "V1")])
    expect grounds_in_east(review) == ["B recall_passed_over A V1"]
    expect grievances_in_east(review)[0].explanation.ends_with("days), who has none.")

    add_east(recall_months: none)
    expect grounds_in_east(hire([("A", "V1")])).is_empty()
  })
}

test "a teacher is passed over if a hired colleague could take an outsider's vacancy instead" {
  with_vacancies(() => {
    add_teacher("east", "A", since: "2010-09-01", holds: ["math", "art"], layoffs: on_layoff)
    add_teacher("east", "B", since: "2015-09-01", layoffs: on_layoff)
    review = hire([("A", "V1"), (none, "V2")])
    expect grounds_in_east(review) == ["B recall_passed_over A V1"]
    expect grievances_in_east(review)[0].explanation
      == "B of east (rank 2, 4,321 days) has a recall right, but position V1 (Teacher at east High) "
        + "goes to A of east (rank 1, 6,147 days). Hired colleagues could free it by changing "
        + "vacancies, until one takes position V2 (Teacher at east High), which goes to an outsider."
    expect grounds_in_east(hire([("A", "V1")])).is_empty()
    expect grounds_in_east(hire([("A", "V2"), ("B", "V1")])).is_empty()

    declined_v2 = `{"first_day":"2027-07-01","declined":["V2"]}`
    add_teacher("east", "A", since: "2010-09-01", holds: ["math", "art"], layoffs: declined_v2)
    expect grounds_in_east(hire([("A", "V1"), (none, "V2")])).is_empty()
  })
}

test "a teacher is passed over if several moves would end at a junior's vacancy, but not a senior's" {
  with_vacancies(() => {
    expect admin().put("/credentials/music", `{"name":"Music"}`).status() == 204
    expect put_position("east", "V3", ["music"], none).status() == 204
    add_teacher("east", "A", since: "2010-09-01", holds: ["math", "art"], layoffs: on_layoff)
    add_teacher("east", "B", since: "2015-09-01", holds: ["art", "music"], layoffs: on_layoff)
    add_teacher("east", "C", since: "2020-09-01", layoffs: on_layoff)
    add_teacher("east", "D", since: "2022-09-01", holds: ["music"], layoffs: on_layoff)
    review = hire([("A", "V1"), ("B", "V2"), ("D", "V3")])
    expect grounds_in_east(review) == ["C recall_passed_over A V1"]
    expect grievances_in_east(review)[0].explanation.contains("V3")

    add_teacher("east", "D", since: "2018-09-01", holds: ["music"], layoffs: on_layoff)
    expect grounds_in_east(hire([("A", "V1"), ("B", "V2"), ("D", "V3")])).is_empty()
  })
}

test "everyone for whom room could be made is passed over, though there's room for only one" {
  with_vacancies(() => {
    add_teacher("east", "A", since: "2010-09-01", holds: ["math", "art"], layoffs: on_layoff)
    add_teacher("east", "B", since: "2015-09-01", layoffs: on_layoff)
    add_teacher("east", "C", since: "2020-09-01", layoffs: on_layoff)
    expect grounds_in_east(hire([("A", "V1"), (none, "V2")]))
      == ["B recall_passed_over A V1", "C recall_passed_over A V1"]
  })
}

test "a teacher who is tied with a hire has a tie to settle only if no room could be made" {
  with_vacancies(() => {
    add_teacher("east", "A", since: "2010-09-01", holds: ["math", "art"], layoffs: on_layoff)
    add_teacher("east", "B", since: "2010-09-01", layoffs: on_layoff)
    expect grounds_in_east(hire([("A", "V1"), (none, "V2")])) == ["B recall_passed_over A V1"]
    expect grounds_in_east(hire([("A", "V1")])) == ["B tie_unresolved A V1"]
  })
}

test "hiring a senior for a vacancy that they declined, or don't suit, passes no junior over" {
  with_server(() => {
    add_east(recall_months: 24)
    expect put_position("east", "V1", ["math"], none).status() == 204
    add_teacher("east", "A", since: "2010-09-01", layoffs: scene.declined_v1)
    add_teacher("east", "B", since: "2015-09-01", layoffs: on_layoff)
    expect grounds_in_east(hire([("A", "V1")])).is_empty()

    add_teacher("east", "A", since: "2010-09-01", holds: ["art"], layoffs: on_layoff)
    expect grounds_in_east(hire([("A", "V1")])) == ["A missing_credential - V1"]
  })
}

test "a hire may leave a tie to settle, or lack a credential" {
  with_vacancies(() => {
    add_teacher("east", "C", layoffs: on_layoff)
    add_teacher("east", "D", layoffs: on_layoff)
    expect grounds_in_east(hire([("C", "V1")])) == ["D tie_unresolved C V1"]
    expect grounds_in_east(hire([("C", "V2")])) == ["C missing_credential - V2"]

    add_east(has_lottery: true, recall_months: 24)
    expect grievances_in_east(hire([("C", "V1")]))[0].explanation
      == "D of east (rank 1, 2,494 days) is laid off, while C of east (rank 1, 2,494 days) is recalled. "
        + "The tie has to be settled. The lottery number of C of east (employee C) is missing."
  })
}

test "a teacher in work comes before anyone on recall" {
  with_vacancies(() => {
    add_teacher("east", "A", since: "2010-09-01", layoffs: on_layoff)
    add_teacher("east", "C", position: "P1")
    moves_c = `"cuts":["P1"],"layoffs":[],"reassignments":[{"teacher":"C","position":"V1"}]`
    expect grounds_in_east(hire([], moves_c)).is_empty()

    review = hire([("A", "V1")], `"cuts":["P1"],"layoffs":["C"],"reassignments":[]`)
    expect grounds_in_east(review)
      == ["C contract_keeps_teacher - V1", "C vacancy_not_offered - V1"]
    expect by_contract("east", review) == ["C takes V1"]
  })
}
