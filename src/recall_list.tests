// Who is on a district's recall list, and what they're offered.
import json
import keys
import server/scenarios { Reply }
import ./rules/recall { Entry }
import ./scene { add_east, add_teacher, add_vacancies_to_east, admin, on_layoff, with_server }

with scenarios
with Keys, KeyChecks = scene.secrets()

fn recall_list(day: Str) -> Reply { admin().get("/districts/east/recall?as_of={day}") }

fn offered(day: Str = "2027-09-01") -> List<Text> {
  json.decode<List<Entry>>(recall_list(day).json_at("teachers"))
    .map(entry => "{entry.teacher.value.code} {entry.offer else "-"}")
}

test "a teacher is on the recall list from their layoff until their right ends or they leave" {
  with_server(() => {
    add_east(recall_months: 24)
    add_teacher("east", "A", since: "2010-09-01", layoffs: on_layoff)
    expect admin().get("/districts/east/recall").body == `{"as_of":"2027-03-01","teachers":[]}`
    expect recall_list("2029-06-30").json_at("teachers")
      == `[{"rank":1,"code":"A","name":"A of east","service_days":6147,"credentials":["math"],`
        + `"recall_until":"2029-06-30"}]`
    expect offered("2029-07-01").is_empty()

    add_teacher("east", "A", since: "2010-09-01", leaves_on: "2028-01-01", layoffs: on_layoff)
    expect offered("2027-12-31") == ["A -"] and offered("2028-01-01").is_empty()
  })
}

test "the contract says how long a teacher is on the recall list, if at all" {
  with_server(() => {
    add_east(recall_months: 6)
    add_teacher("east", "A", since: "2010-09-01", layoffs: `{"first_day":"2027-08-31"}`)
    expect recall_list("2027-09-01").text_at("teachers.0.recall_until") == "2028-02-28"
    add_east(recall_months: none)
    expect offered().is_empty()
  })
}

test "vacancies are shared by seniority, and one that's declined goes to the next teacher" {
  with_server(() => {
    add_east(recall_months: 24)
    add_vacancies_to_east()
    add_teacher("east", "A", since: "2010-09-01", holds: ["math", "art"], layoffs: on_layoff)
    add_teacher("east", "B", since: "2015-09-01", layoffs: on_layoff)
    add_teacher("east", "C", since: "2020-09-01", layoffs: on_layoff)
    add_teacher("east", "D", since: "2022-09-01", position: "P1")
    expect offered() == ["A V2", "B V1", "C -"]

    add_teacher("east", "B", since: "2015-09-01", layoffs: scene.declined_v1)
    expect offered() == ["A V2", "B -", "C V1"]
  })
}

test "a second layoff has its own months, and its own declined vacancies" {
  with_server(() => {
    add_east(recall_months: 24)
    add_vacancies_to_east()
    earlier = `{"first_day":"2026-07-01","last_day":"2027-06-30","declined":["V1"]}`
    add_teacher("east", "A", layoffs: "{earlier},{on_layoff}")
    expect offered("2027-06-30") == ["A -"] and offered("2027-07-01") == ["A V1"]
    expect recall_list("2027-07-01").text_at("teachers.0.recall_until") == "2029-06-30"
  })
}
