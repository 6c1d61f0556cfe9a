// What a teacher's leaving date does to the list, a review and a standing.
import keys
import server/scenarios
import ./scene {
  add_east, add_teacher, admin, by_contract, grounds_in_east, propose_in_east, sign_up, with_server,
}

with scenarios
with Keys, KeyChecks = scene.secrets()

fn with_retiree(steps: fn()) {
  with_server(() => {
    add_east()
    add_teacher("east", "A", since: "2000-09-01", position: "P1", leaves_on: "2027-06-30")
    add_teacher("east", "B", position: "P2")
    steps()
  })
}

test "a retiree stays on the list, and gains no more service" {
  with_retiree(() => {
    for (day, days) in [("2027-06-29", 9798), ("2027-06-30", 9799), ("2027-09-01", 9799)] {
      list = admin().get("/districts/east/seniority?as_of={day}")
      expect list.text_at("teachers.0.code") == "A"
      expect list.int_at("teachers.0.service_days") == days
    }
  })
}

test "a retiree whose position is cut displaces nobody, and can't be named in a proposal" {
  with_retiree(() => {
    review = propose_in_east(["P1"], ["B"])
    expect by_contract("east", review) == ["B stays"]
    expect grounds_in_east(review) == ["B contract_keeps_teacher - P2"]

    moves_a = `{"effective_on":"2027-09-01","cuts":[],"layoffs":[],`
      + `"reassignments":[{"teacher":"A","position":"P1"}]}`
    for refusal in [
      propose_in_east(["P1"], ["A"]),
      admin().post("/districts/east/reviews", moves_a),
    ] {
      expect refusal.status() == 422 and refusal.text_at("code") == "holds_no_position"
    }
  })
}

test "a retiree's position is a vacancy from the day that they leave, but its record is kept" {
  with_retiree(() => {
    on_the_day = propose_in_east(["P2"], ["B"], effective_on: "2027-06-30")
    expect by_contract("east", on_the_day) == ["B takes P1"]
    expect grounds_in_east(on_the_day) == ["B contract_keeps_teacher - P1"]

    day_before = propose_in_east(["P2"], ["B"], effective_on: "2027-06-29")
    expect by_contract("east", day_before) == ["B laid_off"]
    expect grounds_in_east(day_before).is_empty()

    standing = "/districts/east/teachers/B/standing"
    expect admin().get("{standing}?as_of=2027-06-30").text_at("vacancies.0.code") == "P1"
    expect admin().get("{standing}?as_of=2027-06-29").int_at("vacancies.size") == 0
    expect admin().get("/districts/east/positions").text_at("items.0.holder") == "A"
  })
}

test "the end of an appointment doesn't make a retiree of its teacher" {
  with_retiree(() => {
    ended = `{"name":"A","credentials":[{"code":"math"}],`
      + `"appointments":[{"first_day":"2000-09-01","last_day":"2027-06-30"}]}`
    expect admin().put("/districts/east/teachers/A", ended).status() == 204
    expect by_contract("east", propose_in_east(["P2"], ["B"])) == ["B laid_off"]
  })
}

test "a teacher who has left keeps their account, and can't be removed while a position names them" {
  with_server(() => {
    add_east(recall_months: 24)
    add_teacher("east", "A", since: "2010-09-01", position: "P1")
    member = sign_up("A", :member, "east")
    add_teacher("east", "A", since: "2010-09-01", leaves_on: "2020-06-30")

    own = member.get("/me/standing")
    expect own.int_at("teacher.service_days") == 3591 and not own.contains(`"position"`)
    expect own.int_at("vacancies.size") == 1 and own.text_at("vacancies.0.code") == "P1"
    refusal = admin().delete("/districts/east/teachers/A")
    expect refusal.status() == 409 and refusal.text_at("code") == "holds_position"
  })
}
