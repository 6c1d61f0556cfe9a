// What a layoff on record does to the list, a review and a standing.
import keys
import server/scenarios { Reply }
import ./scene {
  add_east, add_teacher, admin, grounds_in_east, propose_in_east, sign_up, with_server,
}

with scenarios
with Keys, KeyChecks = scene.secrets()

fn with_summer_layoff(steps: fn()) {
  with_server(() => {
    add_east(recall_months: 24)
    summer = `{"first_day":"2027-07-01","last_day":"2027-08-31"}`
    add_teacher("east", "A", since: "2010-09-01", position: "P1", layoffs: summer)
    steps()
  })
}

fn standing_of_a(day: Str) -> Reply {
  admin().get("/districts/east/teachers/A/standing?as_of={day}")
}

test "a teacher gains no service while laid off, and keeps what they had" {
  with_summer_layoff(() => {
    for (day, days) in [("2027-06-30", 6147), ("2027-08-31", 6147), ("2027-09-01", 6148)] {
      expect standing_of_a(day).int_at("teacher.service_days") == days
    }
  })
}

test "a position is a vacancy on just the days of its holder's layoff, but its record is kept" {
  with_summer_layoff(() => {
    for day in ["2027-07-01", "2027-08-31"] {
      during = standing_of_a(day)
      expect not during.contains(`"position"`) and during.text_at("vacancies.0.code") == "P1"
    }

    for day in ["2027-06-30", "2027-09-01"] {
      outside = standing_of_a(day)
      expect outside.text_at("position.code") == "P1" and outside.int_at("vacancies.size") == 0
    }

    expect admin().get("/districts/east/positions").text_at("items.0.holder") == "A"
  })
}

test "a standing shows when a recall right ends, while the teacher has one" {
  with_summer_layoff(() => {
    expect standing_of_a("2027-07-01").text_at("recall_until") == "2029-06-30"
    for day in ["2027-06-30", "2027-09-01"] {
      expect not standing_of_a(day).contains("recall_until")
    }

    add_east(recall_months: none)
    expect not standing_of_a("2027-07-01").contains("recall_until")
  })
}

test "a laid-off member sees their recall right, but no offer and nobody to displace" {
  with_server(() => {
    add_east(recall_months: 24)
    add_teacher(
      "east",
      "A",
      since: "2010-09-01",
      position: "P1",
      layoffs: `{"first_day":"2027-03-01","declined":["P1"]}`,
    )
    add_teacher("east", "B", position: "P2")
    own = sign_up("A", :member, "east").get("/me/standing")
    expect own.text_at("recall_until") == "2029-02-28" and not own.contains("offer")
    expect own.text_at("vacancies.0.code") == "P1" and own.json_at("held_by_juniors") == "[]"
  })
}

test "a review gives a laid-off senior's position to a junior, and can't lay them off again" {
  with_summer_layoff(() => {
    add_teacher("east", "B", position: "P2")
    expect grounds_in_east(propose_in_east(["P2"], ["B"], effective_on: "2027-07-01"))
      == ["B contract_keeps_teacher - P1"]
    expect propose_in_east([], ["A"], effective_on: "2027-07-01").text_at("code")
      == "holds_no_position"
  })
}

test "a member can't find out that a colleague is laid off from tomorrow" {
  with_server(() => {
    add_east(recall_months: 24)
    add_teacher("east", "A", since: "2010-09-01", position: "P1")
    add_teacher("east", "B", since: "2015-09-01", position: "P2")
    member = sign_up("A", :member, "east")
    before = member.get("/me/standing")
    add_teacher(
      "east",
      "B",
      since: "2015-09-01",
      position: "P2",
      layoffs: `{"first_day":"2027-03-02"}`,
    )
    expect before.status() == 200 and member.get("/me/standing").body == before.body
  })
}
