import keys
import server/scenarios
import ./scene {
  add_district, add_east, add_staffed_district, add_teacher, admin, put_position, sign_up,
  with_server,
}

with scenarios
with Keys, KeyChecks = scene.secrets()

test "a representative sees the seniority list, today or on any date" {
  with_server(() => {
    add_staffed_district("north")
    rae = sign_up("rae", :representative, "north")
    today = rae.get("/districts/north/seniority")
    expect today.text_at("as_of") == "2027-03-01" and today.text_at("teachers.0.code") == "ann"
    expect today.json_at("teachers.2")
      == `{"rank":3,"code":"cy","name":"cy of north","service_days":60,"credentials":["art"]}`
    expect rae.get("/districts/north/seniority?as_of=2027-01-10").int_at("teachers.2.service_days")
      == 10
    expect rae.get("/districts/north/teachers/zed/standing").status() == 404
  })
}

test "the contract's tie breakers order the list" {
  with_server(() => {
    add_district("north")
    body =
      `{"name":"A","lottery_number":N,"appointments":[{"first_day":"2020-09-01"}],"credentials":[]}`
    expect admin().put("/districts/north/teachers/ann", body.replace("N", "7")).status() == 204
    expect admin().put("/districts/north/teachers/bo", body.replace("N", "3")).status() == 204
    expect admin().get("/districts/north/seniority").text_at("teachers.0.code") == "bo"
  })
}

test "a member sees their own standing, and nobody else's" {
  with_server(() => {
    add_staffed_district("north")
    ann = sign_up("ann", :member, "north")
    own = ann.get("/me/standing")
    expect own.int_at("teacher.rank") == 1 and own.text_at("held_by_juniors.0.code") == "math-2"
    expect own.text_at("one_credential_short.0.missing") == "art"
    expect own.body == admin().get("/districts/north/teachers/ann/standing").body
    expect not own.contains(`"bo`) and not own.contains(`"cy`)
    expect ann.get("/districts/north/teachers/bo/standing").status() == 403
    expect admin().get("/me/standing").status() == 403
  })
}

test "a member's account goes with their record, so it can't pass to a new owner of their number" {
  with_server(() => {
    add_staffed_district("north")
    ann = sign_up("ann", :member, "north")
    expect put_position("north", "math-1", [], none).status() == 204
    expect admin().delete("/districts/north/teachers/ann").status() == 204
    expect ann.get("/me/standing").status() == 401
  })
}

test "a member may ask about today alone, and their representative about any date" {
  with_server(() => {
    add_staffed_district("north")
    (ann, rae) = (sign_up("ann", :member, "north"), sign_up("rae", :representative, "north"))
    expect ann.get("/me/standing?as_of=2027-03-01").text_at("as_of") == "2027-03-01"
    for day in [
      "0000-01-01", "2026-02-27", "2026-02-28", "2028-03-01", "2028-03-02", "9999-12-31",
    ] {
      expect ann.get("/me/standing?as_of={day}").status() == 400
      expect rae.get("/districts/north/teachers/ann/standing?as_of={day}").text_at("as_of") == day
    }
  })
}

test "a member can't find out that a colleague leaves tomorrow" {
  with_server(() => {
    add_east()
    add_teacher("east", "A", position: "P1")
    add_teacher("east", "B", position: "P2")
    (member, rae) = (sign_up("A", :member, "east"), sign_up("rae", :representative, "east"))
    before = member.get("/me/standing")
    add_teacher("east", "B", position: "P2", leaves_on: "2027-03-02")

    expect before.status() == 200 and member.get("/me/standing").body == before.body
    expect member.get("/me/standing?as_of=2027-03-01").body == before.body
    for day in ["2027-03-02", "2027-02-28"] {
      refusal = member.get("/me/standing?as_of={day}")
      expect refusal.status() == 400
        and refusal.text_at("error").contains("ask your representative")
    }

    tomorrow = rae.get("/districts/east/teachers/A/standing?as_of=2027-03-02")
    expect tomorrow.status() == 200 and tomorrow.text_at("vacancies.0.code") == "P2"
  })
}

test "a teacher with no position is shown vacancies, and nobody to displace" {
  has_retired = each(false, true)
  with_server(() => {
    add_east()
    if has_retired {
      add_teacher("east", "A", since: "2000-09-01", position: "V1", leaves_on: "2027-03-01")
    } else {
      add_teacher("east", "A", since: "2000-09-01")
      expect put_position("east", "V1", ["math"], none).status() == 204
    }

    add_teacher("east", "B", position: "P2")
    add_teacher("east", "C")
    expect put_position("east", "P3", ["art"], "C").status() == 204
    expect put_position("east", "V2", ["art"], none).status() == 204

    own = sign_up("A", :member, "east").get("/me/standing")
    expect own.int_at("teacher.rank") == 1
    expect own.int_at("vacancies.size") == 1 and own.text_at("vacancies.0.code") == "V1"
    expect own.json_at("held_by_juniors") == "[]"
    for at, (code, is_claimable) in [("P3", "false"), ("V2", "true")] {
      expect own.text_at("one_credential_short.{at}.position.code") == code
      expect own.json_at("one_credential_short.{at}.would_be_claimable") == is_claimable
    }
  })
}
