import json
import keys
import tasks
import server/scenarios { wait }
import ./scene { add_district, add_east, add_teacher, admin, sign_up, with_server }

with scenarios
with Keys, KeyChecks = scene.secrets()

test "only staff hand out tokens, and a token ends when it's replaced or its account is removed" {
  with_server(() => {
    add_district("north")
    (rae, sam) = (sign_up("rae", :representative, "north"), sign_up("sam", :staff))
    expect rae.post("/accounts/1/token", "").status() == 403
    expect sam.post("/accounts/1/token", "").status() == 201
    expect rae.get("/districts").status() == 401

    expect admin().delete("/accounts/2").status() == 204
    expect sam.get("/districts").status() == 401
    expect admin().get("/accounts").json_at("items")
      == `[{"id":1,"name":"rae","role":"representative","district":"north"}]`
  })
}

test "a request that's held open can't win back an account whose token has been replaced" {
  with_server(() => {
    thief = sign_up("sam", :staff).with_slow_body(2s)
    (stolen, replaced) = tasks.all(
      () => thief.post("/accounts/1/token", `{       }`),
      () => {
        wait(1s)
        admin().post("/accounts/1/token", "")
      },
    )

    expect stolen.status() == 401
    expect scene.with_token("sam", replaced.text_at("token")).get("/accounts").status() == 200
  })
}

test "a representative needs a district that exists" {
  with_server(() => {
    expect admin().post("/accounts", `{"name":"rae","role":"representative"}`).status() == 400
    nowhere = `{"name":"rae","role":"representative","district":"nowhere"}`
    expect admin().post("/accounts", nowhere).status() == 409
  })
}

test "a member needs a teacher of their district, who has no other account" {
  with_server(() => {
    add_east()
    add_teacher("east", "A", since: "2010-09-01")
    for (teacher, status) in [(some("A"), 201), (some("A"), 409), (some("Z"), 409), (none, 400)] {
      var body = json.object().put("name", "A member").put("role", "member").put("district", "east")
      if teacher is some(code) { body = body.put("teacher", code) }
      expect admin().post("/accounts", body.finish()).status() == status
    }
  })
}
