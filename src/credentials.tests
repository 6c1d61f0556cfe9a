import keys
import server/scenarios
import ./scene { add_district, admin, sign_up, with_server }

with scenarios
with Keys, KeyChecks = scene.secrets()

test "staff enter and rename credentials, and anyone who is signed in can list them" {
  with_server(() => {
    add_district("north")
    rae = sign_up("rae", :representative, "north")
    expect admin().put("/credentials/math", `{"name":"Maths"}`).status() == 204
    expect admin().put("/credentials/math", `{"name":"Mathematics"}`).status() == 204
    expect rae.put("/credentials/math", `{"name":"Sums"}`).status() == 403
    expect rae.get("/credentials").json_at("items") == `[{"code":"math","name":"Mathematics"}]`
  })
}
