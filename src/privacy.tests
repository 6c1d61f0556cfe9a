// Each scene is played twice, with one difference in the records. Those who mustn't know of it call
// every route, and have to be sent the same bytes both times.
import keys
import server/scenarios { Reply, anonymous }
import server/two_worlds
import ./scene { add_staffed_district, admin, sign_up, with_server }

with scenarios
with Keys, KeyChecks = scene.secrets()

fn save_bo(record: Str) -> Reply { admin().put("/districts/north/teachers/bo", record) }

// Bo is still between Ann and Cy. But he was hired on another day, and is due to leave tomorrow, so
// Cy's standing would differ on some earlier and later dates.
test "a member can't tell what a colleague's record says, if it leaves them in the same order" {
  set_time_limit(5m)
  two_worlds.run(with_server, worlds => {
    add_staffed_district("north")
    _ = worlds.secretly(
      owner: sign_up("rae", :representative, "north"),
      outsiders: [sign_up("cy", :member, "north")],
      () => save_bo(
        `{"name":"Bo Diaz","lottery_number":7,"credentials":[{"code":"esl"}],`
          + `"leaves_on":"2027-03-02",`
          + `"appointments":[{"first_day":"2008-09-01","last_day":"2027-06-30"}]}`
      ),
    )

    worlds.also_get([
      "/me/standing?as_of=2027-03-02", "/me/standing?as_of=2028-03-01",
      "/me/standing?as_of=9999-12-31",
    ])
  })
}

test "nobody outside a district can tell what its records say, or that it plans layoffs" {
  set_time_limit(5m)
  two_worlds.run(with_server, worlds => {
    for name in ["north", "south"] { add_staffed_district(name) }
    outsiders = [
      sign_up("sal", :representative, "south"),
      sign_up("bo", :member, "south"),
      anonymous(),
    ]
    _ = worlds.secretly(
      owner: sign_up("rae", :representative, "north"),
      outsiders: outsiders,
      () => {
        _ = save_bo(
          `{"name":"Bo Diaz","credentials":[],"appointments":[{"first_day":"1990-09-01"}]}`
        )
        admin().post("/districts/north/reviews", scene.wrongful_layoff)
      },
    )
  })
}
