import keys
import tasks
import server/scenarios
import ./scene { add_credentials, add_district, add_teacher, admin, put_position, with_server }

with scenarios
with Keys, KeyChecks = scene.secrets()

fn with_ann(steps: fn()) {
  with_server(() => {
    add_credentials()
    add_district("north")
    add_teacher("north", "ann", since: "2010-09-01", holds: ["math"])
    steps()
  })
}

test "a position is entered, vacated and removed, and its holder can't be removed before then" {
  with_ann(() => {
    expect put_position("north", "p1", ["math", "esl", "math"], "ann").status() == 204
    expect admin().get("/districts/north/positions").json_at("items")
      == `[{"code":"p1","school":"north High","title":"Teacher","requires":["math","esl"],"holder":"ann"}]`
    expect admin().delete("/districts/north/teachers/ann").text_at("code") == "holds_position"

    expect put_position("north", "p1", [], none).status() == 204
    expect admin().delete("/districts/north/teachers/ann").status() == 204
    expect admin().delete("/districts/north/positions/p1").status() == 204
    expect admin().get("/districts/north/positions").int_at("items.size") == 0
  })
}

test "a position needs known credentials, and a holder from its district or a null" {
  with_ann(() => {
    add_district("south")
    expect put_position("north", "p1", ["latin"], none).text_at("code") == "unknown_credential"
    expect put_position("south", "p1", [], "ann").text_at("code") == "unknown_teacher"
    no_holder = `{"school":"Elm","title":"Teacher","requires":[]}`
    expect admin().put("/districts/north/positions/p1", no_holder).status() == 400
  })
}

test "when two positions are given to one teacher at once, only one is saved" {
  with_ann(() => {
    statuses = tasks.map_index(2, i => put_position("north", "p{i}", [], "ann").status())
    expect statuses.sorted() == [204, 409]
  })
}
