import tasks
import server/access_test { Customer }
import server/scenarios { wait }
import server/test_db
import ./scene {
  add_staffed_district, add_teacher, admin, put_position, sign_up, with_server, wrongful_layoff,
}

with scenarios
with Keys, KeyChecks = scene.secrets()

const full_proposal: Text = `{"effective_on":"2027-06-30","cuts":["math-1","art-1"],`
  + `"layoffs":["bo","cy"],"reassignments":[{"teacher":"ann","position":"math-2"}],`
  + `"hires":[{"position":"esl-1","teacher":"di"},{"position":"spare","teacher":null}]}`

const laid_off_twice: Text = `{"name":"Di Ruiz","appointments":[],"credentials":[],`
  + `"leaves_on":"2030-06-30","layoffs":[`
  + `{"first_day":"2025-07-01","last_day":"2025-08-31"},`
  + `{"first_day":"2026-07-01","declined":["art-1","esl-1"]}]}`

fn set_up_district(name: Str) -> Customer {
  add_staffed_district(name)
  scene.add_district(name, recall_months: 24)
  add_teacher(name, "{name}-member", since: "2020-09-01", holds: ["math"])

  // These come first in their lists. Without them both districts' pages would have the same cursor,
  // which would look like a leak.
  add_teacher(name, "0-{name}", since: "2020-09-01", holds: [])
  expect put_position(name, "0-{name}", [], "0-{name}").status() == 204

  di = laid_off_twice.replace("Ruiz", "of {name}")
  expect admin().put("/districts/{name}/teachers/di", di).status() == 204
  expect put_position(name, "spare", [], none).status() == 204
  for body in [wrongful_layoff, full_proposal] {
    expect admin().post("/districts/{name}/reviews", body).status() == 201
  }

  representative = sign_up("{name}-representative", :representative, name)
  member = sign_up("{name}-member", :member, name)
  Customer {
    people: [representative, member],
    staff: [admin(), sign_up("clerk", :staff)],
    staff_only: ["/accounts/*", "POST PUT DELETE /*"],
    refused: [(member, "/* except /me/standing /credentials /districts /healthz")],
    never_sees: [([member], "select name from teacher where code <> {name} || '-member'")],
  }
}

// This finds each route by itself, including any that are added later.
test "each route keeps districts and roles apart" {
  set_time_limit(10m)
  access_test.run(
    with_server,
    set_up_district,
    [:shared("GET /credentials")],
    read_rows: test_db.rows,
  )
}

// Whatever the proofs say is refused, these are the requests that have to work.
test "a representative reads all of their own district, and can't tell that another exists" {
  with_server(() => {
    for name in ["north", "south"] { add_staffed_district(name) }
    expect admin().post("/districts/north/reviews", wrongful_layoff).status() == 201
    (rae, sal) =
      (sign_up("rae", :representative, "north"), sign_up("sal", :representative, "south"))
    ann = sign_up("ann", :member, "north")
    for path in [
      "teachers", "teachers/ann", "teachers/ann/standing", "positions", "seniority", "reviews",
      "reviews/1", "grievances", "recall",
    ] {
      expect rae.get("/districts/north/{path}").status() == 200
      expect ann.get("/districts/north/{path}").status() == 403
      (other, missing) = (sal.get("/districts/north/{path}"), sal.get("/districts/nowhere/{path}"))
      expect other.status() == 404 and missing.status() == 404 and other.body == missing.body
    }
  })
}

// Ann's token ends while her request's body is still on its way.
fn status_when_cut_off(role: Role, method: Str, path: Str, is_removed: Bool) -> Int {
  ann = sign_up("ann", role, if role is :staff { none } else { "north" }).with_slow_body(2s)
  account = "/accounts/{admin().get("/accounts").int_at("items.0.id")}"
  (reply, _) = tasks.all(
    () => ann.call(method, path, `{       }`),
    () => {
      wait(1s)
      if is_removed { admin().delete(account) } else { admin().post("{account}/token", "") }
    },
  )

  _ = admin().delete(account)
  reply.status()
}

test "no route serves a request whose token ended after it began" {
  set_time_limit(5m)
  is_removed = each(true, false)
  with_server(() => {
    add_staffed_district("north")
    var not_refused = List<Text>(), tried = 0
    for (method, pattern) in scenarios.served_routes() {
      path = scenarios.fill_in_path(pattern.replace(":district", "north"), ["0"])[0]
      roles: List<Role> = match pattern {
        "/healthz" => []
        "/me/standing" => [:member]
        _ if method == "GET" and pattern != "/accounts" => [:staff, :representative]
        else => [:staff]
      }

      for role in roles {
        tried += 1
        if status_when_cut_off(role, method, path, is_removed) != 401 {
          not_refused.push("{role.name}: {method} {pattern}")
        }
      }
    }

    expect not_refused == [] and tried > 0
  })
}
