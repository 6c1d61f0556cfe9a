import keys
import server/scenarios { Reply, wait }
import ./scene { add_staffed_district, admin, sign_up, with_server, wrongful_layoff }

with scenarios
with Keys, KeyChecks = scene.secrets()

const reviews: Str = "/districts/north/reviews"
const received: Str = "/districts/north/grievances"

test "a representative receives a review's grievances, until it's withdrawn" {
  with_server(() => {
    add_staffed_district("north")
    rae = sign_up("rae", :representative, "north")
    wrongful = admin().post(reviews, wrongful_layoff)
    lawful = admin().post(reviews, wrongful_layoff.replace("ann", "cy"))
    expect wrongful.int_at("possible_grievances") == 2 and lawful.int_at("possible_grievances") == 0

    page = rae.get(received)
    expect page.int_at("items.size") == 2
      and page.text_at("items.0.ground") == "contract_keeps_teacher"
    expect page.text_at("items.1.explanation")
      == "ann of north (rank 1, 7,973 days) is laid off, "
        + "but could take the place of bo of north (rank 2, 4,321 days)."
    expect rae.get("{received}?review_id={lawful.int_at("id")}").int_at("items.size") == 0

    expect admin().delete("{reviews}/{wrongful.int_at("id")}").status() == 204
    expect rae.get(received).int_at("items.size") == 0
    expect rae.get("{received}?review_id={wrongful.int_at("id")}").status() == 404
  })
}

fn submit() -> Reply {
  admin().with_header("idempotency-key", "k").post(reviews, wrongful_layoff)
}

fn expect_retry_to_deliver_once() {
  var retry = submit()

  // A request that lost the database may not have freed its key, so the retry is told to wait.
  if retry.status() == 503 {
    expect retry.header("retry-after") == "1"
    wait(1s)
    retry = submit()
  }

  expect retry.status() == 201
  expect admin().get(reviews).int_at("items.size") == 1
  expect admin().get(received).int_at("items.size") == 2
}

test "a retry delivers each grievance once, even if a reply is lost" {
  set_time_limit(5m)
  with_server(() => {
    add_staffed_district("north")
    _ = simulate(only: [:lost_reply], () => submit())
    expect_retry_to_deliver_once()
  })
}

test "a retry delivers each grievance once, even if the first request couldn't free its key" {
  with_server(() => {
    add_staffed_district("north")
    _ = simulate(replay: "stalled(sql_reply, 10), closed_early(sql_reply, 26)", () => submit())
    expect_retry_to_deliver_once()
  })
}
