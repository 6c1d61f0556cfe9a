// Helpers for the tests that run the real server beside an empty database, on a simulated network
// and clock. The clock starts on 2027-03-01.
import json
import keys { FakeKeys }
import server/db { Schema }
import server/scenarios { Reply, TestClient, as_user }
import server/test_db
import ./access { Role }
import ./database
import ./main
import ./rules/comparison { Comparison, Outcome }
import ./rules/grievances { Grievance }
import ./rules/layoff { Layoff }

const admin_token: Str = "the admin's token for tests"

// The test database accepts any client, so its password is empty.
pub fn secrets() -> FakeKeys {
  FakeKeys.with_keys([("DATABASE_URL", "".bytes), ("ADMIN_TOKEN", admin_token.bytes)])
}

pub fn with_server(scene: fn()) { test_db.run(main.main, database.Migrations.steps, scene) }

pub fn with_token(name: Str, token: Str) -> TestClient {
  as_user(name).with_header("authorization", "Bearer {token}")
}

pub fn admin() -> TestClient { with_token("admin", admin_token) }

// A member's name is also their employee number.
pub fn sign_up(name: Str, role: Role, district: Str? = none) -> TestClient {
  var body = json.object().put("name", name).put("role", role)
  if district is some(code) { body = body.put("district", code) }
  if role is :member { body = body.put("teacher", name) }
  id = admin().post("/accounts", body.finish()).int_at("id")
  with_token(name, admin().post("/accounts/{id}/token", "").text_at("token"))
}

pub fn add_district(
  code: Str,
  allows_displacement: Bool = true,
  has_lottery: Bool = true,
  recall_months: Int? = none,
  own_school_first: Bool = false,
) {
  tie_breakers: List<Str> = if has_lottery { ["lower_lottery_number"] } else { [] }
  contract = json.object()
    .put("allows_displacement", allows_displacement)
    .put("tie_breakers", tie_breakers)
    .put("recall_months", recall_months)
    .put("own_school_first", own_school_first)
  body = json.object().put("name", code).object("contract", contract).finish()
  expect admin().put("/districts/{code}", body).status() == 204
}

pub fn add_credentials() {
  for code in ["art", "esl", "math"] {
    expect admin().put("/credentials/{code}", `{"name":"A subject"}`).status() == 204
  }
}

// The teacher has one open appointment. If they're given a position, it requires math.
pub fn add_teacher(
  district: Str,
  code: Str,
  since: Str = "2020-09-01",
  holds: [Str] = ["math"],
  position: Str? = none,
  lottery_number: Int? = none,
  leaves_on: Str? = none,
  layoffs: Str? = none,  // The items of a JSON list.
) {
  form = TeacherForm {
    name: "{code} of {district}",
    lottery_number,
    leaves_on,
    appointments: [Since { first_day: since }],
    credentials: holds.map(held => Held { code: held }),
    layoffs: layoffs.map(items => {
      json.try_decode<List<Layoff>>("[{items}]") else panic("not a list of layoffs")
    }),
  }

  expect admin().put("/districts/{district}/teachers/{code}", json.encode(form)).status() == 204
  if position is some(held) {
    expect put_position(district, held, ["math"], code).status() == 204
  }
}

// A none is left out, and not sent as null. Otherwise the access test would copy this request in
// place of a fuller one.
data TeacherForm is json.Json {
  name: Text,
  lottery_number: Int?,
  leaves_on: Text?,
  appointments: List<Since>,
  credentials: List<Held>,
  layoffs: List<Layoff>?,
}

data Since { first_day: Text }
data Held { code: Text }

pub fn put_position(
  district: Str,
  code: Str,
  requires: [Str],
  holder: Str?,
  school: Str? = none,
) -> Reply {
  body = json.object()
    .put("school", school else "{district} High")
    .put("title", "Teacher")
    .put("requires", requires)
    .put("holder", holder)
  admin().put("/districts/{district}/positions/{code}", body.finish())
}

// If math-1 is cut, Ann displaces Bo, who displaces Cy. The vacancy suits none of them.
pub fn add_staffed_district(district: Str) {
  add_credentials()
  add_district(district)
  add_teacher(district, "cy", since: "2027-01-01", holds: ["art"])
  add_teacher(district, "ann", since: "2005-09-01", holds: ["math"])
  add_teacher(district, "bo", since: "2015-09-01", holds: ["math", "art"])
  expect put_position(district, "math-1", ["math"], "ann").status() == 204
  expect put_position(district, "math-2", ["math"], "bo").status() == 204
  expect put_position(district, "art-1", ["art"], "cy").status() == 204
  expect put_position(district, "esl-1", ["esl", "math"], none).status() == 204
}

// For that district, this lays off Ann when the contract would lay off Cy.
pub const wrongful_layoff: Str = `{"effective_on":"2027-06-30","cuts":["math-1"],"layoffs":["ann"]}`

// ## Reading back a review
// In each, `review` is the reply to the proposal.

pub fn saved_review(district: Str, review: Reply) -> Reply {
  admin().get("/districts/{district}/reviews/{review.int_at("id")}")
}

pub fn outcomes(district: Str, review: Reply) -> List<Outcome> {
  json.decode<Comparison>(saved_review(district, review).json_at("comparison")).outcomes
}

// What the contract does with each teacher. One who stays is listed only if the district disagrees.
pub fn by_contract(district: Str, review: Reply) -> List<Text> {
  outcomes(district, review).map(one => match one.by_contract {
    :takes_vacancy(vacancy) => "{one.teacher.code} takes {vacancy.position}"
    :displaces(taken) => "{one.teacher.code} displaces {taken.colleague} from {taken.position}"
    else => "{one.teacher.code} {one.by_contract}"
  })
}

// ## The district "east", where everyone teaches math

pub fn add_east(
  has_lottery: Bool = false,
  recall_months: Int? = none,
  own_school_first: Bool = false,
) {
  add_credentials()
  add_district(
    "east",
    has_lottery: has_lottery,
    recall_months: recall_months,
    own_school_first: own_school_first,
  )
}

pub const on_layoff: Str = `{"first_day":"2027-07-01"}`
pub const declined_v1: Str = `{"first_day":"2027-07-01","declined":["V1"]}`

pub fn add_vacancies_to_east() {
  expect put_position("east", "V1", ["math"], none).status() == 204
  expect put_position("east", "V2", ["art"], none).status() == 204
}

pub fn propose_in_east(cuts: [Str], layoffs: [Str], effective_on: Str = "2027-09-01") -> Reply {
  body = json.object().put("effective_on", effective_on).put("cuts", cuts).put("layoffs", layoffs)
  admin().post("/districts/east/reviews", body.finish())
}

pub fn grievances_in_east(review: Reply) -> List<Grievance> {
  page = admin().get("/districts/east/grievances?review_id={review.int_at("id")}")
  json.decode<List<Grievance>>(page.json_at("items"))
}

// Each as its teacher, its ground, and any colleague and position.
pub fn grounds_in_east(review: Reply) -> List<Text> {
  grievances_in_east(review).map(one => {
    "{one.teacher} {one.ground.name} {one.colleague else "-"} {one.position else "-"}"
  })
}
