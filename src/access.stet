// Who is calling, and which rows they may reach. A statement takes each table from one of these
// functions, so a handler can't forget the rule.

import error
import json { Json }
import keys
import sql { Everyone, Row, Rows, Writable }
import server/auth
import server/db { Tx }
import server/http { SignedIn, Staff }
import server/tables
import server/verbs
import ./rules/names { Code }

// ## Signing in

// In order of rank, since the library knows a role by its number.
pub type Role = member | representative | staff
pub Role is Json
pub Role is Row

// Who sent a request, and with which token. The admin's has no hash.
pub type Login { account: Text, token_hash: [u8; 32]? }

data TokenOwner is Row { id: Int, role: Role }

// The admin's token is a setting, and has no account. Every other is stored, as its hash.
pub fn sign_in(request: http.SignInRequest, admin_token: keys.Key) -> auth.SignIn<Login> {
  proof = auth.verify_key("ADMIN_TOKEN", request.bearer(), admin_token) catch e {
    return auth.key_unavailable(e)
  }

  if proof is not none {
    admin = Login { account: "admin", token_hash: none }
    return auth.by_proof_lookup_with_id(
      proof,
      _ => :found(admin, Int(Role.staff)),
      login => login.account,
    )
  }

  auth.by_hash_with_id(
    request.bearer(),
    hash => {
      owner = Accounts.whole().find_by_token<TokenOwner>("token_hash", hash) else return :unknown
      :found(Login { account: "{owner.id}", token_hash: hash }, Int(owner.role))
    },
    login => login.account,
  )
}

// ## Callers
// A request signs in before its body arrives, and its token may have ended since. So each caller's
// `admit` looks at their account again, in the transaction that does the work.

// Anyone with a token.
pub check User { by: SignedIn<Login> }

// Union staff, who may change the union's tables.
pub check Clerk { by: Staff<Login> }

// Permission to read one district's records.
pub check District { pub code: Code }

// Union staff, who may change the records of the district in the path.
pub check Editor { pub district: District }

// Union staff, or a representative of the district in the path.
pub check Officer { pub district: District }

// A teacher. Their rank depends on all of their district's records, but they mustn't be shown
// those, so package.stet says who may ask for them.
pub check Member { district: District, pub teacher: Code }

pub fn Member.whole_district(self) -> District { @district }

pub User is verbs.Caller<Login> {
  checks = ["live token"]
  may_write = false

  fn admit(take by: SignedIn<Login>, _given: (), edit tx: Tx) -> User {
    _ = membership(edit tx, by)
    User { by }
  }
}

pub Clerk is verbs.Caller<Login> {
  checks = ["live token", "staff"]

  fn admit(take by: Staff<Login>, _given: (), edit tx: Tx) -> Clerk {
    _ = membership(edit tx, http.caller_of_staff(by))
    Clerk { by }
  }
}

data InDistrict { district: Code }

pub Editor is verbs.Caller<Login> {
  checks = ["live token", "staff"]

  fn admit(take by: Staff<Login>, given: InDistrict, edit tx: Tx) -> Editor {
    claim if succeeds { result.district.code == given.district }

    _ = membership(edit tx, http.caller_of_staff(by))
    Editor { district: find_district(edit tx, given.district) }
  }
}

pub Officer is verbs.Caller<Login> {
  checks = ["live token", "representative"]
  role = Int(Role.representative)
  may_write = false

  fn admit(take by: SignedIn<Login>, given: InDistrict, edit tx: Tx) -> Officer {
    claim if succeeds { result.district.code == given.district }
    claim if succeeds and by.role != Int(Role.staff) {
      by.role == Int(Role.representative) and any membership(_, user) returned own {
        user.id == by.id and own.district_code == some(result.district.code)
      }
    }

    own = membership(edit tx, by)
    if by.role == Int(Role.staff) {
      return Officer { district: find_district(edit tx, given.district) }
    }

    if by.role != Int(Role.representative) { fail error.forbidden() }
    if own.district_code != given.district { fail error.not_found() }
    Officer { district: District { code: given.district } }
  }
}

pub Member is verbs.Caller<Login> {
  checks = ["live token", "member"]
  may_write = false

  fn admit(take by: SignedIn<Login>, _given: (), edit tx: Tx) -> Member {
    claim if succeeds {
      by.role == Int(Role.member) and any membership(_, user) returned own {
        user.id == by.id
          and own.district_code == some(result.district.code)
          and own.teacher_code == some(result.teacher)
      }
    }

    if by.role != Int(Role.member) { fail error.forbidden("Only a member has a standing.") }
    own = membership(edit tx, by)
    Member {
      district: District { code: own.district_code else panic("a member has a district") },
      teacher: own.teacher_code else panic("a member is a teacher"),
    }
  }
}

data Membership is Row { district_code: Code?, teacher_code: Code? }

// What the user's own account is for. It fails if their token has ended.
fn membership(edit tx: Tx, user: SignedIn<Login>) -> Membership {
  hash = user.id.token_hash else return Membership { district_code: none, teacher_code: none }
  own = Accounts.readable(user.owner())
  tx.one<Membership>("select * from {own} where token_hash = {hash}")
    else fail error.new(401, "That token has ended.")
}

fn find_district(edit tx: Tx, code: Code) -> District {
  _ = error.found(
    tx.one<Code>("select code from {Districts.rows().read_only()} where code = {code}")
  )
  District { code }
}

// ## The union's tables

pub type Accounts {}

Accounts is tables.OfMember {
  name = "account"
  member_column = "id"
}

pub fn accounts(clerk: Clerk) -> Writable<Accounts, Everyone> {
  Accounts.whole().for_staff(clerk.by)
}

pub type Districts {}
Districts is tables.Shared { name = "district" }

pub fn districts(_: Clerk) -> Writable<Districts, Everyone> { Districts.rows() }

// Staff see every district, and others only their own.
pub fn visible_districts(user: User) -> Rows<Districts> {
  if user.by.role == Int(Role.staff) { return Districts.rows().read_only() }
  own = Accounts.readable(user.by.owner())
  Districts.rows().where("code in (select account.district_code from {own})").read_only()
}

pub type Credentials {}
Credentials is tables.Shared { name = "credential" }

pub fn credentials() -> Rows<Credentials> { Credentials.rows().read_only() }

pub fn editable_credentials(_: Clerk) -> Writable<Credentials, Everyone> { Credentials.rows() }

// ## A district's tables
// A District can read its own rows of each, and an Editor can change them.

fn District.rows<T: tables.Shared>(self) -> Writable<T, Everyone> {
  T.rows().restrict_to("district_code = {@code}")
}

pub fn District.contract(self) -> Rows<Districts> {
  Districts.rows().where("code = {@code}").read_only()
}

pub type Teachers {}
Teachers is tables.Shared { name = "teacher" }
pub fn District.teachers(self) -> Rows<Teachers> { @rows<Teachers>().read_only() }
pub fn Editor.teachers(self) -> Writable<Teachers, Everyone> { @district.rows() }

pub type Appointments {}
Appointments is tables.Shared { name = "appointment" }
pub fn District.appointments(self) -> Rows<Appointments> { @rows<Appointments>().read_only() }
pub fn Editor.appointments(self) -> Writable<Appointments, Everyone> { @district.rows() }

pub type HeldCredentials {}
HeldCredentials is tables.Shared { name = "held_credential" }

pub fn District.held_credentials(self) -> Rows<HeldCredentials> {
  @rows<HeldCredentials>().read_only()
}

pub fn Editor.held_credentials(self) -> Writable<HeldCredentials, Everyone> { @district.rows() }

pub type Layoffs {}
Layoffs is tables.Shared { name = "layoff" }
pub fn District.layoffs(self) -> Rows<Layoffs> { @rows<Layoffs>().read_only() }
pub fn Editor.layoffs(self) -> Writable<Layoffs, Everyone> { @district.rows() }

pub type Positions {}
Positions is tables.Shared { name = "school_position" }
pub fn District.positions(self) -> Rows<Positions> { @rows<Positions>().read_only() }
pub fn Editor.positions(self) -> Writable<Positions, Everyone> { @district.rows() }

pub type Reviews {}
Reviews is tables.Shared { name = "review" }
pub fn District.reviews(self) -> Rows<Reviews> { @rows<Reviews>().read_only() }
pub fn Editor.reviews(self) -> Writable<Reviews, Everyone> { @district.rows() }

pub type Grievances {}
Grievances is tables.Shared { name = "grievance" }
pub fn District.grievances(self) -> Rows<Grievances> { @rows<Grievances>().read_only() }
pub fn Editor.grievances(self) -> Writable<Grievances, Everyone> { @district.rows() }
