// The tables.
import server/db
import server/idempotency_sql

pub type Migrations {}

// At startup the server runs any of these that it hasn't run before. To change a table, add a step
// at the end, and never edit one that has run.
pub Migrations is db.Schema {
  steps = [
    db.app_id("33e913a6db3547a6"),
    idempotency_sql.create_table,
    db.step(
      "create_district",
      """
        create table district (
          code text primary key,
          name text not null,
          allows_displacement boolean not null,
          tie_breakers text[] not null)
        """,
    ),
    db.step(
      "create_account",
      """
        create table account (
          id bigserial primary key,
          name text not null,
          role text not null,
          district_code text references district,
          token_hash bytea unique,
          constraint only_staff_lack_district check ((role = 'staff') = (district_code is null)))
        """,
    ),
    db.step(
      "create_credential",
      """
        create table credential (code text primary key, name text not null)
        """,
    ),
    db.step(
      "create_teacher",
      """
        create table teacher (
          district_code text not null references district,
          code text not null,
          name text not null,
          lottery_number bigint,
          primary key (district_code, code));
        create table appointment (
          district_code text not null,
          teacher_code text not null,
          first_day date not null,
          last_day date check (first_day <= last_day),
          foreign key (district_code, teacher_code) references teacher on delete cascade);
        create index appointment_by_teacher on appointment (district_code, teacher_code);
        create table held_credential (
          district_code text not null,
          teacher_code text not null,
          code text not null references credential,
          valid_from date,
          valid_until date check (valid_from <= valid_until),
          foreign key (district_code, teacher_code) references teacher on delete cascade);
        create index held_credential_by_teacher on held_credential (district_code, teacher_code)
        """,
    ),
    db.step(
      "create_position",
      """
        create table school_position (
          district_code text not null references district,
          code text not null,
          school text not null,
          title text not null,
          requires text[] not null,
          holder text,
          primary key (district_code, code),
          foreign key (district_code, holder) references teacher,
          constraint one_position_each unique (district_code, holder))
        """,
    ),
    db.step(
      "link_members_to_teachers",
      """
        alter table account
          add column teacher_code text,
          add foreign key (district_code, teacher_code) references teacher on delete cascade,
          add constraint one_account_each unique (district_code, teacher_code),
          add constraint only_members_teach check ((role = 'member') = (teacher_code is not null))
        """,
    ),
    db.step(
      "create_review",
      """
        create table review (
          id bigserial primary key,
          district_code text not null references district,
          made_at timestamptz not null default now(),
          effective_on date not null,
          proposal jsonb not null,
          comparison jsonb not null,
          unique (district_code, id))
        """,
    ),
    db.step(
      "create_grievance",
      """
        create table grievance (
          id bigserial primary key,
          district_code text not null,
          review_id bigint not null,
          ground text not null,
          teacher text not null,
          position text,
          colleague text,
          explanation text not null,
          foreign key (district_code, review_id) references review (district_code, id)
            on delete cascade);
        create index grievance_by_district on grievance (district_code, id);
        create index grievance_by_review on grievance (district_code, review_id, id);
        alter table review add column possible_grievances bigint not null default 0
        """,
    ),
    db.step("add_leaving_date", "alter table teacher add column leaves_on date"),
    db.step(
      "create_layoff",
      """
        create table layoff (
          district_code text not null,
          teacher_code text not null,
          first_day date not null,
          last_day date check (first_day <= last_day),
          declined text[],
          primary key (district_code, teacher_code, first_day),
          foreign key (district_code, teacher_code) references teacher on delete cascade)
        """,
    ),
    db.step("add_recall_months", "alter table district add column recall_months bigint"),
    db.step(
      "add_own_school_first",
      "alter table district add column own_school_first boolean not null default false",
    ),
  ]
}
