// The tables, and the rules that the database checks before each commit.
import server/db
import server/db_rules
import server/idempotency_sql

pub type Migrations {}

// At startup the server runs any of these that it hasn't run before. To change a table, add a step
// at the end, and never edit one that has run.
pub Migrations is db.Schema {
  steps = [
    db.app_id("2dd9995fc76a2ca9"),
    idempotency_sql.create_table,
    db.step(
      "create_institute",
      "create table institute (id bigserial primary key, name text not null unique)",
    ),
    db.step(
      "create_member",
      """
        create table member (
          id bigserial primary key,
          name text not null,
          institute_id bigint references institute,
          role text not null check (role in ('member', 'leader')),
          is_author boolean not null,
          token_hash bytea unique,
          constraint leaver_has_no_token check (institute_id is not null or token_hash is null));
        create index member_by_institute on member (institute_id, id)
        """,
    ),
    db.step(
      "create_qualification",
      """
        create table job (id bigserial primary key, name text not null unique);
        create table qualification (
          member_id bigint not null references member,
          job_id bigint not null references job,
          level text not null check (level in ('trainee', 'qualified')),
          primary key (member_id, job_id))
        """,
    ),
    db.step(
      "create_shift",
      """
        create table period (
          id bigserial primary key,
          name text not null unique,
          starts_at timestamptz not null,
          ends_at timestamptz not null check (ends_at > starts_at),
          opened_at timestamptz);
        create table shift (
          id bigserial primary key,
          period_id bigint not null references period on delete cascade,
          job_id bigint not null references job,
          starts_at timestamptz not null,
          ends_at timestamptz not null check (ends_at > starts_at),
          places integer not null check (places > 0),
          credit numeric(18, 2) not null check (credit >= 0));
        create index shift_by_time on shift (starts_at, id);
        create index shift_by_period on shift (period_id, starts_at, id)
        """,
    ),
    db.step(
      "create_quota",
      """
        alter table period
          add total_credit numeric(18, 2),
          add constraint total_is_set_on_opening check ((total_credit is null) = (opened_at is null));
        create table quota (
          period_id bigint not null references period,
          institute_id bigint not null references institute,
          authors bigint not null check (authors > 0),
          credit numeric(18, 2) not null check (credit >= 0),
          primary key (period_id, institute_id))
        """,
    ),
    db_rules.always(
      "quotas_add_up",
      "period",
      "total_credit is not distinct from (select sum(credit) from quota where period_id = period.id)",
    ),
    db_rules.on_update("period_opens_once", "period", "old.opened_at is null"),
    db_rules.on_update("quota_is_fixed", "quota", "false"),
    db_rules.on_delete("quota_is_kept", "quota", "false"),
  ]
}
