part of database

// The tables, each followed by the steps that have changed it since. Never edit one of these.

// ## Institutes and members

const create_institute = db.step(
  "create_institute",
  "create table institute (id bigserial primary key, name text not null unique)",
)

// Someone who has left has no institute.
const create_member = db.step(
  "create_member",
  """
    create table member (
      id bigserial primary key,
      name text not null,
      institute_id bigint references institute,
      role text not null check (role in ('member', 'leader')),
      is_author boolean not null,
      token_hash bytea unique,
      constraint leaver_has_no_token check (institute_id is not null or token_hash is null));
    create index member_by_institute on member (institute_id, id)
    """,
)

// A token's source is the leader whom it came from, or null for the coordinator. An older build
// would issue tokens without recording that, so it mustn't start.
const add_token_source = db.step(
  "add_token_source",
  """
    alter table member add token_source_id bigint references member;
    create index member_by_token_source on member (token_source_id)
    """,
).block_rollback()

const create_qualification = db.step(
  "create_qualification",
  """
    create table job (id bigserial primary key, name text not null unique);
    create table qualification (
      member_id bigint not null references member,
      job_id bigint not null references job,
      level text not null check (level in ('trainee', 'qualified')),
      primary key (member_id, job_id))
    """,
)

// Triggers keep each member's history, so no route can forget to. It opens with how everyone
// stands today, as if they always had. A null is someone who has left, or has lost their level.
const create_history = db.step(
  "create_history",
  """
    create table history (began_at timestamptz primary key);
    create table institute_change (
      id bigserial primary key,
      member_id bigint not null references member,
      institute_id bigint references institute,
      made_at timestamptz not null);
    create index institute_change_by_member on institute_change (member_id, id);
    create table level_change (
      id bigserial primary key,
      member_id bigint not null references member,
      job_id bigint not null references job,
      level text check (level in ('trainee', 'qualified')),
      made_at timestamptz not null);
    create index level_change_by_member on level_change (member_id, job_id, id);

    create function record_institute() returns trigger language plpgsql as $$
    begin
      if tg_op = 'INSERT' or new.institute_id is distinct from old.institute_id then
        insert into institute_change (member_id, institute_id, made_at)
        values (new.id, new.institute_id, now());
      end if;
      return null;
    end $$;
    create trigger record_institute after insert or update of institute_id on member
      for each row execute function record_institute();

    create function record_level() returns trigger language plpgsql as $$
    begin
      if tg_op = 'DELETE' then
        insert into level_change (member_id, job_id, level, made_at)
        values (old.member_id, old.job_id, null, now());
      elsif new.level is distinct from old.level then
        insert into level_change (member_id, job_id, level, made_at)
        values (new.member_id, new.job_id, new.level, now());
      end if;
      return null;
    end $$;
    create trigger record_level after insert or update or delete on qualification
      for each row execute function record_level();

    insert into history values (now());
    insert into institute_change (member_id, institute_id, made_at)
      select id, institute_id, '-infinity' from member;
    insert into level_change (member_id, job_id, level, made_at)
      select member_id, job_id, level, '-infinity' from qualification
    """,
)

// ## Periods, shifts and bookings

const create_shift = db.step(
  "create_shift",
  """
    create table period (
      id bigserial primary key,
      name text not null unique,
      starts_at timestamptz not null,
      ends_at timestamptz not null check (ends_at > starts_at),
      opened_at timestamptz);
    create table shift (
      id bigserial primary key,
      period_id bigint not null references period on delete cascade,
      job_id bigint not null references job,
      starts_at timestamptz not null,
      ends_at timestamptz not null check (ends_at > starts_at),
      places integer not null check (places > 0),
      credit numeric(18, 2) not null check (credit >= 0));
    create index shift_by_time on shift (starts_at, id);
    create index shift_by_period on shift (period_id, starts_at, id)
    """,
)

const create_quota = db.step(
  "create_quota",
  """
    alter table period
      add total_credit numeric(18, 2),
      add constraint total_is_set_on_opening check ((total_credit is null) = (opened_at is null));
    create table quota (
      period_id bigint not null references period,
      institute_id bigint not null references institute,
      authors bigint not null check (authors > 0),
      credit numeric(18, 2) not null check (credit >= 0),
      primary key (period_id, institute_id))
    """,
)

const create_booking = db.step(
  "create_booking",
  """
    create table booking (
      shift_id bigint not null references shift,
      member_id bigint not null references member,
      institute_id bigint not null references institute,
      level text not null check (level in ('trainee', 'qualified')),
      primary key (shift_id, member_id));
    create index booking_by_member on booking (member_id, shift_id)
    """,
)

// ## Swaps

// The two references to `shift` are gone, and their cascades with them. See the next step.
const create_swap = db.step(
  "create_swap",
  """
    create table swap (
      id bigserial primary key,
      proposer_id bigint not null references member,
      recipient_id bigint not null references member check (recipient_id <> proposer_id),
      offered_shift_id bigint not null references shift on delete cascade,
      wanted_shift_id bigint references shift on delete cascade,
      status text not null
        check (status in ('pending', 'accepted', 'declined', 'withdrawn', 'lapsed')));
    create unique index swap_is_proposed_once
      on swap (proposer_id, recipient_id, offered_shift_id, coalesce(wanted_shift_id, 0))
      where status = 'pending';
    create index swap_by_proposer on swap (proposer_id, id);
    create index swap_by_recipient on swap (recipient_id, id);
    create index swap_by_offered_shift on swap (offered_shift_id);
    create index swap_by_wanted_shift on swap (wanted_shift_id)
    """,
)

// A swap outlasts its shifts, whose ids are never used again. A pending swap's shifts still have to
// exist, since its members hold them.
const let_swap_outlast_shifts = db.step(
  "let_swap_outlast_shifts",
  """
    alter table swap
      drop constraint swap_offered_shift_id_fkey, drop constraint swap_wanted_shift_id_fkey
    """,
)

// ## Corrections

// A shift's crew is the stints of its latest correction, or its bookings if it has none. An older
// build would go by the bookings alone, so it mustn't start.
const create_correction = db.step(
  "create_correction",
  """
    create table correction (
      id bigserial primary key,
      shift_id bigint not null references shift,
      reason text not null,
      made_at timestamptz not null,
      unique (shift_id, id));
    create table stint (
      correction_id bigint not null,
      shift_id bigint not null,
      member_id bigint not null references member,
      institute_id bigint not null references institute,
      level text not null check (level in ('trainee', 'qualified')),
      starts_at timestamptz not null,
      ends_at timestamptz not null check (ends_at > starts_at),
      credit numeric(18, 2) not null check (credit >= 0),
      primary key (correction_id, member_id, starts_at),
      foreign key (shift_id, correction_id) references correction (shift_id, id));
    create index stint_by_member on stint (member_id, ends_at)
    """,
).block_rollback()

// An older build would show every correction's reason to everyone, so it mustn't start.
const make_reasons_private =
  db.step("make_reasons_private", "select 1 as make_reasons_private").block_rollback()
