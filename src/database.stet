// The tables, and the rules that the database checks before each commit.
import server/db
import server/db_rules
import server/idempotency_sql

pub type Migrations {}

// At startup the server runs any of these that it hasn't run before. To change a table, add a step
// at the end, and never edit one that has run.
pub Migrations is db.Schema {
  steps = [
    db.app_id("2dd9995fc76a2ca9"),
    idempotency_sql.create_table,
    db.step(
      "create_institute",
      "create table institute (id bigserial primary key, name text not null unique)",
    ),
    db.step(
      "create_member",
      """
        create table member (
          id bigserial primary key,
          name text not null,
          institute_id bigint references institute,
          role text not null check (role in ('member', 'leader')),
          is_author boolean not null,
          token_hash bytea unique,
          constraint leaver_has_no_token check (institute_id is not null or token_hash is null));
        create index member_by_institute on member (institute_id, id)
        """,
    ),
    db.step(
      "create_qualification",
      """
        create table job (id bigserial primary key, name text not null unique);
        create table qualification (
          member_id bigint not null references member,
          job_id bigint not null references job,
          level text not null check (level in ('trainee', 'qualified')),
          primary key (member_id, job_id))
        """,
    ),
    db.step(
      "create_shift",
      """
        create table period (
          id bigserial primary key,
          name text not null unique,
          starts_at timestamptz not null,
          ends_at timestamptz not null check (ends_at > starts_at),
          opened_at timestamptz);
        create table shift (
          id bigserial primary key,
          period_id bigint not null references period on delete cascade,
          job_id bigint not null references job,
          starts_at timestamptz not null,
          ends_at timestamptz not null check (ends_at > starts_at),
          places integer not null check (places > 0),
          credit numeric(18, 2) not null check (credit >= 0));
        create index shift_by_time on shift (starts_at, id);
        create index shift_by_period on shift (period_id, starts_at, id)
        """,
    ),
    db.step(
      "create_quota",
      """
        alter table period
          add total_credit numeric(18, 2),
          add constraint total_is_set_on_opening check ((total_credit is null) = (opened_at is null));
        create table quota (
          period_id bigint not null references period,
          institute_id bigint not null references institute,
          authors bigint not null check (authors > 0),
          credit numeric(18, 2) not null check (credit >= 0),
          primary key (period_id, institute_id))
        """,
    ),
    db_rules.always(
      "quotas_add_up",
      "period",
      "total_credit is not distinct from (select sum(credit) from quota where period_id = period.id)",
    ),
    db_rules.on_update("period_opens_once", "period", "old.opened_at is null"),
    db_rules.on_update("quota_is_fixed", "quota", "false"),
    db_rules.on_delete("quota_is_kept", "quota", "false"),
    db.step(
      "create_booking",
      """
        create table booking (
          shift_id bigint not null references shift,
          member_id bigint not null references member,
          institute_id bigint not null references institute,
          level text not null check (level in ('trainee', 'qualified')),
          primary key (shift_id, member_id));
        create index booking_by_member on booking (member_id, shift_id)
        """,
    ),
    db_rules.always(
      "crew_fits",
      "shift",
      "places >= (select count(*) from booking where shift_id = shift.id)",
    ),
    db_rules.always(
      "trainee_is_paired",
      "shift",
      """
        not exists (select 1 from booking where shift_id = shift.id and level = 'trainee')
          or exists (select 1 from booking where shift_id = shift.id and level = 'qualified')
        """,
    ),
    db_rules.on_insert(
      "one_shift_at_a_time",
      "booking",
      """
        not exists (
          select 1 from booking held
          join shift other on other.id = held.shift_id
          join shift added on added.id = new.shift_id
          where held.member_id = new.member_id and other.id <> added.id
            and other.starts_at < added.ends_at and other.ends_at > added.starts_at)
        """,
    ),

    // Together these keep earned credit where it is.
    db_rules.on_update(
      "held_shift_is_fixed",
      "shift",
      "not exists (select 1 from booking where shift_id = old.id)",
    ),
    db_rules.on_insert(
      "booking_begins_before_start",
      "booking",
      "(select starts_at from shift where id = new.shift_id) > now()",
    ),
    db_rules.on_update(
      "booking_changes_before_start",
      "booking",
      """
        new.shift_id = old.shift_id and new.member_id = old.member_id
          and (select starts_at from shift where id = old.shift_id) > now()
        """,
    ),
    db_rules.on_delete(
      "booking_ends_before_start",
      "booking",
      "(select starts_at from shift where id = old.shift_id) > now()",
    ),

    // `trainee_is_paired` goes by each booking's level, so these keep that true to its member's.
    db_rules.on_insert(
      "booking_has_members_level",
      "booking",
      """
        new.level = (
          select qualification.level from qualification
          join shift on shift.job_id = qualification.job_id
          where shift.id = new.shift_id and qualification.member_id = new.member_id)
        """,
    ),
    db_rules.on_update(
      "booking_keeps_members_level",
      "booking",
      """
        new.level = (
          select qualification.level from qualification
          join shift on shift.job_id = qualification.job_id
          where shift.id = new.shift_id and qualification.member_id = new.member_id)
        """,
    ),
    db_rules.on_update(
      "new_level_reaches_bookings",
      "qualification",
      """
        not exists (
          select 1 from booking join shift on shift.id = booking.shift_id
          where booking.member_id = new.member_id and shift.job_id = new.job_id
            and shift.starts_at > now() and booking.level <> new.level)
        """,
    ),
    db_rules.on_delete(
      "revoking_ends_bookings",
      "qualification",
      """
        not exists (
          select 1 from booking join shift on shift.id = booking.shift_id
          where booking.member_id = old.member_id and shift.job_id = old.job_id
            and shift.starts_at > now())
        """,
    ),
    db.step(
      "create_swap",
      """
        create table swap (
          id bigserial primary key,
          proposer_id bigint not null references member,
          recipient_id bigint not null references member check (recipient_id <> proposer_id),
          offered_shift_id bigint not null references shift on delete cascade,
          wanted_shift_id bigint references shift on delete cascade,
          status text not null
            check (status in ('pending', 'accepted', 'declined', 'withdrawn', 'lapsed')));
        create unique index swap_is_proposed_once
          on swap (proposer_id, recipient_id, offered_shift_id, coalesce(wanted_shift_id, 0))
          where status = 'pending';
        create index swap_by_proposer on swap (proposer_id, id);
        create index swap_by_recipient on swap (recipient_id, id);
        create index swap_by_offered_shift on swap (offered_shift_id);
        create index swap_by_wanted_shift on swap (wanted_shift_id)
        """,
    ),
    db_rules.on_update("swap_is_answered_once", "swap", "old.status = 'pending'"),

    // Quotas are written only as their period opens, and from that moment's rosters and shifts.
    db_rules.always(
      "quotas_are_in_proportion",
      "period",
      """
        not exists (
          select 1 from quota where period_id = period.id
            and abs(credit * (select sum(authors) from quota where period_id = period.id)
                - period.total_credit * authors)
              >= 0.01 * (select sum(authors) from quota where period_id = period.id))
        """,
    ),
    db_rules.on_insert("period_begins_as_draft", "period", "new.opened_at is null"),
    db_rules.on_insert(
      "quota_comes_with_opening",
      "quota",
      "(select opened_at from period where id = new.period_id) = now()",
    ),
    db_rules.on_update(
      "opening_counts_credit",
      "period",
      """
        new.opened_at is null or new.total_credit = (
          select sum(credit * places) from shift where period_id = new.id and starts_at > now())
        """,
    ),
    db_rules.on_update(
      "opening_counts_authors",
      "period",
      """
        new.opened_at is null or not exists (
          select 1 from institute
          where (select count(*) from member where institute_id = institute.id and is_author)
            <> coalesce(
              (select authors from quota where period_id = new.id and institute_id = institute.id), 0))
        """,
    ),

    // Until its shift starts, a booking names its member's institute. Someone who has left has
    // none, so they can't hold an upcoming shift.
    db_rules.on_insert(
      "booking_has_members_institute",
      "booking",
      "new.institute_id = (select institute_id from member where id = new.member_id)",
    ),
    db_rules.on_update(
      "booking_keeps_members_institute",
      "booking",
      "new.institute_id = (select institute_id from member where id = new.member_id)",
    ),
    db_rules.on_update(
      "moving_or_leaving_reaches_bookings",
      "member",
      """
        new.institute_id is not distinct from old.institute_id or not exists (
          select 1 from booking join shift on shift.id = booking.shift_id
          where booking.member_id = new.id and shift.starts_at > now()
            and booking.institute_id is distinct from new.institute_id)
        """,
    ),
    db_rules.on_insert(
      "booking_is_in_open_period",
      "booking",
      """
        exists (
          select 1 from shift join period on period.id = shift.period_id
          where shift.id = new.shift_id and period.opened_at is not null)
        """,
    ),

    // The rules on bookings read a shift's start and a qualification's key as they are at the
    // commit, so changing those in the same transaction would get around them.
    db_rules.on_update("started_shift_is_fixed", "shift", "old.starts_at > now()"),
    db_rules.on_delete(
      "started_shift_is_kept",
      "shift",
      """
        old.starts_at > now()
          or not exists (select 1 from period where id = old.period_id and opened_at is not null)
        """,
    ),
    db_rules.on_update(
      "qualification_stays_put",
      "qualification",
      "new.member_id = old.member_id and new.job_id = old.job_id",
    ),

    // Each giver holds their place for as long as a swap is pending, and the taker holds it instead
    // once it's accepted. So the commit that accepts a swap is the one that moves both its sides.
    db_rules.on_insert("swap_begins_pending", "swap", "new.status = 'pending'"),
    db_rules.on_update(
      "swap_keeps_its_terms",
      "swap",
      """
        new.proposer_id = old.proposer_id and new.recipient_id = old.recipient_id
          and new.offered_shift_id = old.offered_shift_id
          and new.wanted_shift_id is not distinct from old.wanted_shift_id
        """,
    ),
    db_rules.always(
      "pending_swap_has_its_places",
      "swap",
      """
        status <> 'pending' or (
          exists (
            select 1 from booking
            where shift_id = swap.offered_shift_id and member_id = swap.proposer_id)
          and (wanted_shift_id is null or exists (
            select 1 from booking
            where shift_id = swap.wanted_shift_id and member_id = swap.recipient_id)))
        """,
    ),
    db_rules.on_update(
      "acceptance_moves_offered_shift",
      "swap",
      """
        new.status <> 'accepted' or (
          select bool_and(member_id = new.recipient_id) from booking
          where shift_id = new.offered_shift_id and member_id in (new.proposer_id, new.recipient_id))
        """,
    ),
    db_rules.on_update(
      "acceptance_moves_wanted_shift",
      "swap",
      """
        new.status <> 'accepted' or new.wanted_shift_id is null or (
          select bool_and(member_id = new.proposer_id) from booking
          where shift_id = new.wanted_shift_id and member_id in (new.proposer_id, new.recipient_id))
        """,
    ),

    // Whoever issued a token may still know it, so it never gains another institute or a higher
    // role than it had.
    db_rules.on_update(
      "token_gains_no_rights",
      "member",
      """
        new.token_hash is null or new.token_hash is distinct from old.token_hash
          or (new.institute_id = old.institute_id and new.role in (old.role, 'member'))
        """,
    ),

    // A token's source is the leader whom it came from, or null for the coordinator. An older build
    // would issue tokens without recording that, so it mustn't start.
    db.step(
      "add_token_source",
      """
        alter table member add token_source_id bigint references member;
        create index member_by_token_source on member (token_source_id)
        """,
    ).block_rollback(),
    db_rules.always(
      "token_source_still_leads",
      "member",
      """
        token_hash is null or token_source_id is null or exists (
          select 1 from member source
          where source.id = member.token_source_id and source.role = 'leader'
            and source.institute_id = member.institute_id)
        """,
    ),

    // This isn't a check constraint, which would stop an older, longer shift from being repriced.
    db_rules.on_insert(
      "new_shift_is_short_enough",
      "shift",
      "new.ends_at - new.starts_at <= interval '192 hours'",
    ),

    // A swap outlasts its shifts, whose ids are never used again. A pending swap's shifts still
    // have to exist, since its members hold them.
    db.step(
      "let_swap_outlast_shifts",
      """
        alter table swap
          drop constraint swap_offered_shift_id_fkey, drop constraint swap_wanted_shift_id_fkey
        """,
    ),
    db_rules.on_delete("swap_is_kept", "swap", "false"),

    // Triggers keep each member's history, so no route can forget to. It opens with how everyone
    // stands today, as if they always had. A null is someone who has left, or has lost their level.
    db.step(
      "create_history",
      """
        create table history (began_at timestamptz primary key);
        create table institute_change (
          id bigserial primary key,
          member_id bigint not null references member,
          institute_id bigint references institute,
          made_at timestamptz not null);
        create index institute_change_by_member on institute_change (member_id, id);
        create table level_change (
          id bigserial primary key,
          member_id bigint not null references member,
          job_id bigint not null references job,
          level text check (level in ('trainee', 'qualified')),
          made_at timestamptz not null);
        create index level_change_by_member on level_change (member_id, job_id, id);

        create function record_institute() returns trigger language plpgsql as $$
        begin
          if tg_op = 'INSERT' or new.institute_id is distinct from old.institute_id then
            insert into institute_change (member_id, institute_id, made_at)
            values (new.id, new.institute_id, now());
          end if;
          return null;
        end $$;
        create trigger record_institute after insert or update of institute_id on member
          for each row execute function record_institute();

        create function record_level() returns trigger language plpgsql as $$
        begin
          if tg_op = 'DELETE' then
            insert into level_change (member_id, job_id, level, made_at)
            values (old.member_id, old.job_id, null, now());
          elsif new.level is distinct from old.level then
            insert into level_change (member_id, job_id, level, made_at)
            values (new.member_id, new.job_id, new.level, now());
          end if;
          return null;
        end $$;
        create trigger record_level after insert or update or delete on qualification
          for each row execute function record_level();

        insert into history values (now());
        insert into institute_change (member_id, institute_id, made_at)
          select id, institute_id, '-infinity' from member;
        insert into level_change (member_id, job_id, level, made_at)
          select member_id, job_id, level, '-infinity' from qualification
        """,
    ),

    // A shift's crew is the stints of its latest correction, or its bookings if it has none. An
    // older build would go by the bookings alone, so it mustn't start.
    db.step(
      "create_correction",
      """
        create table correction (
          id bigserial primary key,
          shift_id bigint not null references shift,
          reason text not null,
          made_at timestamptz not null,
          unique (shift_id, id));
        create table stint (
          correction_id bigint not null,
          shift_id bigint not null,
          member_id bigint not null references member,
          institute_id bigint not null references institute,
          level text not null check (level in ('trainee', 'qualified')),
          starts_at timestamptz not null,
          ends_at timestamptz not null check (ends_at > starts_at),
          credit numeric(18, 2) not null check (credit >= 0),
          primary key (correction_id, member_id, starts_at),
          foreign key (shift_id, correction_id) references correction (shift_id, id));
        create index stint_by_member on stint (member_id, ends_at)
        """,
    ).block_rollback(),
    db_rules.on_insert(
      "booking_overlaps_no_stint",
      "booking",
      """
        not exists (
          select 1 from booking held
          join shift other on other.id = held.shift_id
          join shift added on added.id = new.shift_id
          where held.member_id = new.member_id and other.id <> added.id
            and other.starts_at < added.ends_at and other.ends_at > added.starts_at
            and not exists (select 1 from correction where shift_id = other.id))
        and not exists (
          select 1 from stint join shift added on added.id = new.shift_id
          where stint.member_id = new.member_id
            and stint.starts_at < added.ends_at and stint.ends_at > added.starts_at
            and stint.correction_id = (select max(id) from correction where shift_id = stint.shift_id))
        """,
    ),
    db_rules.drop("one_shift_at_a_time"),

    // A correction is only ever added, after its shift's others, and its stints come with it.
    db_rules.on_update("correction_is_fixed", "correction", "false"),
    db_rules.on_delete("correction_is_kept", "correction", "false"),
    db_rules.on_update("stint_is_fixed", "stint", "false"),
    db_rules.on_delete("stint_is_kept", "stint", "false"),
    db_rules.on_insert(
      "correction_comes_last",
      "correction",
      "new.made_at = now() and new.id = (select max(id) from correction where shift_id = new.shift_id)",
    ),
    db_rules.on_insert(
      "stint_comes_with_correction",
      "stint",
      "(select made_at from correction where id = new.correction_id) = now()",
    ),

    // What a correction may say.
    db_rules.on_insert(
      "correction_is_of_started_shift",
      "correction",
      """
        exists (
          select 1 from shift join period on period.id = shift.period_id
          where shift.id = new.shift_id and shift.starts_at <= now() and period.opened_at is not null)
        """,
    ),
    db_rules.on_insert(
      "stint_earns_what_accrued",
      "stint",
      """
        exists (
          select 1 from shift
          where id = new.shift_id and starts_at <= new.starts_at and ends_at >= new.ends_at
            and 100 * new.credit
              = div(100 * credit * extract(epoch from new.ends_at - starts_at),
                  extract(epoch from ends_at - starts_at))
              - div(100 * credit * extract(epoch from new.starts_at - starts_at),
                  extract(epoch from ends_at - starts_at)))
        """,
    ),
    db_rules.on_insert(
      "stint_has_a_place",
      "stint",
      """
        (select places from shift where id = new.shift_id) >= (
          select count(*) from stint
          where correction_id = new.correction_id
            and starts_at <= new.starts_at and ends_at > new.starts_at)
        """,
    ),
    db_rules.on_insert(
      "trainees_stint_is_paired",
      "stint",
      """
        new.level = 'qualified' or tstzrange(new.starts_at, new.ends_at) <@ (
          select range_agg(tstzrange(starts_at, ends_at)) from stint
          where correction_id = new.correction_id and level = 'qualified')
        """,
    ),
    db_rules.on_insert(
      "one_stint_at_a_time",
      "stint",
      """
        not exists (
          select 1 from booking join shift on shift.id = booking.shift_id
          where booking.member_id = new.member_id
            and shift.starts_at < new.ends_at and shift.ends_at > new.starts_at
            and not exists (select 1 from correction where shift_id = shift.id))
        and 1 = (
          select count(*) from stint
          where member_id = new.member_id and starts_at < new.ends_at and ends_at > new.starts_at
            and correction_id = (select max(id) from correction where shift_id = stint.shift_id))
        """,
    ),

    // A transaction that began before a shift's start can outlast its first correction. These keep
    // it from changing the crew that was replaced: it conflicts, runs again, and finds the shift
    // started.
    db_rules.on_insert(
      "booking_begins_uncorrected",
      "booking",
      "not exists (select 1 from correction where shift_id = new.shift_id)",
    ),
    db_rules.on_update(
      "booking_changes_uncorrected",
      "booking",
      "not exists (select 1 from correction where shift_id = old.shift_id)",
    ),
    db_rules.on_delete(
      "booking_ends_uncorrected",
      "booking",
      "not exists (select 1 from correction where shift_id = old.shift_id)",
    ),
    db_rules.on_update(
      "corrected_shift_is_fixed",
      "shift",
      "not exists (select 1 from correction where shift_id = old.id)",
    ),

    // Until it starts, even a held shift's times may change.
    db_rules.on_update(
      "held_shift_keeps_all_but_times",
      "shift",
      """
        (new.period_id = old.period_id and new.job_id = old.job_id
            and new.places = old.places and new.credit = old.credit)
          or not exists (select 1 from booking where shift_id = old.id)
        """,
    ),
    db_rules.on_update(
      "new_start_is_in_future",
      "shift",
      "new.starts_at = old.starts_at or new.starts_at > now()",
    ),
    db_rules.on_update(
      "new_times_are_short_enough",
      "shift",
      """
        (new.starts_at = old.starts_at and new.ends_at = old.ends_at)
          or new.ends_at - new.starts_at <= interval '192 hours'
        """,
    ),
    db_rules.on_update(
      "new_times_overlap_no_stint",
      "shift",
      """
        not exists (
          select 1 from booking
          join booking held on held.member_id = booking.member_id
          join shift other on other.id = held.shift_id
          where booking.shift_id = new.id and other.id <> new.id
            and other.starts_at < new.ends_at and other.ends_at > new.starts_at
            and not exists (select 1 from correction where shift_id = other.id))
        and not exists (
          select 1 from booking join stint on stint.member_id = booking.member_id
          where booking.shift_id = new.id
            and stint.starts_at < new.ends_at and stint.ends_at > new.starts_at
            and stint.correction_id = (select max(id) from correction where shift_id = stint.shift_id))
        """,
    ),
    db_rules.drop("held_shift_is_fixed"),

    // A booking stops following its member once its shift starts. This keeps a transaction that
    // began before then from making such a booking upcoming again.
    db_rules.on_update(
      "new_times_keep_bookings_true",
      "shift",
      """
        not exists (
          select 1 from booking join member on member.id = booking.member_id
          left join qualification
            on qualification.member_id = booking.member_id and qualification.job_id = new.job_id
          where booking.shift_id = new.id
            and (booking.institute_id is distinct from member.institute_id
              or booking.level is distinct from qualification.level))
        """,
    ),

    // For the rest of a shift, a trainee's companion has to be a member and qualified today. An
    // older build may have left a trainee without one, so someone who leaves or loses their level
    // answers only for the time in which they were a companion.
    db_rules.on_insert(
      "correction_keeps_company",
      "stint",
      """
        new.level = 'qualified' or tstzrange(new.starts_at, new.ends_at) * tstzrange(now(), null) <@ (
          select coalesce(range_agg(tstzrange(stint.starts_at, stint.ends_at)), tstzmultirange())
          from stint join shift on shift.id = stint.shift_id join member on member.id = stint.member_id
          join qualification
            on qualification.member_id = stint.member_id and qualification.job_id = shift.job_id
          where stint.correction_id = new.correction_id and stint.level = 'qualified'
            and qualification.level = 'qualified' and member.institute_id is not null)
        """,
    ),
    db_rules.on_insert(
      "leaving_keeps_company",
      "institute_change",
      """
        new.institute_id is not null
          or not exists (
            select 1 from shift cross join lateral (
              select member_id, level, tstzrange(shift.starts_at, shift.ends_at) as during from booking
              where shift_id = shift.id and not exists (select 1 from correction where shift_id = shift.id)
              union all
              select member_id, level, tstzrange(starts_at, ends_at) from stint
              where correction_id = (select max(id) from correction where shift_id = shift.id)) crew
            join member on member.id = crew.member_id
            left join qualification
              on qualification.member_id = crew.member_id and qualification.job_id = shift.job_id
            where shift.starts_at <= now() and shift.ends_at > now() and shift.job_id in (
              select job_id from qualification where member_id = new.member_id and level = 'qualified')
            group by shift.id
            having not range_agg(crew.during * tstzrange(now(), null)) filter (where crew.level = 'trainee')
                * range_agg(crew.during) filter (where crew.level = 'qualified' and member.id = new.member_id)
              <@ coalesce(range_agg(crew.during) filter (
                where crew.level = 'qualified' and qualification.level = 'qualified'
                  and member.institute_id is not null), tstzmultirange()))
        """,
    ),
    db_rules.on_insert(
      "new_level_keeps_company",
      "level_change",
      """
        (select institute_id from member where id = new.member_id) is null
          or 'qualified' is distinct from (
            select level from level_change
            where member_id = new.member_id and job_id = new.job_id and id < new.id
            order by id desc limit 1)
          or not exists (
            select 1 from shift cross join lateral (
              select member_id, level, tstzrange(shift.starts_at, shift.ends_at) as during from booking
              where shift_id = shift.id and not exists (select 1 from correction where shift_id = shift.id)
              union all
              select member_id, level, tstzrange(starts_at, ends_at) from stint
              where correction_id = (select max(id) from correction where shift_id = shift.id)) crew
            join member on member.id = crew.member_id
            left join qualification
              on qualification.member_id = crew.member_id and qualification.job_id = shift.job_id
            where shift.starts_at <= now() and shift.ends_at > now() and shift.job_id = new.job_id
            group by shift.id
            having not range_agg(crew.during * tstzrange(now(), null)) filter (where crew.level = 'trainee')
                * range_agg(crew.during) filter (where crew.level = 'qualified' and member.id = new.member_id)
              <@ coalesce(range_agg(crew.during) filter (
                where crew.level = 'qualified' and qualification.level = 'qualified'
                  and member.institute_id is not null), tstzmultirange()))
        """,
    ),

    // An older build would show every correction's reason to everyone, so it mustn't start.
    db.step("make_reasons_private", "select 1 as make_reasons_private").block_rollback(),
  ]
}
