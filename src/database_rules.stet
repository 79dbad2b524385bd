part of database

// The rules that the database checks before each commit, whichever route or program writes. Every
// rule in this file holds today. The routes check first, so breaking one is a bug, and gets 500.
//
// They repeat the code on purpose. Never edit one: to change it, add another and drop the old one.

// ## A period's quotas are right, and never change

const quotas_add_up = db_rules.always(
  "quotas_add_up",
  "period",
  "total_credit is not distinct from (select sum(credit) from quota where period_id = period.id)",
)

// Each is less than a hundredth from its exact share.
const quotas_are_in_proportion = db_rules.always(
  "quotas_are_in_proportion",
  "period",
  """
    not exists (
      select 1 from quota where period_id = period.id
        and abs(credit * (select sum(authors) from quota where period_id = period.id)
            - period.total_credit * authors)
          >= 0.01 * (select sum(authors) from quota where period_id = period.id))
    """,
)

// Quotas are written only as their period opens, and from that moment's rosters and shifts.
const period_begins_as_draft =
  db_rules.on_insert("period_begins_as_draft", "period", "new.opened_at is null")

const period_opens_once = db_rules.on_update("period_opens_once", "period", "old.opened_at is null")

const quota_comes_with_opening = db_rules.on_insert(
  "quota_comes_with_opening",
  "quota",
  "(select opened_at from period where id = new.period_id) = now()",
)

const opening_counts_credit = db_rules.on_update(
  "opening_counts_credit",
  "period",
  """
    new.opened_at is null or new.total_credit = (
      select sum(credit * places) from shift where period_id = new.id and starts_at > now())
    """,
)

const opening_counts_authors = db_rules.on_update(
  "opening_counts_authors",
  "period",
  """
    new.opened_at is null or not exists (
      select 1 from institute
      where (select count(*) from member where institute_id = institute.id and is_author)
        <> coalesce(
          (select authors from quota where period_id = new.id and institute_id = institute.id), 0))
    """,
)

const quota_is_fixed = db_rules.on_update("quota_is_fixed", "quota", "false")

const quota_is_kept = db_rules.on_delete("quota_is_kept", "quota", "false")

// ## No shift is overfull

const crew_fits = db_rules.always(
  "crew_fits",
  "shift",
  "places >= (select count(*) from booking where shift_id = shift.id)",
)

// A crew only grows as a stint starts, so it's enough to count it then.
const stint_has_a_place = db_rules.on_insert(
  "stint_has_a_place",
  "stint",
  """
    (select places from shift where id = new.shift_id) >= (
      select count(*) from stint
      where correction_id = new.correction_id
        and starts_at <= new.starts_at and ends_at > new.starts_at)
    """,
)

// ## Nobody is on two stints at once
// There's a rule for each way to get one. Each looks at the bookings of shifts that haven't been
// corrected, and at the latest correction of those that have.

const booking_overlaps_no_stint = db_rules.on_insert(
  "booking_overlaps_no_stint",
  "booking",
  """
    not exists (
      select 1 from booking held
      join shift other on other.id = held.shift_id
      join shift added on added.id = new.shift_id
      where held.member_id = new.member_id and other.id <> added.id
        and other.starts_at < added.ends_at and other.ends_at > added.starts_at
        and not exists (select 1 from correction where shift_id = other.id))
    and not exists (
      select 1 from stint join shift added on added.id = new.shift_id
      where stint.member_id = new.member_id
        and stint.starts_at < added.ends_at and stint.ends_at > added.starts_at
        and stint.correction_id = (select max(id) from correction where shift_id = stint.shift_id))
    """,
)

const new_times_overlap_no_stint = db_rules.on_update(
  "new_times_overlap_no_stint",
  "shift",
  """
    not exists (
      select 1 from booking
      join booking held on held.member_id = booking.member_id
      join shift other on other.id = held.shift_id
      where booking.shift_id = new.id and other.id <> new.id
        and other.starts_at < new.ends_at and other.ends_at > new.starts_at
        and not exists (select 1 from correction where shift_id = other.id))
    and not exists (
      select 1 from booking join stint on stint.member_id = booking.member_id
      where booking.shift_id = new.id
        and stint.starts_at < new.ends_at and stint.ends_at > new.starts_at
        and stint.correction_id = (select max(id) from correction where shift_id = stint.shift_id))
    """,
)

// The new stint counts itself.
const one_stint_at_a_time = db_rules.on_insert(
  "one_stint_at_a_time",
  "stint",
  """
    not exists (
      select 1 from booking join shift on shift.id = booking.shift_id
      where booking.member_id = new.member_id
        and shift.starts_at < new.ends_at and shift.ends_at > new.starts_at
        and not exists (select 1 from correction where shift_id = shift.id))
    and 1 = (
      select count(*) from stint
      where member_id = new.member_id and starts_at < new.ends_at and ends_at > new.starts_at
        and correction_id = (select max(id) from correction where shift_id = stint.shift_id))
    """,
)

// ## A trainee is never alone
// In these, `tstzrange(a, b)` is the time from a until b, and a null b means for ever. `range_agg`
// is all the time that some ranges cover, `x * y` is the time that's in both, and `x <@ y` says
// that y covers all of x.

// The crew lists someone qualified beside each trainee, whether it's booked or corrected.
const trainee_is_paired = db_rules.always(
  "trainee_is_paired",
  "shift",
  """
    not exists (select 1 from booking where shift_id = shift.id and level = 'trainee')
      or exists (select 1 from booking where shift_id = shift.id and level = 'qualified')
    """,
)

const trainees_stint_is_paired = db_rules.on_insert(
  "trainees_stint_is_paired",
  "stint",
  """
    new.level = 'qualified' or tstzrange(new.starts_at, new.ends_at) <@ (
      select range_agg(tstzrange(starts_at, ends_at)) from stint
      where correction_id = new.correction_id and level = 'qualified')
    """,
)

// For the rest of a shift, that isn't enough. A companion has a qualified stint, and is also still
// a member and still qualified. So companions cover the part of a trainee's stint that's to come.
const correction_keeps_company = db_rules.on_insert(
  "correction_keeps_company",
  "stint",
  """
    new.level = 'qualified' or tstzrange(new.starts_at, new.ends_at) * tstzrange(now(), null) <@ (
      select coalesce(range_agg(tstzrange(stint.starts_at, stint.ends_at)), tstzmultirange())
      from stint join shift on shift.id = stint.shift_id join member on member.id = stint.member_id
      join qualification
        on qualification.member_id = stint.member_id and qualification.job_id = shift.job_id
      where stint.correction_id = new.correction_id and stint.level = 'qualified'
        and qualification.level = 'qualified' and member.institute_id is not null)
    """,
)

// Someone who leaves takes no trainee's last companion away. This looks for a shift that's under
// way, for a job that they're qualified for, whose `crew` is its bookings or its latest correction.
// Its `having` then picks a shift for which this is false:
//
//     (the trainees' time from now on) * (this member's qualified stints) <@ (companions' time)
//
// The left side is the time that the member answers for. It's no more than that, since an older
// build may have left a trainee alone at other times. If the crew has no trainee, or no such stint
// of theirs, it's null, and the shift isn't picked. The right side is as of the commit, so it
// leaves this member out, and `coalesce` makes it empty if there's nobody else.
//
// It watches the history, which gets a row for each change. A null institute is someone leaving.
const leaving_keeps_company = db_rules.on_insert(
  "leaving_keeps_company",
  "institute_change",
  """
    new.institute_id is not null
      or not exists (
        select 1 from shift cross join lateral (
          select member_id, level, tstzrange(shift.starts_at, shift.ends_at) as during from booking
          where shift_id = shift.id and not exists (select 1 from correction where shift_id = shift.id)
          union all
          select member_id, level, tstzrange(starts_at, ends_at) from stint
          where correction_id = (select max(id) from correction where shift_id = shift.id)) crew
        join member on member.id = crew.member_id
        left join qualification
          on qualification.member_id = crew.member_id and qualification.job_id = shift.job_id
        where shift.starts_at <= now() and shift.ends_at > now() and shift.job_id in (
          select job_id from qualification where member_id = new.member_id and level = 'qualified')
        group by shift.id
        having not range_agg(crew.during * tstzrange(now(), null)) filter (where crew.level = 'trainee')
            * range_agg(crew.during) filter (where crew.level = 'qualified' and member.id = new.member_id)
          <@ coalesce(range_agg(crew.during) filter (
            where crew.level = 'qualified' and qualification.level = 'qualified'
              and member.institute_id is not null), tstzmultirange()))
    """,
)

// The same, for a member who was qualified until this change, on that job's shifts. Someone who
// has already left was no companion. So one transaction that both removed and disqualified someone
// would get past both of these rules, but no route does both.
const new_level_keeps_company = db_rules.on_insert(
  "new_level_keeps_company",
  "level_change",
  """
    (select institute_id from member where id = new.member_id) is null
      or 'qualified' is distinct from (
        select level from level_change
        where member_id = new.member_id and job_id = new.job_id and id < new.id
        order by id desc limit 1)
      or not exists (
        select 1 from shift cross join lateral (
          select member_id, level, tstzrange(shift.starts_at, shift.ends_at) as during from booking
          where shift_id = shift.id and not exists (select 1 from correction where shift_id = shift.id)
          union all
          select member_id, level, tstzrange(starts_at, ends_at) from stint
          where correction_id = (select max(id) from correction where shift_id = shift.id)) crew
        join member on member.id = crew.member_id
        left join qualification
          on qualification.member_id = crew.member_id and qualification.job_id = shift.job_id
        where shift.starts_at <= now() and shift.ends_at > now() and shift.job_id = new.job_id
        group by shift.id
        having not range_agg(crew.during * tstzrange(now(), null)) filter (where crew.level = 'trainee')
            * range_agg(crew.during) filter (where crew.level = 'qualified' and member.id = new.member_id)
          <@ coalesce(range_agg(crew.during) filter (
            where crew.level = 'qualified' and qualification.level = 'qualified'
              and member.institute_id is not null), tstzmultirange()))
    """,
)

// ## Until its shift starts, a booking is true to its member

const booking_is_in_open_period = db_rules.on_insert(
  "booking_is_in_open_period",
  "booking",
  """
    exists (
      select 1 from shift join period on period.id = shift.period_id
      where shift.id = new.shift_id and period.opened_at is not null)
    """,
)

// It has their level, which `trainee_is_paired` goes by.
const booking_has_members_level = db_rules.on_insert(
  "booking_has_members_level",
  "booking",
  """
    new.level = (
      select qualification.level from qualification
      join shift on shift.job_id = qualification.job_id
      where shift.id = new.shift_id and qualification.member_id = new.member_id)
    """,
)

const booking_keeps_members_level = db_rules.on_update(
  "booking_keeps_members_level",
  "booking",
  """
    new.level = (
      select qualification.level from qualification
      join shift on shift.job_id = qualification.job_id
      where shift.id = new.shift_id and qualification.member_id = new.member_id)
    """,
)

const new_level_reaches_bookings = db_rules.on_update(
  "new_level_reaches_bookings",
  "qualification",
  """
    not exists (
      select 1 from booking join shift on shift.id = booking.shift_id
      where booking.member_id = new.member_id and shift.job_id = new.job_id
        and shift.starts_at > now() and booking.level <> new.level)
    """,
)

const revoking_ends_bookings = db_rules.on_delete(
  "revoking_ends_bookings",
  "qualification",
  """
    not exists (
      select 1 from booking join shift on shift.id = booking.shift_id
      where booking.member_id = old.member_id and shift.job_id = old.job_id
        and shift.starts_at > now())
    """,
)

// Giving a qualification to another member or job would get around the last two.
const qualification_stays_put = db_rules.on_update(
  "qualification_stays_put",
  "qualification",
  "new.member_id = old.member_id and new.job_id = old.job_id",
)

// It names their institute. Someone who has left has none, so they can't hold an upcoming shift.
const booking_has_members_institute = db_rules.on_insert(
  "booking_has_members_institute",
  "booking",
  "new.institute_id = (select institute_id from member where id = new.member_id)",
)

const booking_keeps_members_institute = db_rules.on_update(
  "booking_keeps_members_institute",
  "booking",
  "new.institute_id = (select institute_id from member where id = new.member_id)",
)

const moving_or_leaving_reaches_bookings = db_rules.on_update(
  "moving_or_leaving_reaches_bookings",
  "member",
  """
    new.institute_id is not distinct from old.institute_id or not exists (
      select 1 from booking join shift on shift.id = booking.shift_id
      where booking.member_id = new.id and shift.starts_at > now()
        and booking.institute_id is distinct from new.institute_id)
    """,
)

// A booking stops following its member once its shift starts. This keeps a transaction that began
// before then from making such a booking upcoming again.
const new_times_keep_bookings_true = db_rules.on_update(
  "new_times_keep_bookings_true",
  "shift",
  """
    not exists (
      select 1 from booking join member on member.id = booking.member_id
      left join qualification
        on qualification.member_id = booking.member_id and qualification.job_id = new.job_id
      where booking.shift_id = new.id
        and (booking.institute_id is distinct from member.institute_id
          or booking.level is distinct from qualification.level))
    """,
)

// ## Earned credit stays where it is

// Once a shift has started, its bookings don't change.
const booking_begins_before_start = db_rules.on_insert(
  "booking_begins_before_start",
  "booking",
  "(select starts_at from shift where id = new.shift_id) > now()",
)

const booking_changes_before_start = db_rules.on_update(
  "booking_changes_before_start",
  "booking",
  """
    new.shift_id = old.shift_id and new.member_id = old.member_id
      and (select starts_at from shift where id = old.shift_id) > now()
    """,
)

const booking_ends_before_start = db_rules.on_delete(
  "booking_ends_before_start",
  "booking",
  "(select starts_at from shift where id = old.shift_id) > now()",
)

// Nor does the shift. Those rules read its start as it is at the commit, so postponing it in the
// same transaction would get around them.
const started_shift_is_fixed =
  db_rules.on_update("started_shift_is_fixed", "shift", "old.starts_at > now()")

// A draft's shifts go with it, since nobody has held them.
const started_shift_is_kept = db_rules.on_delete(
  "started_shift_is_kept",
  "shift",
  """
    old.starts_at > now()
      or not exists (select 1 from period where id = old.period_id and opened_at is not null)
    """,
)

// A transaction that began before a shift's start can outlast its first correction. These keep it
// from changing the crew that was replaced: it conflicts, runs again, and finds the shift started.
const booking_begins_uncorrected = db_rules.on_insert(
  "booking_begins_uncorrected",
  "booking",
  "not exists (select 1 from correction where shift_id = new.shift_id)",
)

const booking_changes_uncorrected = db_rules.on_update(
  "booking_changes_uncorrected",
  "booking",
  "not exists (select 1 from correction where shift_id = old.shift_id)",
)

const booking_ends_uncorrected = db_rules.on_delete(
  "booking_ends_uncorrected",
  "booking",
  "not exists (select 1 from correction where shift_id = old.shift_id)",
)

const corrected_shift_is_fixed = db_rules.on_update(
  "corrected_shift_is_fixed",
  "shift",
  "not exists (select 1 from correction where shift_id = old.id)",
)

// ## A shift's terms

// A member keeps the terms that they claimed a shift on, apart from its times.
const held_shift_keeps_all_but_times = db_rules.on_update(
  "held_shift_keeps_all_but_times",
  "shift",
  """
    (new.period_id = old.period_id and new.job_id = old.job_id
        and new.places = old.places and new.credit = old.credit)
      or not exists (select 1 from booking where shift_id = old.id)
    """,
)

const new_start_is_in_future = db_rules.on_update(
  "new_start_is_in_future",
  "shift",
  "new.starts_at = old.starts_at or new.starts_at > now()",
)

// These aren't a check constraint, which would stop an older, longer shift from being repriced.
const new_shift_is_short_enough = db_rules.on_insert(
  "new_shift_is_short_enough",
  "shift",
  "new.ends_at - new.starts_at <= interval '192 hours'",
)

const new_times_are_short_enough = db_rules.on_update(
  "new_times_are_short_enough",
  "shift",
  """
    (new.starts_at = old.starts_at and new.ends_at = old.ends_at)
      or new.ends_at - new.starts_at <= interval '192 hours'
    """,
)

// ## Corrections

const correction_is_of_started_shift = db_rules.on_insert(
  "correction_is_of_started_shift",
  "correction",
  """
    exists (
      select 1 from shift join period on period.id = shift.period_id
      where shift.id = new.shift_id and shift.starts_at <= now() and period.opened_at is not null)
    """,
)

// A stint lies within its shift. In hundredths, it gets what a place has accrued at its end less
// what it had at its start, each rounded down.
const stint_earns_what_accrued = db_rules.on_insert(
  "stint_earns_what_accrued",
  "stint",
  """
    exists (
      select 1 from shift
      where id = new.shift_id and starts_at <= new.starts_at and ends_at >= new.ends_at
        and 100 * new.credit
          = div(100 * credit * extract(epoch from new.ends_at - starts_at),
              extract(epoch from ends_at - starts_at))
          - div(100 * credit * extract(epoch from new.starts_at - starts_at),
              extract(epoch from ends_at - starts_at)))
    """,
)

// A correction is only ever added, after its shift's others, and its stints come with it.
const correction_comes_last = db_rules.on_insert(
  "correction_comes_last",
  "correction",
  "new.made_at = now() and new.id = (select max(id) from correction where shift_id = new.shift_id)",
)

const stint_comes_with_correction = db_rules.on_insert(
  "stint_comes_with_correction",
  "stint",
  "(select made_at from correction where id = new.correction_id) = now()",
)

const correction_is_fixed = db_rules.on_update("correction_is_fixed", "correction", "false")

const correction_is_kept = db_rules.on_delete("correction_is_kept", "correction", "false")

const stint_is_fixed = db_rules.on_update("stint_is_fixed", "stint", "false")

const stint_is_kept = db_rules.on_delete("stint_is_kept", "stint", "false")

// ## A swap moves its shifts once, and is never lost

const swap_begins_pending =
  db_rules.on_insert("swap_begins_pending", "swap", "new.status = 'pending'")

const swap_keeps_its_terms = db_rules.on_update(
  "swap_keeps_its_terms",
  "swap",
  """
    new.proposer_id = old.proposer_id and new.recipient_id = old.recipient_id
      and new.offered_shift_id = old.offered_shift_id
      and new.wanted_shift_id is not distinct from old.wanted_shift_id
    """,
)

const swap_is_answered_once =
  db_rules.on_update("swap_is_answered_once", "swap", "old.status = 'pending'")

const swap_is_kept = db_rules.on_delete("swap_is_kept", "swap", "false")

// Each giver holds their place for as long as a swap is pending, and the taker holds it instead
// once it's accepted. So the commit that accepts a swap is the one that moves both its sides.
const pending_swap_has_its_places = db_rules.always(
  "pending_swap_has_its_places",
  "swap",
  """
    status <> 'pending' or (
      exists (
        select 1 from booking
        where shift_id = swap.offered_shift_id and member_id = swap.proposer_id)
      and (wanted_shift_id is null or exists (
        select 1 from booking
        where shift_id = swap.wanted_shift_id and member_id = swap.recipient_id)))
    """,
)

const acceptance_moves_offered_shift = db_rules.on_update(
  "acceptance_moves_offered_shift",
  "swap",
  """
    new.status <> 'accepted' or (
      select bool_and(member_id = new.recipient_id) from booking
      where shift_id = new.offered_shift_id and member_id in (new.proposer_id, new.recipient_id))
    """,
)

const acceptance_moves_wanted_shift = db_rules.on_update(
  "acceptance_moves_wanted_shift",
  "swap",
  """
    new.status <> 'accepted' or new.wanted_shift_id is null or (
      select bool_and(member_id = new.proposer_id) from booking
      where shift_id = new.wanted_shift_id and member_id in (new.proposer_id, new.recipient_id))
    """,
)

// ## Whoever issued a token may still know it

// So it never gains another institute, or a higher role than it had.
const token_gains_no_rights = db_rules.on_update(
  "token_gains_no_rights",
  "member",
  """
    new.token_hash is null or new.token_hash is distinct from old.token_hash
      or (new.institute_id = old.institute_id and new.role in (old.role, 'member'))
    """,
)

// And it lasts only while the leader whom it came from leads its member's institute.
const token_source_still_leads = db_rules.always(
  "token_source_still_leads",
  "member",
  """
    token_hash is null or token_source_id is null or exists (
      select 1 from member source
      where source.id = member.token_source_id and source.role = 'leader'
        and source.institute_id = member.institute_id)
    """,
)
