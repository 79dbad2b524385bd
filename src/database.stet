// The database's migrations, in the order that they run. This is a history. To see how things
// are today, read database_tables.stet for the tables, and database_rules.stet for the rules.
part database_tables, database_rules

import server/db
import server/db_rules
import server/idempotency_sql

// Each of these lists has all the steps of an earlier build, and tests upgrade from it.
pub const before_token_sources: List<db.Step> = [
  db.app_id("2dd9995fc76a2ca9"),
  idempotency_sql.create_table,
  create_institute,
  create_member,
  create_qualification,
  create_shift,
  create_quota,
  quotas_add_up,
  period_opens_once,
  quota_is_fixed,
  quota_is_kept,
  create_booking,
  crew_fits,
  trainee_is_paired,
  one_shift_at_a_time,
  held_shift_is_fixed,
  booking_begins_before_start,
  booking_changes_before_start,
  booking_ends_before_start,
  booking_has_members_level,
  booking_keeps_members_level,
  new_level_reaches_bookings,
  revoking_ends_bookings,
  create_swap,
  swap_is_answered_once,
  quotas_are_in_proportion,
  period_begins_as_draft,
  quota_comes_with_opening,
  opening_counts_credit,
  opening_counts_authors,
  booking_has_members_institute,
  booking_keeps_members_institute,
  moving_or_leaving_reaches_bookings,
  booking_is_in_open_period,
  started_shift_is_fixed,
  started_shift_is_kept,
  qualification_stays_put,
  swap_begins_pending,
  swap_keeps_its_terms,
  pending_swap_has_its_places,
  acceptance_moves_offered_shift,
  acceptance_moves_wanted_shift,
  token_gains_no_rights,
]

pub const before_history: List<db.Step> = before_token_sources + [
  add_token_source,
  token_source_still_leads,
  new_shift_is_short_enough,
  let_swap_outlast_shifts,
  swap_is_kept,
]

pub const before_companions: List<db.Step> = before_history + [
  create_history,
  create_correction,
  booking_overlaps_no_stint,
  db_rules.drop("one_shift_at_a_time"),
  correction_is_fixed,
  correction_is_kept,
  stint_is_fixed,
  stint_is_kept,
  correction_comes_last,
  stint_comes_with_correction,
  correction_is_of_started_shift,
  stint_earns_what_accrued,
  stint_has_a_place,
  trainees_stint_is_paired,
  one_stint_at_a_time,
  booking_begins_uncorrected,
  booking_changes_uncorrected,
  booking_ends_uncorrected,
  corrected_shift_is_fixed,
  held_shift_keeps_all_but_times,
  new_start_is_in_future,
  new_times_are_short_enough,
  new_times_overlap_no_stint,
  db_rules.drop("held_shift_is_fixed"),
  new_times_keep_bookings_true,
]

pub type Migrations {}

// At startup the server runs any of these that it hasn't run before. Add a new one at the end, and
// never edit or reorder those that have run.
pub Migrations is db.Schema {
  steps = before_companions + [
    correction_keeps_company,
    leaving_keeps_company,
    new_level_keeps_company,
    make_reasons_private,
  ]
}

// ## Rules that have been dropped
// These don't hold today. They're kept only because they have run.

// `booking_overlaps_no_stint` took its place, since a corrected shift's bookings are only history.
const one_shift_at_a_time = db_rules.on_insert(
  "one_shift_at_a_time",
  "booking",
  """
    not exists (
      select 1 from booking held
      join shift other on other.id = held.shift_id
      join shift added on added.id = new.shift_id
      where held.member_id = new.member_id and other.id <> added.id
        and other.starts_at < added.ends_at and other.ends_at > added.starts_at)
    """,
)

// `held_shift_keeps_all_but_times` took its place, since a held shift can be given new times.
const held_shift_is_fixed = db_rules.on_update(
  "held_shift_is_fixed",
  "shift",
  "not exists (select 1 from booking where shift_id = old.id)",
)
