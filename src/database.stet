// The tables. Every statement in the program is checked against them.
import server/db
import server/db_group
import server/db_rules
import server/idempotency_sql
import server/jobs_sql
import server/members_sql

// The spacing rules, for a row that has been written. Squared distances are in square centimetres,
// and the limits are 120 km and 40 km. It's part of the steps below, so it can't be edited.
const keeps_its_distance: Literal = """
  new.state = 'lapsed' or not exists (
    select 1 from assignment other
    where other.band = new.band
      and other.channel between new.channel - 1 and new.channel + 1
      and other.id <> new.id
      and other.state <> 'lapsed'
      and (other.x_cm - new.x_cm) * (other.x_cm - new.x_cm)
        + (other.y_cm - new.y_cm) * (other.y_cm - new.y_cm)
        + (other.z_cm - new.z_cm) * (other.z_cm - new.z_cm)
        <= case when other.channel = new.channel then 144000000000000 else 16000000000000 end)
  """

pub type Migrations {}

// At startup the server runs any of these that it hasn't run before. To change a table, add a step
// at the end, and never edit one that has run.
pub Migrations is db.Schema {
  steps = [
    db.app_id("cfc6f849ffcf1b5e"),
    idempotency_sql.create_table,
    jobs_sql.create_calls_table,
    members_sql.create_email_code_table,
    db.step(
      "create_applicant",
      """
        create table applicant (
          id bigserial primary key,
          email text not null unique,
          token_hash bytea not null unique,
          token_expires_at timestamptz not null)
        """,
    ),
    db.step(
      "create_application",
      """
        create table application (
          id bigserial primary key,
          applicant_id bigint not null references applicant,
          callsign text not null,
          town text not null,
          town_key text not null,  -- the town as it's searched for
          latitude float8 not null,
          longitude float8 not null,
          antenna_height_m bigint not null,
          band text not null,
          preferred_channel bigint,
          applied_at timestamptz not null default now());
        create index application_by_applicant on application (applicant_id, id)
        """,
    ),
    db_group.create_table,
    db.step(
      "create_assignment",
      """
        create table assignment (
          id bigint primary key references application,
          band text not null,
          callsign text not null,
          x_cm bigint not null,
          y_cm bigint not null,
          z_cm bigint not null,
          channel bigint not null,
          output_khz bigint not null,
          input_khz bigint not null,
          state text not null,
          expires_at timestamptz,
          constraint expires_once_approved check ((state = 'pending') = (expires_at is null)));
        create index assignment_by_band on assignment (band, id)
        """,
    ),
    db.step(
      "add_outcome",
      """
        alter table application
          add column outcome text,
          add column blockers jsonb not null default '[]',
          add constraint rejection_names_a_blocker
            check ((outcome is not distinct from 'rejected') = (jsonb_array_length(blockers) > 0))
        """,
    ),
    // The routes are proved to keep the rules below. These also stop other programs' writes, and
    // a build whose band plan or distances have changed without a migration.
    db.step(
      "add_pair_is_in_band_plan",
      """
        alter table assignment add constraint pair_is_in_band_plan check (
          channel >= 1 and (band, output_khz, input_khz - output_khz) in (
            ('10m', 29620 + 20 * (channel - 1), -100),
            ('6m', 51620 + 20 * (channel - 1), -500),
            ('2m', 146610 + 15 * (channel - 1), -600),
            ('1.25m', 223860 + 20 * (channel - 1), -1600),
            ('70cm', 442000 + 25 * (channel - 1), 5000),
            ('23cm', 1282000 + 25 * (channel - 1), -12000)))
        """,
    ).ignorable(),
    db.step(
      "index_assignment_by_channel",
      "create index concurrently if not exists assignment_by_channel on assignment (band, channel)",
    ),
    db_rules.on_insert("added_keeps_its_distance", "assignment", keeps_its_distance).ignorable(),
    db_rules.on_update("changed_keeps_its_distance", "assignment", keeps_its_distance).ignorable(),
    // This changes nothing, but has that rule check the rows that were saved before it.
    db.step("check_saved_distances", "update assignment set state = state where state <> 'lapsed'")
      .ignorable(),
    // An older build would show applicants their blockers' distances again, so it must not start.
    db.step("hide_blocker_distances", "select 1 as hide_blocker_distances").block_rollback(),
    // An older build would decide without signing, and leave someone else's name on the decision.
    db.step(
      "add_signatures",
      """
        alter table application
          add column decided_by text,
          add column decided_at timestamptz,
          add column withdrawn_by text,
          add column withdrawn_at timestamptz
        """,
    ).block_rollback(),
    // An older build would give out pairs that a neighbour blocks, and couldn't read a rejection
    // that names one. Clubs sort by their bytes, since a language's order may ignore hyphens.
    db.step(
      "create_neighbour",
      """
        create table neighbour_club (
          club text collate "C" primary key,
          repeaters bigint not null,
          loaded_by text not null,
          loaded_at timestamptz not null);
        create table neighbour (
          club text collate "C" not null references neighbour_club on delete cascade,
          place bigint not null,
          callsign text not null,
          x_cm bigint not null,
          y_cm bigint not null,
          z_cm bigint not null,
          output_khz bigint not null,
          primary key (club, place));
        create index neighbour_by_output on neighbour (output_khz)
        """,
    ).block_rollback(),
    db.step(
      "add_correction_signature",
      """
        alter table application
          add column corrected_by text,
          add column corrected_at timestamptz
        """,
    ),
  ]
}
