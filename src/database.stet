// The tables. Every statement in the program is checked against them.
import server/db
import server/db_group
import server/idempotency_sql
import server/jobs_sql
import server/members_sql

pub type Migrations {}

// At startup the server runs any of these that it hasn't run before. To change a table, add a step
// at the end, and never edit one that has run.
pub Migrations is db.Schema {
  steps = [
    db.app_id("cfc6f849ffcf1b5e"),
    idempotency_sql.create_table,
    jobs_sql.create_calls_table,
    members_sql.create_email_code_table,
    db.step(
      "create_applicant",
      """
        create table applicant (
          id bigserial primary key,
          email text not null unique,
          token_hash bytea not null unique,
          token_expires_at timestamptz not null)
        """,
    ),
    db.step(
      "create_application",
      """
        create table application (
          id bigserial primary key,
          applicant_id bigint not null references applicant,
          callsign text not null,
          town text not null,
          town_key text not null,  -- the town as it's searched for
          latitude float8 not null,
          longitude float8 not null,
          antenna_height_m bigint not null,
          band text not null,
          preferred_channel bigint,
          applied_at timestamptz not null default now());
        create index application_by_applicant on application (applicant_id, id)
        """,
    ),
    db_group.create_table,
    db.step(
      "create_assignment",
      """
        create table assignment (
          id bigint primary key references application,
          band text not null,
          callsign text not null,
          x_cm bigint not null,
          y_cm bigint not null,
          z_cm bigint not null,
          channel bigint not null,
          output_khz bigint not null,
          input_khz bigint not null,
          state text not null,
          expires_at timestamptz,
          constraint expires_once_approved check ((state = 'pending') = (expires_at is null)));
        create index assignment_by_band on assignment (band, id)
        """,
    ),
    db.step(
      "add_outcome",
      """
        alter table application
          add column outcome text,
          add column blockers jsonb not null default '[]',
          add constraint rejection_names_a_blocker
            check ((outcome is not distinct from 'rejected') = (jsonb_array_length(blockers) > 0))
        """,
    ),
  ]
}
