// The tables.
import server/db

pub type Migrations {}

// At startup the server runs any of these that it hasn't run before. To change a table, add a step
// at the end, and never edit one that has run.
pub Migrations is db.Schema {
  steps = [
    db.app_id("7584405cecadedb4"),
    // near, middle and far are the readings that each cell requires.
    db.step(
      "create_survey",
      """
        create table survey (
          id bigserial primary key,
          name text not null unique,
          origin_x numeric(12, 3) not null,
          origin_y numeric(12, 3) not null,
          cell_width numeric(8, 3) not null,
          cell_height numeric(8, 3) not null,
          columns integer not null,
          rows integer not null,
          middle_from numeric(9, 3) not null,
          far_from numeric(9, 3) not null,
          near integer not null,
          middle integer not null,
          far integer not null)
        """,
    ),
    db.step(
      "create_account",
      """
        create table account (
          id bigserial primary key,
          name text not null unique,
          role text not null,
          token_hash bytea unique);
        insert into account (name, role) values ('admin', 'admin')
        """,
    ),
    // A reading's key is what stops it from being stored twice.
    db.step(
      "create_pass_and_reading",
      """
        create table pass (
          id bigserial primary key,
          survey_id bigint not null references survey,
          name text not null,
          unique (survey_id, name));
        create table reading (
          survey_id bigint not null,
          fired_at timestamptz not null,
          pass_id bigint not null references pass,
          channel integer not null,
          cell_column integer,
          cell_row integer,
          cable_range text not null check (cable_range in ('near', 'middle', 'far')),
          x numeric(12, 3) not null,
          y numeric(12, 3) not null,
          cable_offset numeric(9, 3) not null,
          primary key (survey_id, fired_at, channel),
          check ((cell_column is null) = (cell_row is null)));
        create index reading_by_pass on reading (pass_id)
        """,
    ),
    db.step(
      "create_coverage",
      """
        create table coverage (
          survey_id bigint not null,
          cell_row integer not null,
          cell_column integer not null,
          near bigint not null check (near >= 0),
          middle bigint not null check (middle >= 0),
          far bigint not null check (far >= 0),
          primary key (survey_id, cell_row, cell_column))
        """,
    ),
    db.step(
      "create_rejection",
      """
        create table rejection (
          id bigserial primary key,
          survey_id bigint not null references survey,
          first_shot timestamptz not null,
          last_shot timestamptz not null,
          first_channel integer not null,
          last_channel integer not null,
          reason text not null,
          rejected_by bigint not null references account,
          unique (survey_id, first_shot, last_shot, first_channel, last_channel));
        create index rejection_by_time on rejection using gist (tstzrange(first_shot, last_shot, '[]'))
        """,
    ),
    // A numbered pass has a row for each shot, and the two keys pair its numbers with its times.
    // The second starts with the time, so that Postgres won't use it to look for a number.
    db.step(
      "create_shot",
      """
        alter table pass add column is_numbered boolean not null default false;
        create table shot (
          pass_id bigint not null references pass on delete cascade,
          number integer not null,
          fired_at timestamptz not null,
          primary key (pass_id, number),
          unique (fired_at, pass_id))
        """,
    ),
    // Rejections are searched once for each shot, so that has to be by their survey and their times
    // together. A gist index needs the survey as a range. The function's high cost keeps Postgres
    // from working that out for each row instead, whatever its statistics say.
    db.step(
      "create_survey_key",
      """
        create function survey_key(id bigint) returns int8range
        language plpgsql immutable parallel safe cost 10000
        as $$ begin return int8range(id, id, '[]'); end $$
        """,
    ),
    db.step(
      "index_rejection_by_survey_and_time",
      """
        create index concurrently if not exists rejection_by_survey_and_time on rejection
        using gist (survey_key(survey_id), tstzrange(first_shot, last_shot, '[]'))
        """,
    ),
    db.step("drop_rejection_by_time", "drop index concurrently if exists rejection_by_time"),
    // A removed pass's shots that were within a rejection's times. holds.stet explains them.
    db.step(
      "create_held_shot",
      """
        create table held_shot (
          survey_id bigint not null,
          pass_name text not null,
          number integer not null,
          fired_at timestamptz not null,
          last_holder bigint not null,
          primary key (survey_id, pass_name, number, fired_at))
        """,
    ),
  ]
}
