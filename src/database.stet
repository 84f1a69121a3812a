// The tables.
import server/db

pub type Migrations {}

// At startup the server runs any of these that it hasn't run before. To change a table, add a step
// at the end, and never edit one that has run.
pub Migrations is db.Schema {
  steps = [
    db.app_id("7584405cecadedb4"),
    // near, middle and far are the readings that each cell requires.
    db.step(
      "create_survey",
      """
        create table survey (
          id bigserial primary key,
          name text not null unique,
          origin_x numeric(12, 3) not null,
          origin_y numeric(12, 3) not null,
          cell_width numeric(8, 3) not null,
          cell_height numeric(8, 3) not null,
          columns integer not null,
          rows integer not null,
          middle_from numeric(9, 3) not null,
          far_from numeric(9, 3) not null,
          near integer not null,
          middle integer not null,
          far integer not null)
        """,
    ),
    db.step(
      "create_account",
      """
        create table account (
          id bigserial primary key,
          name text not null unique,
          role text not null,
          token_hash bytea unique);
        insert into account (name, role) values ('admin', 'admin')
        """,
    ),
  ]
}
