// The tables.
import server/db
import server/idempotency_sql

pub type Migrations {}

// At startup the server runs any of these that it hasn't run before. To change a table, add a step
// at the end, and never edit one that has run.
pub Migrations is db.Schema {
  steps = [
    db.app_id("b8311a2db91495bc"),
    idempotency_sql.create_table,
    db.step(
      "create_switch",
      """
        create table switch (
          id bigserial primary key,
          name text not null constraint switch_name_taken unique,
          city text not null)
        """,
    ),
  ]
}
