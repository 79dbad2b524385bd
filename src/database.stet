// The tables, and the rules that the database checks before each commit.
import server/db
import server/idempotency_sql

pub type Migrations {}

// At startup the server runs any of these that it hasn't run before. To change a table, add a step
// at the end, and never edit one that has run.
pub Migrations is db.Schema {
  steps = [
    db.app_id("2dd9995fc76a2ca9"),
    idempotency_sql.create_table,
    db.step(
      "create_institute",
      "create table institute (id bigserial primary key, name text not null unique)",
    ),
  ]
}
