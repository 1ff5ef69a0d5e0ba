// The tables. Text that's compared or sorted is `collate "C"`, so that the database orders it by
// its bytes, as the program does.
import server/db

pub type Migrations {}

// At startup the server runs any of these that it hasn't run before. To change a table, add a step
// at the end, and never edit one that has run.
pub Migrations is db.Schema {
  steps = [
    db.app_id("98504769deb2de76"),
    db.step(
      "create_address",
      """
        create table address (
          id bigserial primary key,
          ip text collate "C" not null unique)
        """,
    ),
  ]
}
