// The tables. Text that's compared or sorted is `collate "C"`, so that the database orders it by
// its bytes, as the program does.
import server/db
import server/jobs_sql

pub type Migrations {}

// At startup the server runs any of these that it hasn't run before. To change a table, add a step
// at the end, and never edit one that has run.
pub Migrations is db.Schema {
  steps = [
    db.app_id("98504769deb2de76"),
    db.step(
      "create_address",
      """
        create table address (
          id bigserial primary key,
          ip text collate "C" not null unique)
        """,
    ),
    jobs_sql.create_calls_table,
    db.step(
      "add_polls",
      """
        alter table address
          add next_poll_at timestamptz not null default now(),
          add polls bigint not null default 0,
          add status text not null default 'pending',
          add failure text,
          add device text collate "C",
          add last_polled_at timestamptz,
          add last_answered_at timestamptz,
          add constraint failing_has_reason check ((status = 'failing') = (failure is not null));
        create index address_by_next_poll on address (next_poll_at, id)
        """,
    ),
  ]
}
