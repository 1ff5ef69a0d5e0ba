// Reaches the scene's database directly, and not through the service.
import sql
import server/db
import server/scenarios { wait }
import server/test_db
import ../devices { Outcome }
import ../saved_map

// These are data, since a closure that's written elsewhere couldn't reach this connection.
pub type Step = send(Sql) | record_poll(Str, Outcome) | pause(Duration)

pub fn in_one_transaction(steps: [Step]) {
  var database = test_db.of_scene()
  database.idle_transaction_timeout = none
  with db.Pool = db.new_pool(), db.Db = database {
    db.transaction_no_retry(
      tx => for step in steps {
        match step {
          :send(statement) => _ = tx.execute_and_count(db.unchecked(statement))
          :record_poll(ip, outcome) => saved_map.record_poll(edit tx, ip, outcome)
          :pause(time) => wait(time)
        }
      }
    )
  }
}

// No poll can be timed to the microsecond. This change adds a node that's named after its time.
pub fn save_change_at(at: Str) {
  insert: Sql = """
    insert into change (at, cause, subject, kind, a_device, b_device, status, addresses)
    values ({at}::text::timestamptz, 'start', 'node', 'added', {at}, {at}, 'unpolled', '\{\}')
    """

  in_one_transaction([:send(insert)])
}
