// Slow requests mustn't hold up the polls.
import sql
import tasks
import server/db
import server/scenarios { Peers, checkpoint, wait }
import server/test_db
import ./helpers { FakeSimulator, ann, register, wait_for_first_polls, with_server }

with scenarios, Peers = FakeSimulator {}

// A statement takes none of a scene's time, so a request is made slow by a lock that it waits for.
// This holds the lock for 25 s, which is less than a request may take.
fn hold(lock: Sql) {
  var database = test_db.of_scene()
  database.idle_transaction_timeout = none
  with db.Pool = db.new_pool(), db.Db = database {
    db.transaction_no_retry(tx => {
      _ = tx.execute_and_count(db.unchecked(lock))
      wait(25s)
    })
  }
}

test "polls go on while eight searches are slow" {
  with_server(() => {
    Peers.answer("10.0.0.1", "x", ["1 y 2"])
    _ = register("10.0.0.1")
    wait_for_first_polls()
    _ = tasks.all(
      () => {
        since = checkpoint()
        wait(22s)
        expect since.outgoing_calls("GET").size == 2
      },
      () => hold("lock table link"),
      () => {
        wait(1s)
        expect tasks.map_index(8, _ => ann().get("/links").status()).all(status => status == 200)
      },
    )
  })
}
