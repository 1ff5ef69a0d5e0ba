// Slow requests mustn't hold up the polls, or other engineers.
import sql
import tasks
import server/scenarios { Peers, becomes_true, checkpoint, wait }
import ./testing/direct_sql { in_one_transaction }
import ./testing/fake_simulator { FakeSimulator }
import ./testing/service { add_device, ann, bob, register, with_server }

with scenarios, Peers = FakeSimulator {}

// A statement takes none of a scene's time, so a request is made slow by a lock that it waits for.
// This holds the lock for 25 s, which is less than a request may take.
fn hold(lock: Sql) { in_one_transaction([:send(lock), :pause(25s)]) }

// Each of these is held up by a lock that a poll which finds nothing new doesn't need.
table Slow      | lock: Sql {
  link_search   | "lock table link"
  node_search   | "lock table node"
  registering   | "insert into address (ip) values ('10.0.2.1')"
  unregistering | "lock table link"
}

// Makes the nth of several such requests, and expects its usual answer in the end.
fn Slow.request(self, n: Int) {
  match self {
    :link_search => expect ann().get("/links").status() == 200
    :node_search => expect ann().get("/nodes").status() == 200
    :registering => expect register("10.0.2.1").status() == 409
    :unregistering => expect ann().delete("/addresses/10.0.1.{n}").status() == 204
  }
}

// Runs `meanwhile`, which may take 22 s, while this many of Ann's requests are waiting.
fn while_waiting(slow: Slow, count: Int, meanwhile: fn()) {
  with_server(() => {
    for ip in ["10.0.0.1"] + List.filled_by(count, n => "10.0.1.{n}") {
      add_device(ip, "x", ["1 y 2"])
    }

    // A first poll changes the map, so it would wait for the test's lock too.
    expect becomes_true(9s, () => not ann().get("/addresses").contains("pending"))
    _ = tasks.all(
      () => {
        wait(2s)
        meanwhile()
      },
      () => hold(slow.lock),
      () => {
        wait(1s)
        tasks.each_index(count, max_tasks: count, n => slow.request(n))
      },
    )
  })
}

test "polls keep to their schedule, however many requests of any kind are slow" {
  set_time_limit(5m)
  while_waiting(each(Slow.all), each(8, 40), () => {
    since = checkpoint()
    wait(22s)
    expect since.outgoing_calls("GET /devices/10.0.0.1/neighbors").size == 2
  })
}

test "a colleague is answered at once, however many of Ann's requests of any kind are slow" {
  set_time_limit(5m)
  while_waiting(each(Slow.all), each(16, 40), () => {
    hurried = bob().with_timeout(1s)
    expect hurried.get("/addresses").end is :status(200)
    expect hurried.get("/addresses/10.0.0.1").end is :status(200)
    expect register("10.0.3.1", hurried).end is :status(201)
  })
}
