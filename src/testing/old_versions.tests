// Sets up a database as an earlier version left it, and starts this version on it.
import sql
import server/db { Schema }
import server/scenarios { becomes_true, start_command }
import server/test_db
import ../database
import ../devices { Outcome }
import ../main
import ../topology { End, Neighbor, Report }
import ./direct_sql { in_one_transaction }
import ./fake_simulator { line_in }
import ./service { ann, settings }

// Earlier versions, with how many of the migrations each had.
pub table Version | steps: Size {
  without_history | 11
  with_long_names | 16
}

// The database is as that version left it, and no server has started yet.
pub fn with_old_database(version: Version, inserts: [Sql], scene: fn()) {
  test_db.run(
    main.main,
    database.Migrations.steps[..version.steps],
    autostart: false,
    settings: settings().map(it => it[..]),
    inserts: inserts,
    scene,
  )
}

// Starts two copies of this version at once.
pub fn upgrade(poll_interval: Str = "10s") {
  for port in [8090, 9000] {
    _ = start_command("PORT={port} POLL_INTERVAL={poll_interval}")
  }

  for client in [ann(), ann().with_port(9000)] {
    expect becomes_true(10s, () => client.get("/changes").end is :status(200))
  }
}

// Saves a poll as the version with long names did, which differed only in how it read a reply. The
// address's next poll is ten seconds after an upgrade.
fn save_old_poll(ip: Str, outcome: Outcome) {
  insert: Sql = """
    insert into address (ip, next_poll_at) values ({ip}, now() + {1h}) on conflict do nothing
    """

  update: Sql = match outcome {
    :answered(report) => """
      update address set status = 'answering', failure = null, device = {report.device}
      where ip = {ip}
      """
    :failed(_) => "update address set status = 'failing', failure = 'timed_out' where ip = {ip}"
  }

  in_one_transaction([:send(insert), :send(update), :record_poll(ip, outcome)])
}

// Its lines are like those of `FakeSimulator.answer`.
pub fn save_old_answer(ip: Str, device: Str, lines: [Text]) {
  neighbors = Set.of(lines).keys().map(text => {
    line = line_in(text)
    remote = End { device: line.remote_chassis_id, port: line.remote_port }
    Neighbor { port: line.local_port, remote }
  })

  save_old_poll(ip, :answered(Report { address: ip, device, neighbors: neighbors.sorted() }))
}

pub fn save_old_failure(ip: Str) { save_old_poll(ip, :failed(:timed_out)) }
