// What the scenes share. They run the real server beside an empty database and a fake simulator, on
// a simulated network and clock.
import json { Json }
import sql
import server/db { Schema }
import server/scenarios {
  FakeResponse, PeerRequest, Peers, Reply, TestClient, as_user, becomes_true, peer_address,
  start_command, wait,
}
import server/test_db
import ./database
import ./devices { Outcome }
import ./main
import ./saved_map
import ./topology { End, Neighbor, Report }

pub const token: Str = "anns-token-for-the-tests"
const bobs_token: Str = "bobs-token-for-the-tests"

// Each address is polled every ten seconds.
fn settings() -> List<Text> {
  [
    "ENGINEER_TOKENS=ann:{token},bob:{bobs_token}",
    "SIMULATOR_URL={peer_address("simulator")}",
    "POLL_INTERVAL=10s",
  ]
}

pub fn with_server(scene: fn()) {
  test_db.run(main.main, database.Migrations.steps, settings: settings().map(it => it[..]), scene)
}

// Earlier versions, with how many of the migrations each had.
pub table Version | steps: Size {
  without_history | 11
  with_long_names | 16
}

// The database is as that version left it, and no server has started yet.
pub fn with_old_database(version: Version, inserts: [Sql], scene: fn()) {
  test_db.run(
    main.main,
    database.Migrations.steps[..version.steps],
    autostart: false,
    settings: settings().map(it => it[..]),
    inserts: inserts,
    scene,
  )
}

// Starts two copies of this version at once.
pub fn upgrade(poll_interval: Str = "10s") {
  for port in [8090, 9000] {
    _ = start_command("PORT={port} POLL_INTERVAL={poll_interval}")
  }

  for client in [ann(), ann().with_port(9000)] {
    expect becomes_true(10s, () => client.get("/changes").end is :status(200))
  }
}

// Saves a poll as the version with long names did, which differed only in how it read a reply. The
// address's next poll is ten seconds after an upgrade.
fn save_old_poll(ip: Str, outcome: Outcome) {
  with db.Pool = db.new_pool(), db.Db = test_db.of_scene() {
    db.transaction(tx => {
      tx.execute(db.unchecked("""
        insert into address (ip, next_poll_at) values ({ip}, now() + {1h}) on conflict do nothing
        """))

      tx.execute(db.unchecked(match outcome {
        :answered(report) => """
          update address set status = 'answering', failure = null, device = {report.device}
          where ip = {ip}
          """
        :failed(_) => "update address set status = 'failing', failure = 'timed_out' where ip = {ip}"
      }))

      saved_map.record_poll(edit tx, ip, outcome)
    })
  }
}

// Its lines are like those of `FakeSimulator.answer`.
pub fn save_old_answer(ip: Str, device: Str, lines: [Text]) {
  neighbors = Set.of(lines).keys().map(text => {
    line = line_in(text)
    remote = End { device: line.remote_chassis_id, port: line.remote_port }
    Neighbor { port: line.local_port, remote }
  })

  save_old_poll(ip, :answered(Report { address: ip, device, neighbors: neighbors.sorted() }))
}

pub fn save_old_failure(ip: Str) { save_old_poll(ip, :failed(:timed_out)) }

// No poll can be timed to the microsecond. This change adds a node that's named after its time.
pub fn save_change_at(at: Str) {
  with db.Pool = db.new_pool(), db.Db = test_db.of_scene() {
    _ = db.execute(db.unchecked("""
      insert into change (at, cause, subject, kind, a_device, b_device, status, addresses)
      values ({at}::text::timestamptz, 'start', 'node', 'added', {at}, {at}, 'unpolled', '\{\}')
      """))
  }
}

// Waits for new addresses to be polled, but not for the others to be polled again.
pub fn wait_for_first_polls() { wait(1s) }

pub fn wait_for_next_polls() { wait(11s) }

pub fn ann() -> TestClient {
  as_user("ann").with_header("authorization", "Bearer {token}")
}

pub fn bob() -> TestClient {
  as_user("bob").with_header("authorization", "Bearer {bobs_token}")
}

pub fn register(ip: Str, by: TestClient = ann()) -> Reply {
  by.post("/addresses", json.object().put("ip", ip).finish())
}

pub fn listed_links(filter: Str = "", as_of: Str? = none) -> List<Text> {
  listed("/links", filter, as_of, describe_link)
}

pub fn listed_nodes(filter: Str = "", as_of: Str? = none) -> List<Text> {
  listed("/nodes", filter, as_of, describe_node)
}

pub fn listed_changes(filter: Str = "") -> List<Text> {
  listed("/changes", filter, none, describe_change)
}

// Like "x:1 y:2 confirmed by both, stale".
fn describe_link(link: json.Node) -> Text {
  a = "{link.at("a_device").text()}:{link.at("a_port").text()}"
  b = "{link.at("b_device").text()}:{link.at("b_port").text()}"
  mark = if link.at("stale").bool() { ", stale" } else { "" }
  "{a} {b} {link.at("state").text()} by {link.at("reported_by").text()}{mark}"
}

// Like "x answering at [10.0.0.1 10.0.0.2]".
fn describe_node(node: json.Node) -> Text {
  addresses = node.at("addresses").decode<List<Text>>().join(" ")
  "{node.at("device").text()} {node.at("status").text()} at [{addresses}]"
}

// Like "unregistered 10.0.0.1 ann: removed y unpolled at [] -> null".
fn describe_change(change: json.Node) -> Text {
  origin = ["cause", "ip", "engineer"].filter_map(name => change.at(name).opt_text()).join(" ")
  sides = ["before", "after"].map(side => match change.at("subject").text() {
    _ if change.at(side).json() == "null" => "null"
    "node" => describe_node(change.at(side))
    else => describe_link(change.at(side))
  })

  "{origin}: {change.at("kind").text()} {sides.join(" -> ")}"
}

fn listed(
  path: Str,
  filter: Str,
  as_of: Str?,
  describe: fn(json.Node) -> Text fails json.Error,
) -> List<Text> {
  var query = "filter={filter.percent_encode()}"
  if as_of is some(time) { query += "&as_of={time.percent_encode()}" }
  page = json.parse(ann().get("{path}?{query}").body)
  var described = List<Text>()
  for item in page.at("items").items() { described.push(describe(item)) }
  described
}

pub shared type FakeSimulator { pub replies: Map<Text, FakeResponse> = Map() }

pub FakeSimulator is Peers {
  fn respond(edit self, request: PeerRequest) -> FakeResponse {
    ["GET", "devices", ip, "neighbors"] = request.route else panic("the server only polls")
    @replies.get(ip) else FakeResponse { status: 504 }
  }
}

data Line is Json { local_port: Text, remote_chassis_id: Text, remote_port: Text }

// A line is like "1 y 2", where the device's port 1 sees port 2 of y. Only its own port may have
// spaces.
fn line_in(text: Str) -> Line {
  words = text.words().list()
  [_, .., remote_chassis_id, remote_port] = words else panic("three words or more")
  Line { local_port: words[..words.size - 2].join(" "), remote_chassis_id, remote_port }
}

pub fn FakeSimulator.answer(edit self, ip: Str, device: Str, lines: [Text], delay: Duration = 0s) {
  neighbors = lines.map(line => line_in(line))
  body = json.object().put("chassis_id", device).put("neighbors", neighbors).finish()
  @replies[ip] = FakeResponse { body, delay_ms: delay.ms() }
}

pub fn FakeSimulator.garble(edit self, ip: Str) { @replies[ip] = FakeResponse { body: "<html>" } }

pub fn FakeSimulator.switch_off(edit self, ip: Str) { _ = @replies.swap_remove(ip) }

// A reply from x, which has no neighbors, padded with spaces.
pub fn empty_table_of_size(bytes: Int) -> Text {
  body = `{"chassis_id":"x","neighbors":[]}`
  body + " ".repeat(bytes - body.size)
}

// The ways for a poll to go wrong, with the failure that each shows as.
pub table Fault | failure: Str {
  off           | "unreachable"
  hangs_up      | "unreachable"
  error_status  | "unreachable"
  redirect      | "unreachable"
  late          | "timed_out"
  garbled       | "bad_reply"
  no_table      | "bad_reply"
  bad_line      | "bad_reply"
  oversized     | "bad_reply"
}

pub fn FakeSimulator.break_down(edit self, ip: Str, fault: Fault) {
  body = empty_table_of_size(50)
  @replies[ip] = match fault {
    :off => return @switch_off(ip)
    :hangs_up => FakeResponse { status: 0 }
    :error_status => FakeResponse { status: 500, body }
    :redirect => FakeResponse {
      status: 307,
      headers: [("location", "/devices/10.0.0.2/neighbors")],
      body,
    }
    :late => FakeResponse { body, delay_ms: 6000 }
    :garbled => return @garble(ip)
    :no_table => FakeResponse { body: `{"chassis_id":"x"}` }
    :bad_line => FakeResponse { body: `{"chassis_id":"x","neighbors":[{"local_port":"1"}]}` }
    :oversized => FakeResponse { body: empty_table_of_size((4 << 20) + 1) }
  }
}
