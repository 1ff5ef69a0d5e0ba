// Runs the real service beside an empty database, on a simulated network and clock, and calls it as
// its engineers.
import json
import server/db { Schema }
import server/scenarios { Peers, Reply, TestClient, as_user, peer_address, wait }
import server/test_db
import ../database
import ../main
import ./fake_simulator { FakeSimulator }

with Peers = FakeSimulator {}

pub const token: Str = "anns-token-for-the-tests"
const bobs_token: Str = "bobs-token-for-the-tests"

// Each address is polled every ten seconds.
pub fn settings() -> List<Text> {
  [
    "ENGINEER_TOKENS=ann:{token},bob:{bobs_token}",
    "SIMULATOR_URL={peer_address("simulator")}",
    "POLL_INTERVAL=10s",
  ]
}

pub fn with_server(scene: fn()) {
  test_db.run(main.main, database.Migrations.steps, settings: settings().map(it => it[..]), scene)
}

// Waits for new addresses to be polled, but not for the others to be polled again.
pub fn wait_for_first_polls() { wait(1s) }

pub fn wait_for_next_polls() { wait(11s) }

pub fn ann() -> TestClient {
  as_user("ann").with_header("authorization", "Bearer {token}")
}

pub fn bob() -> TestClient {
  as_user("bob").with_header("authorization", "Bearer {bobs_token}")
}

pub fn register(ip: Str, by: TestClient = ann()) -> Reply {
  by.post("/addresses", json.object().put("ip", ip).finish())
}

// Has the device answer at this address, and registers it. It doesn't wait for the first poll.
pub fn add_device(ip: Str, device: Str, lines: [Text], delay: Duration = 0s) {
  Peers.answer(ip, device, lines, delay)
  expect register(ip).status() == 201
}
