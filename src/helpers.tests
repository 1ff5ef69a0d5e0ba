// What the scenes share. They run the real server beside an empty database, on a simulated network
// and clock.
import json
import server/db { Schema }
import server/scenarios { Reply, TestClient, as_user }
import server/test_db
import ./database
import ./main

const token: Str = "anns-token-for-the-tests"

pub fn with_server(scene: fn()) {
  test_db.run(
    main.main,
    database.Migrations.steps,
    settings: ["ENGINEER_TOKENS=ann:{token}"],
    scene,
  )
}

pub fn ann() -> TestClient {
  as_user("ann").with_header("authorization", "Bearer {token}")
}

pub fn register(ip: Str) -> Reply {
  ann().post("/addresses", json.object().put("ip", ip).finish())
}
