// Nobody without a token sees or changes the map. These find the routes themselves, so they cover
// any that are added later.
import server/scenarios { Peers, TestClient, anonymous, as_user, checkpoint, served_routes }
import server/two_worlds
import ./testing/fake_simulator { FakeSimulator }
import ./testing/lists { listed_links }
import ./testing/service { add_device, ann, register, token, wait_for_first_polls, with_server }

with scenarios, Peers = FakeSimulator {}

fn strangers() -> List<TestClient> {
  wrong: List<Text> = [
    "Bearer ",
    "Bearer ann",
    "Bearer {token[..token.size - 1]}",
    "Bearer {token}x",
    "Bearer {token.upper_ascii()}",
    "Bearer a-guess",
  ]

  [anonymous()] + wrong.map(header => as_user("eve").with_header("authorization", header))
}

test "every route but /healthz refuses a missing token, and one that's nearly right" {
  with_server(() => {
    add_device("10.0.0.1", "x", ["1 y 2"])
    wait_for_first_polls()

    routes = served_routes().filter(route => route.1 != "/healthz")
    expect routes.size >= 6
    for (method, pattern) in routes {
      body = if method == "POST" { `{"ip":"10.0.0.2"}` } else { "" }
      for stranger in strangers() {
        expect stranger.call(method, pattern.replace(":ip", "10.0.0.1"), body).status() == 401
      }
    }

    expect anonymous().get("/healthz").status() == 200
    expect ann().get("/addresses").int_at("items.size") == 1
    expect listed_links() == ["x:1 y:2 one_sided by a"]
  })
}

test "a stranger can't tell whether a device is on the map" {
  set_time_limit(5m)
  two_worlds.run(with_server, worlds => {
    Peers.answer("10.0.0.1", "vault", ["1 y 2"])
    _ = worlds.secretly(owner: ann(), outsiders: strangers()[..3], () => register("10.0.0.1"))
    wait_for_first_polls()
    worlds.also_get(["/addresses/10.0.0.1", "/healthz"])
  })
}

test "a token isn't logged, saved or sent to the simulator" {
  with_server(() => {
    since = checkpoint()
    _ = register("10.0.0.1")
    expect ann().get("/links?filter=(").status() == 400
    expect as_user("eve").with_header("authorization", "Bearer {token}x").get("/links").status()
      == 401
    wait_for_first_polls()
    expect since.places_reached("10.0.0.1").has(:peer("simulator"))
    expect since.places_reached(token).is_empty()
  })
}
