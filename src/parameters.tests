// A list never passes over a parameter that no list has.
import server/scenarios { Peers, anonymous }
import ./helpers { FakeSimulator, ann, register, wait_for_first_polls, with_server }

with scenarios, Peers = FakeSimulator {}

test "a list refuses a parameter that it doesn't take, and names it" {
  with_server(() => {
    for (target, name) in [
      ("/links?asof=2020-01-01T00:00:00Z", "asof"),
      ("/links?state=confirmed", "state"),
      ("/nodes?Filter=", "Filter"),
      ("/addresses?ip=10.0.0.1", "ip"),
      ("/changes?limit=5&since=3", "since"),
    ] {
      refused = ann().get(target)
      expect (target, refused.status()) == (target, 400)
      expect refused.contains("{name}: ") and refused.contains("filter, limit")
      expect anonymous().get(target).status() == 401
    }
  })
}

test "a list's own parameters may be empty, and the other routes ignore any" {
  with_server(() => {
    Peers.answer("10.0.0.1", "x", List.filled_by(6, n => "{n} y {n}"))
    _ = register("10.0.0.1")
    wait_for_first_polls()

    page = ann().get("/links?filter=&after=&limit=5")
    expect page.int_at("items.size") == 5 and page.contains("next")
    for target in ["/changes?as_of=yesterday", "/addresses/10.0.0.1?x=1", "/healthz?x=1"] {
      expect ann().get(target).status() == 200
    }

    expect ann().post("/addresses?x=1", `{"ip":"10.0.0.2"}`).status() == 201
    expect ann().delete("/addresses/10.0.0.2?x=1").status() == 204
  })
}
