// A list never passes over a parameter that no list has.
import json
import random { Rng }
import server/scenarios { Peers, anonymous, served_routes }
import ../testing/fake_simulator { FakeSimulator }
import ../testing/service { add_device, ann, wait_for_first_polls, with_server }

with scenarios, Peers = FakeSimulator {}

test "a list refuses a parameter that it doesn't take, and names it" {
  with_server(() => {
    for (target, name) in [
      ("/links?asof=2020-01-01T00:00:00Z", "asof"),
      ("/links?state=confirmed", "state"),
      ("/nodes?Filter=", "Filter"),
      ("/addresses?ip=10.0.0.1", "ip"),
      ("/changes?limit=5&since=3", "since"),
    ] {
      refused = ann().get(target)
      expect (target, refused.status()) == (target, 400)
      expect refused.contains("{name}: ") and refused.contains("filter, limit")
      expect anonymous().get(target).status() == 401
    }
  })
}

test "a list's own parameters may be empty, and the other routes ignore any" {
  with_server(() => {
    add_device("10.0.0.1", "x", List.filled_by(6, n => "{n} y {n}"))
    wait_for_first_polls()

    page = ann().get("/links?filter=&after=&limit=5")
    expect page.int_at("items.size") == 5 and page.contains("next")
    for target in ["/changes?as_of=yesterday", "/addresses/10.0.0.1?x=1", "/healthz?x=1"] {
      expect ann().get(target).status() == 200
    }

    expect ann().post("/addresses?x=1", `{"ip":"10.0.0.2"}`).status() == 201
    expect ann().delete("/addresses/10.0.0.2?x=1").status() == 204
  })
}

test "one address and the changes ignore as_of" {
  with_server(() => {
    add_device("10.0.0.1", "core", ["2 edge 7"])
    wait_for_first_polls()
    for path in ["/addresses/10.0.0.1", "/changes"] {
      given = ann().get("{path}?as_of=yesterday")
      expect given.status() == 200 and given.body == ann().get(path).body
    }
  })
}

test "a list names the parameter that's wrong, and first one that it doesn't take" {
  with_server(() => {
    for path in ["/links", "/nodes", "/addresses", "/changes"] {
      expect ann().get("{path}?limit=1000").status() == 200
      for (query, field) in [
        ("limit=1001", "limit"),
        ("limit=", "limit"),
        ("filter=stale&filter=stale", "filter"),
        ("limit=0&asof=1", "asof"),
        ("filter=(&asof=1", "asof"),
      ] {
        refused = ann().get("{path}?{query}")
        expect (query, refused.status(), refused.text_at("field")) == (query, 400, field)
      }
    }
  })
}

test "a bad as_of is refused before a bad filter, unless the list ignores it" {
  with_server(() => {
    for path in ["/links", "/nodes", "/addresses"] {
      expect ann().get("{path}?as_of=x&filter=(").text_at("error").starts_with("as_of is")
    }

    refused = ann().get("/changes?as_of=x&filter=(")
    expect refused.status() == 400 and refused.body == ann().get("/changes?filter=(").body
  })
}

// ## Drawn parameters

// /links refuses each of these values, which shows that the parameter was read.
const telling: List<(Text, Text)> = [
  ("filter", "("),
  ("limit", "0"),
  ("after", "nonsense"),
  ("as_of", "yesterday"),
]

// One of the four names, often with a character added, dropped or changed.
fn random_name(edit rng: Rng) -> Text {
  name = telling[rng.below(telling.size)].0
  at = rng.below(name.size)
  others: List<Text> = ["", " ", "s", "_", ".", "[]", ";", "&", "=", "?", "%", "é", "\u{0}"]
  other = others[rng.below(others.size)]
  match rng.below(6) {
    0 => name[..at] + other + name[at..]
    1 => name[..at] + other + name[at + 1..]
    2 => name[..at] + name[at..].upper_ascii()
    3 => name + other
    4 => other
    else => name
  }
}

// Escapes the bytes that need it, and some that don't.
fn escaped(edit rng: Rng, name: Str) -> Text {
  var text = ""
  for byte in name.bytes {
    is_plain = byte.is_letter() and rng.below(4) > 0
    text += if is_plain { "{Char(byte)}" } else { "%{Int(byte).hex(2)}" }
  }

  text
}

// This finds the lists itself, so it covers any that's added later.
test "a list answers only if it has every parameter that it's given" {
  with_server(() => {
    lists = served_routes()
      .filter(((method, path)) => method == "GET" and ann().get(path).contains(`"items"`))
      .map(route => route.1)
    expect lists.size >= 4

    var rng = random.new(1)
    for _ in 0..300 {
      name = random_name(edit rng)
      if telling.first_where(it => it.0 == name) is some((_, value)) {
        target = "/links?{escaped(edit rng, name)}={value}"
        expect (target, ann().get(target).status()) == (target, 400)
        expect ann().get(target).body == ann().get("/links?{name}={value}").body
        continue
      }

      value = ["=", "=1", if name.is_empty() { "=?" } else { "" }][rng.below(3)]
      var pairs: List<Text> = ["limit=5", "filter=", "", escaped(edit rng, name) + value]
      rng.shuffle(edit pairs)
      for path in lists {
        target = "{path}?{pairs.join("&")}"
        refused = ann().get(target)
        expect (target, refused.status()) == (target, 400)
        named = json.parse(refused.body).at("field").opt_text() else ""
        expect (target, named) == (target, name)
      }
    }
  })
}
