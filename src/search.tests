import server/scenarios { Peers, anonymous }
import ./testing/fake_simulator { FakeSimulator }
import ./testing/lists { get_list, listed_links, listed_nodes }
import ./testing/service {
  add_device, ann, register, wait_for_first_polls, wait_for_next_polls, with_server,
}

with scenarios, Peers = FakeSimulator {}

const mac: Str = "00:1a:2b:3c:4d:5e"

const mac_x: Str = "00:1a:2b:3c:4d:5e:9 x:3 one_sided by b"
const x_y: Str = "x:1 y:2 confirmed by both"
const x_z: Str = "x:2 z:1 confirmed by both, stale"

// x has two addresses, z has stopped answering, and 10.0.0.9 never has.
fn with_network(scene: fn()) {
  with_server(() => {
    for ip in ["10.0.0.1", "2001:db8::1"] { Peers.answer(ip, "x", ["1 y 2", "2 z 1", "3 {mac} 9"]) }
    Peers.answer("10.0.0.2", "y", ["2 x 1"])
    Peers.answer("10.0.0.3", "z", ["1 x 2"])
    for ip in ["10.0.0.1", "2001:db8::1", "10.0.0.2", "10.0.0.3", "10.0.0.9"] { _ = register(ip) }
    wait_for_first_polls()
    Peers.switch_off("10.0.0.3")
    wait_for_next_polls()
    scene()
  })
}

test "links are found by a device or a port at either end" {
  with_network(() => {
    expect listed_links(" ") == [mac_x, x_y, x_z]
    expect listed_links(`device = "x"`) == [mac_x, x_y, x_z]
    expect listed_links(`device = "y"`) == [x_y]
    expect listed_links(`device = "001A.2B3C.4D5E"`) == [mac_x]
    expect listed_links(`port = "2"`) == [x_y, x_z]
    expect listed_links(`device = "z" and peer = "x"`) == [x_z]
    expect listed_links(`device != "z" and peer != "z"`) == [mac_x, x_y]
    expect listed_links(`address.ip = "10.0.0.2"`) == [x_y]
    expect listed_links(`address.any(ip = "10.0.0.1" and ^port = "2")`) == [x_z]
    expect listed_links(`device = "' or 1 = 1 --"`).is_empty()
  })
}

test "a device and a port have to be at the same end" {
  with_network(() => {
    expect listed_links(`device = "x" and port = "2"`) == [x_z]
    expect listed_links(`device = "x" and peer_port = "2"`) == [x_y]
  })
}

test "contains, starts_with and like ignore the case of letters, and = doesn't" {
  with_network(() => {
    for operator in ["contains", "starts_with", "like"] {
      expect listed_links("device {operator} 'Y'") == [x_y]
    }

    expect listed_links(`device = "Y"`).is_empty() and listed_links(`device in ("Y")`).is_empty()
  })
}

test "only a whole MAC address is found in another spelling" {
  with_network(() => {
    expect listed_links(`device = "00-1A-2B-3C-4D-5E"`) == [mac_x]
    expect listed_links(`device starts_with "00:1A:2B"`) == [mac_x]
    expect listed_links(`device starts_with "001a.2b"`).is_empty()
  })
}

test "an access point that's named after its MAC address is found by that part of its name" {
  with_server(() => {
    add_device("10.0.0.1", "x", ["1 AP001a.2b3c.4d5e eth0"])
    wait_for_first_polls()
    expect listed_nodes(`device contains "001a.2b3c.4d5e"`) == ["AP001a.2b3c.4d5e unpolled at []"]
  })
}

test "links are found by their state, and by which end reports them" {
  with_network(() => {
    expect listed_links(`state = "confirmed"`) == [x_y, x_z]
    expect listed_links(`state = "one_sided"`) == [mac_x]
    expect listed_links(`stale`) == [x_z]
    expect listed_links(`device starts_with "00:" and not reported`) == [mac_x]
    expect listed_links(`device = "x" and not reported`).is_empty()
    expect listed_links(`node.status = "silent"`) == [x_z]
  })
}

test "a link that a polled device fails to report is told from a link to a phone" {
  with_server(() => {
    Peers.answer("10.0.0.1", "core", ["1 edge 7", "2 phone eth0"])
    Peers.answer("10.0.0.2", "edge", [])
    for n in 1..=2 { _ = register("10.0.0.{n}") }
    wait_for_first_polls()

    to_edge = "core:1 edge:7 one_sided by a"
    expect listed_links(`state = "one_sided"`) == [to_edge, "core:2 phone:eth0 one_sided by a"]
    expect listed_links(`not reported and node.status != "unpolled"`) == [to_edge]
  })
}

test "engineers see which devices and addresses have stopped answering" {
  with_network(() => {
    expect listed_nodes(`status = "silent"`) == ["z silent at [10.0.0.3]"]
    expect listed_nodes(`address.ip = "2001:DB8:0::1"`) == ["x answering at [10.0.0.1 2001:db8::1]"]

    failing = get_list("/addresses", `status = "failing"`)
    expect failing.int_at("items.size") == 2
    expect failing.text_at("items.0.ip") == "10.0.0.3" and failing.text_at("items.0.device") == "z"
    expect failing.text_at("items.1.ip") == "10.0.0.9"
      and failing.json_at("items.1.device") == "null"
  })
}

test "addresses are found by when they last answered" {
  with_network(() => {
    then = ann().get("/addresses/10.0.0.3").text_at("last_answered_at")
    filter = "last_answered_at <= {then} and last_polled_at > {then}"
    silent = get_list("/addresses", filter)
    expect silent.int_at("items.size") == 1 and silent.text_at("items.0.ip") == "10.0.0.3"
  })
}

test "a search's results come in pages" {
  with_network(() => {
    first = get_list("/links", `device = "x"`, limit: 2)
    second = get_list("/links", `device = "x"`, limit: 2, after: first.text_at("next"))
    expect first.int_at("items.size") == 2 and second.int_at("items.size") == 1
    expect second.text_at("items.0.b_device") == "z" and not second.contains("next")
  })
}

test "any list's next page has the rest, even if the last page's items have gone" {
  with_server(() => {
    path = each("/links", "/nodes", "/addresses")
    padding = each("", "x".repeat(254), "é".repeat(127), `"`.repeat(254))
    for n in 1..=3 {
      add_device("10.0.0.{n}", "{padding}{n}", ["{padding}p {padding}{n} {padding}q"])
    }

    wait_for_first_polls()
    after = get_list(path, limit: 1).text_at("next")
    expect ann().delete("/addresses/10.0.0.1").status() == 204
    rest = get_list(path, after: after)
    expect rest.status() == 200 and rest.int_at("items.size") == 2
    expect rest.body == ann().get(path).body
  })
}

test "a search that can't be read gets 400" {
  with_server(() => {
    deep = each(
      "(".repeat(3000) + "stale" + ")".repeat(3000),
      "not ".repeat(3000) + "stale",
      "node.".repeat(3000) + "status = 1",
    )

    for filter in [
      "device =",
      `colour = "red"`,
      "port = 2",
      "port = 2027-03-01",
      "address.last_polled_at contains 2027-03-01",
      "address.any(2027-03-01 like last_polled_at)",
      `^state = "confirmed"`,
      "a; drop table link",
      "port = '\u{0}'",
      deep,
    ] {
      expect get_list("/links", filter).status() == 400
    }
  })
}

test "a search's limits count what was typed, and not the spellings that it's tried in" {
  with_server(() => {
    path = each("/links", "/changes")
    for term in ["port<'Gi1'", "port like 'Ethernet1'", "peer_port='Gi1'"] {
      for (count, status) in [(250, 200), (251, 400)] {
        filter = List.filled(count, "{term}").join(" or ")
        expect get_list(path, filter).status() == status
      }
    }

    // A name with one spelling shows how deep a search may be.
    for depth in 1..=60 {
      statuses = ["1", "Gi1"].map(name => {
        filter = "not (stale or ".repeat(depth) + "port < '{name}'" + ")".repeat(depth)
        get_list(path, filter).status()
      })

      expect statuses[0] == statuses[1]
    }
  })
}

const now_and_later: [Str?] = [none, "2100-01-01T00:00:00Z"]

// Joins `term` by `or`, with N from 0 up.
fn expect_most_terms(path: Str, term: Str, most: Int, as_of: Str? = none) {
  for (count, status) in [(most, 200), (most + 1, 400)] {
    filter = List.filled_by(count, n => term.replace("N", "{n}")).join(" or ")
    expect (path, count, get_list(path, filter, as_of).status()) == (path, count, status)
  }
}

test "a search may have as many addresses and comparisons as its list allows, and no more" {
  with_server(() => {
    for as_of in now_and_later {
      expect_most_terms("/links", "address.ip = '10.9.0.N'", 25, as_of)
      expect_most_terms("/nodes", "address.ip = '10.9.0.N'", 50, as_of)
    }

    for path in ["/nodes", "/addresses"] { expect_most_terms(path, "device = 'N'", 500) }
    names = List.filled_by(600, n => "'{n}'").join(", ")
    expect get_list("/nodes", "device in ({names})").status() == 200
  })
}

test "a search can't name the column that puts addresses in order" {
  with_server(() => {
    for as_of in now_and_later {
      for path in ["/links", "/nodes"] {
        expect get_list(path, `address.ip_order = ""`, as_of).status() == 400
      }
    }

    expect get_list("/changes", `ip_order = ""`).status() == 400
  })
}

test "a search with two mistakes is told of the one that's checked first" {
  with_server(() => {
    for (filter, told) in [
      (`address.failure = null or state = "x"`, "state is confirmed or one_sided"),
      (`colour = 1 or address.failure = null`, "with as_of, an address only has its ip"),
      (`address.ip < "10.0" or colour = 1`, "there's no field named colour"),
      (`address.ip < "10.0"`, "only compare an ip with a whole address"),

      // These relations don't exist.
      (`nodes.status = "answering"`, "there's no relation named nodes"),
      (`nodes.status = "silent"`, "an address's status is"),
      (`peer_node.status = "failing"`, "a node's status is"),
      (`peer_address.failure = null`, "with as_of, an address only has its ip"),
    ] {
      refused = get_list("/links", filter, as_of: "2020-01-01T00:00:00Z")
      expect (filter, refused.status(), refused.contains(told)) == (filter, 400, true)
    }

    hidden = get_list("/changes", `ip_order = "" or colour = 1`)
    expect hidden.status() == 400 and hidden.contains("there's no field named ip_order")
  })
}

test "a state that doesn't exist is refused, and doesn't just find nothing" {
  with_server(() => {
    refused = get_list("/links", `state = "one-sided"`)
    expect refused.status() == 400 and refused.contains("confirmed or one_sided")

    for (path, filter) in [
      ("/links", `stale or state != "stale"`),
      ("/links", `state in ("confirmed", "Confirmed")`),
      ("/links", `node.status = "failing"`),
      ("/links", `node.any(^state = "stale")`),
      ("/links", `node.any(address.any(^status = "failing"))`),
      ("/links", `node.any(address.any(^^state in ("stale")))`),
      ("/links", `reported_by = "neither"`),
      ("/nodes", `"down" = status`),
      ("/nodes", `address.any(^status = "failing")`),
      ("/nodes", `address.status = "silent"`),
      ("/addresses", `failure = "timeout"`),
    ] {
      expect get_list(path, filter).status() == 400
    }

    expect listed_nodes(`status = "answering" and address.status = "failing"`).is_empty()
    expect listed_nodes(`address.any(status = "failing" and ^status = "silent")`).is_empty()
  })
}
