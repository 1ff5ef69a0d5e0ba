// The map as it was, which /links and /nodes give for an `as_of`.
import time
import server/scenarios { Peers }
import ./testing/cables_life { cable, core, core_twice, edge, moved, silent_edge, with_cables_life }
import ./testing/fake_simulator { FakeSimulator }
import ./testing/lists { get_list, listed_links, listed_nodes, time_of }
import ./testing/service { with_server }

with scenarios, Peers = FakeSimulator {}

test "the map as of a change's time has that change, and none that came later" {
  with_cables_life(() => {
    first = time_of(1)
    for as_of in [
      "{first}",
      time.Timestamp.of(first).format_with_offset(120),
      "{time_of(4) - 1us}",
    ] {
      expect listed_links(as_of: as_of) == ["{cable} one_sided by a"]
      expect listed_nodes(as_of: as_of) == [core, "edge unpolled at []"]
    }

    // The second is a nanosecond early.
    for as_of in [
      "{first - 1us}",
      time.Timestamp.of(first - 1us).format_fixed(6).replace("Z", "999Z"),
    ] {
      expect listed_links(as_of: as_of).is_empty() and listed_nodes(as_of: as_of).is_empty()
    }

    for as_of in ["2100-01-01T00:00:00Z", "9999-12-31T23:59:59-12:00"] {
      expect listed_links(as_of: as_of) == ["{moved} confirmed by both"]
      expect listed_nodes(as_of: as_of) == [core, edge]
    }
  })
}

test "a search of a past map is about the nodes and the addresses as they were" {
  with_cables_life(() => {
    (then, stale) = ("{time_of(7)}", "{cable} confirmed by both, stale")
    for filter in [
      `node.status = "silent"`,
      `address.ip = "10.0.1.1"`,
      `node.address.ip = "::ffff:10.0.1.1" and port = "1"`,
      `address.any() and port = "1" and address.any(^device = "core")`,
      `address.any(ip = "10.0.0.2" and ^peer_port = "1")`,
    ] {
      expect listed_links(filter).is_empty() and listed_links(filter, then) == [stale]
    }

    expect listed_links(`address.ip = "10.0.1.1" and port = "7"`, then).is_empty()
    expect listed_links(`address.ip = "10.0.1.1"`, "{time_of(5)}").is_empty()
    expect listed_nodes(`address.ip = "10.0.1.1"`, then) == [core_twice]
    expect listed_nodes(`status = "silent"`, then) == [silent_edge]
  })
}

test "of an address, a past map only knows the ip" {
  with_server(() => {
    as_of = each("{Clock.now()}", "2100-01-01T00:00:00Z")
    for filter in [
      `address.status = "failing"`,
      `address.device = "core"`,
      `address.any(^device = device)`,
      `address.failure = null`,
      `address.any(ip = "10.0.0.1" and last_polled_at != null)`,
      `address.last_answered_at != null`,
    ] {
      for path in ["/links", "/nodes"] {
        expect get_list(path, filter).status() == 200
        expect get_list(path, filter, as_of).status() == 400
      }
    }

    expect get_list("/addresses", as_of: as_of).status() == 400
  })
}

test "a time that can't be read is refused, and so is one before the history began" {
  with_server(() => {
    for path in ["/links", "/nodes"] {
      for as_of in [
        "2020-01-01T00:00:00Z",
        "0000-01-01T00:00:00+01:00",
        "yesterday",
        "",
        "2100-01-01",
        "2100-01-01T00:00:00",
        "9999-02-30T00:00:00Z",
      ] {
        expect (as_of, get_list(path, as_of: as_of).status()) == (as_of, 400)
      }
    }
  })
}
