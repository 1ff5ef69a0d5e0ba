// What /changes lists, and what a search of it finds.
import server/scenarios { Peers, Reply, anonymous, kill, move_clock, start, wait }
import ./testing/cables_life { cable, core, core_twice, with_cables_life }
import ./testing/fake_simulator { FakeSimulator }
import ./testing/lists {
  added_by, change_numbers, get_list, listed_changes, listed_links, listed_nodes, time_of,
}
import ./testing/service {
  add_device, ann, bob, register, wait_for_first_polls, wait_for_next_polls, with_server,
}

with scenarios, Peers = FakeSimulator {}

// ## A cable's life

test "each step of a cable's life is listed, also after a restart and in pages" {
  with_cables_life(() => {
    whole = ann().get("/changes")
    kill()
    start([])
    expect ann().get("/changes").body == whole.body and whole.int_at("items.size") == 15

    var page = get_list("/changes", limit: 4)
    for n in 0..15 {
      if n > 0 and n % 4 == 0 {
        page = get_list("/changes", limit: 4, after: page.text_at("next"))
      }

      expect page.json_at("items.{n % 4}") == whole.json_at("items.{n}")
    }

    expect page.int_at("items.size") == 3 and not page.contains("next")
    expect anonymous().get("/changes").status() == 401
  })
}

// The numbers have no gaps here.
test "changes are found by their device, their port, what they did and why" {
  with_cables_life(() => {
    expect change_numbers(`status = "silent"`) == [7]
    expect change_numbers(`ip = "::ffff:10.0.1.1"`) == [6, 11]
    expect change_numbers(`device = "core" and port = "1"`) == [3, 5, 8, 10, 12, 14]
    expect change_numbers(`device = "core" and port = "7"`) == []
    expect change_numbers(`old_state = "confirmed" and state != "confirmed"`) == [12]
    expect change_numbers(`cause = "unregistered" and engineer = "ann"`) == [11]
    expect change_numbers(`subject = "link" and kind != "changed"`) == [3, 13, 14]
    expect change_numbers(`old_status = "silent" or old_stale and not stale`) == [9, 10]
    expect change_numbers(`number > 13`) == [14, 15]
    expect change_numbers("at = {time_of(7)}") == [7, 8]
    expect change_numbers("at > {time_of(11)}") == [12, 13, 14, 15]
  })
}

test "a node's change has a device, and what a change lacks is null" {
  with_cables_life(() => {
    (of_nodes, of_links) = (change_numbers(`subject = "node"`), change_numbers(`subject = "link"`))
    expect change_numbers(`subject = "node" and device != "core"`) == [2, 4, 7, 9]
    expect change_numbers(`peer = "core"`) == of_links
      and change_numbers(`status = null`) == of_links
    for field in ["port", "peer", "peer_port"] {
      expect change_numbers("{field} = null") == of_nodes
    }

    expect change_numbers(`device = null`) == [] and change_numbers(`engineer != null`) == [11]
    expect change_numbers(`subject = "link" and state = null and stale = null`) == [14]
  })
}

test "a choice or a field that no change can have is refused" {
  with_server(() => {
    for filter in [
      `kind = "deleted"`,
      `subject != "address"`,
      `cause in ("answer", "timeout")`,
      `"stale" = state`,
      `old_state = "one-sided"`,
      `status = "failing"`,
      `not old_status = "pending"`,
      `reported`,
      `node.status = "silent"`,
    ] {
      expect (filter, get_list("/changes", filter).status()) == (filter, 400)
    }
  })
}

// ## Other changes

test "a change has every field, and shows its item as that item's list does" {
  with_server(() => {
    add_device("10.0.0.1", "x", ["1 x 2"])
    wait_for_first_polls()
    listed = ann().get("/changes")
    for n, (subject, path) in [("node", "/nodes"), ("link", "/links")] {
      expect listed.json_at("items.{n}")
        == "\{\"number\":{n + 1},\"at\":\"{time_of(1)}\","
          + "\"subject\":\"{subject}\",\"kind\":\"added\",\"before\":null,"
          + "\"after\":{ann().get(path).json_at("items.0")},"
          + `"cause":"answer","ip":"10.0.0.1","engineer":null}`
    }
  })
}

test "unregistering records all that goes, and who took it away" {
  with_server(() => {
    add_device("2001:db8::1", "y", ["1 x 2"])
    wait_for_first_polls()
    _ = register("10.0.0.9")
    expect added_by(() => {
      for ip in ["10.0.0.9", "2001:DB8:0::1"] {
        expect bob().delete("/addresses/{ip}").status() == 204
      }
    })
      == [
        "unregistered 2001:db8::1 bob: removed x unpolled at [] -> null",
        "unregistered 2001:db8::1 bob: removed y answering at [2001:db8::1] -> null",
        "unregistered 2001:db8::1 bob: removed x:2 y:1 one_sided by b -> null",
      ]

    expect listed_changes().size == 6
  })
}

// core has stopped seeing its phone, but its second address went dead before that.
fn with_dead_address(scene: fn()) {
  with_server(() => {
    add_device("10.0.0.1", "core", ["1 edge 7", "2 phone eth0"])
    add_device("10.0.0.2", "edge", [])
    wait_for_first_polls()
    add_device("10.0.1.1", "core", ["1 edge 7", "2 phone eth0"])
    wait_for_first_polls()
    Peers.switch_off("10.0.1.1")
    wait_for_next_polls()
    Peers.answer("10.0.0.1", "core", ["1 edge 7"])
    wait_for_next_polls()
    scene()
  })
}

test "a link that only a dead address reports is stale, and goes when that's unregistered" {
  with_dead_address(() => {
    to_phone = "core:2 phone:eth0 one_sided by a, stale"
    expect listed_nodes(`device = "core"`) == [core_twice]
    expect listed_links() == ["{cable} one_sided by a", to_phone]
    expect added_by(() => { expect ann().delete("/addresses/10.0.1.1").status() == 204 }) == [
      "unregistered 10.0.1.1 ann: changed {core_twice} -> {core}",
      "unregistered 10.0.1.1 ann: removed phone unpolled at [] -> null",
      "unregistered 10.0.1.1 ann: removed {to_phone} -> null",
    ]
  })
}

test "an address that's registered again starts afresh, and keeps its changes" {
  with_dead_address(() => {
    expect ann().delete("/addresses/10.0.1.1").status() == 204
    earlier = change_numbers(`ip = "10.0.1.1"`)
    added = register("10.0.1.1")
    expect added.status() == 201 and added.text_at("status") == "pending"

    wait_for_first_polls()
    polled = ann().get("/addresses/10.0.1.1")
    expect polled.text_at("status") == "failing" and polled.text_at("failure") == "unreachable"
    for field in ["device", "last_answered_at"] {
      expect added.json_at(field) == "null" and polled.json_at(field) == "null"
    }

    expect earlier.size == 4 and change_numbers(`ip = "10.0.1.1"`) == earlier
  })
}

test "a new chassis id changes both nodes at once, and not the neighbor that stays" {
  with_server(() => {
    add_device("10.0.0.1", "x", ["1 y 2"])
    wait_for_first_polls()
    expect added_by(() => Peers.answer("10.0.0.1", "w", ["1 y 2"])) == [
      "answer 10.0.0.1: added null -> w answering at [10.0.0.1]",
      "answer 10.0.0.1: removed x answering at [10.0.0.1] -> null",
      "answer 10.0.0.1: added null -> w:1 y:2 one_sided by a",
      "answer 10.0.0.1: removed x:1 y:2 one_sided by a -> null",
    ]
  })
}

test "a change is later than the last, even if the clock has been set back" {
  with_server(() => {
    add_device("10.0.0.1", "x", [])
    wait_for_first_polls()
    expect Clock.now() - 1s <= time_of(1) <= Clock.now()
    move_clock(0s - 1h)
    expect ann().delete("/addresses/10.0.0.1").status() == 204
    expect time_of(2) == time_of(1) + 1us and change_numbers("at > {time_of(1)}") == [2]
  })
}
