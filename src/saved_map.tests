import server/scenarios { FakeResponse, Peers, set_peer, wait }
import ./testing/fake_simulator { FakeSimulator, Fault, empty_table_of_size }
import ./testing/lists { listed_links, listed_nodes }
import ./testing/service {
  add_device, ann, register, wait_for_first_polls, wait_for_next_polls, with_server,
}

with scenarios, Peers = FakeSimulator {}

test "a device on three addresses is one node, and its link is confirmed by the other end" {
  with_server(() => {
    for n in [3, 1, 2] { add_device("10.0.0.{n}", "x", ["1 y 2"]) }
    wait_for_first_polls()
    expect listed_nodes() == ["x answering at [10.0.0.1 10.0.0.2 10.0.0.3]", "y unpolled at []"]
    expect listed_links() == ["x:1 y:2 one_sided by a"]

    add_device("10.0.1.1", "y", ["2 x 1", "2 x 1"])
    wait_for_first_polls()
    expect listed_nodes()[1] == "y answering at [10.0.1.1]"
    expect listed_links() == ["x:1 y:2 confirmed by both"]
  })
}

test "a device is one node when its neighbor groups its MAC address differently" {
  with_server(() => {
    add_device("10.0.0.1", "001a-2b3c-4d5e", ["1 y 2"])
    add_device("10.0.0.2", "y", ["2 00:1a:2b:3c:4d:5e 1"])
    wait_for_first_polls()
    expect listed_links() == ["00:1a:2b:3c:4d:5e:1 y:2 confirmed by both"]
    expect listed_nodes().size == 2
  })
}

test "failed polls leave the links, as stale, until the devices answer again" {
  with_server(() => {
    add_device("10.0.0.1", "x", ["1 y 2", "2 z 1"])
    add_device("10.0.0.2", "y", ["2 x 1"])
    wait_for_first_polls()

    set_peer("simulator", each(:down, :drop, :status(500)))
    wait_for_next_polls()
    expect listed_links() == ["x:1 y:2 confirmed by both, stale", "x:2 z:1 one_sided by a, stale"]
    expect listed_nodes()
      == ["x silent at [10.0.0.1]", "y silent at [10.0.0.2]", "z unpolled at []"]

    set_peer("simulator", :ok)
    wait_for_next_polls()
    expect listed_links() == ["x:1 y:2 confirmed by both", "x:2 z:1 one_sided by a"]
  })
}

test "however a poll fails, the device keeps its links" {
  with_server(() => {
    add_device("10.0.0.1", "x", ["1 y 2", "2 z 1"])
    add_device("10.0.0.2", "y", ["2 x 1"])
    wait_for_first_polls()

    // Where a fault leaves a table to read, that table lacks the links.
    fault = each(Fault.all)
    Peers.break_down("10.0.0.1", fault)
    for _ in 0..2 {
      wait(16s)
      expect ann().get("/addresses/10.0.0.1").text_at("failure") == fault.failure
      expect listed_links() == ["x:1 y:2 confirmed by both, stale", "x:2 z:1 one_sided by a, stale"]
      expect listed_nodes()
        == ["x silent at [10.0.0.1]", "y answering at [10.0.0.2]", "z unpolled at []"]
    }

    Peers.answer("10.0.0.1", "x", ["1 y 2", "2 z 1"])
    wait(16s)
    expect listed_links() == ["x:1 y:2 confirmed by both", "x:2 z:1 one_sided by a"]
  })
}

test "a reply may have 4 MiB and no more, and a poll may take up to 5 seconds" {
  with_server(() => {
    Peers.replies["10.0.0.1"] = FakeResponse { body: empty_table_of_size(4 << 20) }
    Peers.replies["10.0.0.2"] = FakeResponse { body: empty_table_of_size((4 << 20) + 1) }
    Peers.answer("10.0.0.3", "y", [], delay: 4900ms)
    Peers.answer("10.0.0.4", "z", [], delay: 5100ms)
    for n in 1..=4 { _ = register("10.0.0.{n}") }
    wait(7s)
    expect listed_nodes() == ["x answering at [10.0.0.1]", "y answering at [10.0.0.3]"]
    expect ann().get("/addresses/10.0.0.2").text_at("failure") == "bad_reply"
    expect ann().get("/addresses/10.0.0.4").text_at("failure") == "timed_out"
  })
}

test "an unplugged cable leaves the map, with a device that was only seen through it" {
  with_server(() => {
    add_device("10.0.0.1", "x", ["1 y 2", "2 z 1"])
    wait_for_first_polls()
    Peers.answer("10.0.0.1", "x", ["1 y 2"])
    wait_for_next_polls()
    expect listed_links() == ["x:1 y:2 one_sided by a"]
    expect listed_nodes() == ["x answering at [10.0.0.1]", "y unpolled at []"]
  })
}

test "an address that answers with a new chassis id moves to that node" {
  with_server(() => {
    add_device("10.0.0.1", "x", ["1 y 2"])
    add_device("10.0.0.2", "y", ["2 x 1"])
    wait_for_first_polls()
    Peers.answer("10.0.0.1", "z", ["1 y 2"])
    wait_for_next_polls()
    expect listed_links() == ["x:1 y:2 one_sided by b", "y:2 z:1 one_sided by b"]
    expect listed_nodes()
      == ["x unpolled at []", "y answering at [10.0.0.2]", "z answering at [10.0.0.1]"]
  })
}

test "unregistering an address takes away what only it reported" {
  with_server(() => {
    add_device("10.0.0.1", "x", ["1 y 2", "2 z 1"])
    add_device("10.0.0.2", "x", ["1 y 2"])
    wait_for_first_polls()

    expect ann().delete("/addresses/10.0.0.1").status() == 204
    expect ann().delete("/addresses/10.0.0.1").status() == 404
    expect listed_links() == ["x:1 y:2 one_sided by a"]
    expect listed_nodes() == ["x answering at [10.0.0.2]", "y unpolled at []"]

    expect ann().delete("/addresses/10.0.0.2").status() == 204
    expect listed_links().is_empty() and listed_nodes().is_empty()
  })
}

test "an answer that arrives after its address was unregistered is dropped" {
  with_server(() => {
    add_device("10.0.0.1", "x", ["1 y 2"], delay: 3s)
    wait_for_first_polls()
    expect ann().delete("/addresses/10.0.0.1").status() == 204
    add_device("10.0.0.1", "z", [])
    wait(5s)
    expect listed_links().is_empty() and listed_nodes() == ["z answering at [10.0.0.1]"]
  })
}
