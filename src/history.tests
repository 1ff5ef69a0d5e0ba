import time
import server/scenarios { Peers, Reply, anonymous, kill, move_clock, start, wait }
import ./testing/fake_simulator { FakeSimulator }
import ./testing/lists {
  change_numbers, get_list, listed_changes, listed_links, listed_nodes, time_of,
}
import ./testing/old_versions { upgrade, with_old_database }
import ./testing/service {
  add_device, ann, bob, register, wait_for_first_polls, wait_for_next_polls, with_server,
}

with scenarios, Peers = FakeSimulator {}

// Returns the changes that `step` and a round of polls add.
fn added_by(step: fn()) -> List<Text> {
  count = listed_changes().size
  step()
  wait_for_next_polls()
  copy listed_changes()[count..]
}

// ## A cable's life

const core: Str = "core answering at [10.0.0.1]"
const core_twice: Str = "core answering at [10.0.0.1 10.0.1.1]"
const edge: Str = "edge answering at [10.0.0.2]"
const silent_edge: Str = "edge silent at [10.0.0.2]"
const cable: Str = "core:1 edge:7"
const moved: Str = "core:2 edge:7"

fn core_answers() {
  expect added_by(() => add_device("10.0.0.1", "core", ["1 edge 7"])) == [
    "answer 10.0.0.1: added null -> {core}",
    "answer 10.0.0.1: added null -> edge unpolled at []",
    "answer 10.0.0.1: added null -> {cable} one_sided by a",
  ]

  expect time_of(1) == time_of(2) and time_of(2) == time_of(3)
  expect added_by(() => wait(40s)).is_empty()
}

fn others_answer() {
  expect added_by(() => add_device("10.0.0.2", "edge", ["7 core 1"])) == [
    "answer 10.0.0.2: changed edge unpolled at [] -> {edge}",
    "answer 10.0.0.2: changed {cable} one_sided by a -> {cable} confirmed by both",
  ]

  expect added_by(() => add_device("10.0.1.1", "core", ["1 edge 7"]))
    == ["answer 10.0.1.1: changed {core} -> {core_twice}"]
  expect added_by(() => Peers.switch_off("10.0.1.1")).is_empty()
}

fn edge_fails_and_recovers() {
  expect added_by(() => Peers.switch_off("10.0.0.2")) == [
    "failure 10.0.0.2: changed {edge} -> {silent_edge}",
    "failure 10.0.0.2: changed {cable} confirmed by both -> {cable} confirmed by both, stale",
  ]

  expect time_of(6) < time_of(7) and time_of(7) == time_of(8)
  expect added_by(() => Peers.garble("10.0.0.2")).is_empty()
  expect added_by(() => Peers.answer("10.0.0.2", "edge", ["7 core 1"])) == [
    "answer 10.0.0.2: changed {silent_edge} -> {edge}",
    "answer 10.0.0.2: changed {cable} confirmed by both, stale -> {cable} confirmed by both",
  ]
}

fn ann_unregisters() {
  expect added_by(() => { expect ann().delete("/addresses/10.0.1.1").status() == 204 })
    == ["unregistered 10.0.1.1 ann: changed {core_twice} -> {core}"]
}

fn cable_moves() {
  expect added_by(() => Peers.answer("10.0.0.1", "core", ["2 edge 7"])) == [
    "answer 10.0.0.1: changed {cable} confirmed by both -> {cable} one_sided by b",
    "answer 10.0.0.1: added null -> {moved} one_sided by a",
  ]

  expect added_by(() => Peers.answer("10.0.0.2", "edge", ["7 core 2"])) == [
    "answer 10.0.0.2: removed {cable} one_sided by b -> null",
    "answer 10.0.0.2: changed {moved} one_sided by a -> {moved} confirmed by both",
  ]
}

// It leaves 15 changes.
fn with_cables_life(scene: fn()) {
  with_server(() => {
    core_answers()
    others_answer()
    edge_fails_and_recovers()
    ann_unregisters()
    cable_moves()
    scene()
  })
}

test "each step of a cable's life is listed, also after a restart and in pages" {
  with_cables_life(() => {
    whole = ann().get("/changes")
    kill()
    start([])
    expect ann().get("/changes").body == whole.body and whole.int_at("items.size") == 15

    var page = get_list("/changes", limit: 4)
    for n in 0..15 {
      if n > 0 and n % 4 == 0 {
        page = get_list("/changes", limit: 4, after: page.text_at("next"))
      }

      expect page.json_at("items.{n % 4}") == whole.json_at("items.{n}")
    }

    expect page.int_at("items.size") == 3 and not page.contains("next")
    expect anonymous().get("/changes").status() == 401
  })
}

// The numbers have no gaps here.
test "changes are found by their device, their port, what they did and why" {
  with_cables_life(() => {
    expect change_numbers(`status = "silent"`) == [7]
    expect change_numbers(`ip = "::ffff:10.0.1.1"`) == [6, 11]
    expect change_numbers(`device = "core" and port = "1"`) == [3, 5, 8, 10, 12, 14]
    expect change_numbers(`device = "core" and port = "7"`) == []
    expect change_numbers(`old_state = "confirmed" and state != "confirmed"`) == [12]
    expect change_numbers(`cause = "unregistered" and engineer = "ann"`) == [11]
    expect change_numbers(`subject = "link" and kind != "changed"`) == [3, 13, 14]
    expect change_numbers(`old_status = "silent" or old_stale and not stale`) == [9, 10]
    expect change_numbers(`number > 13`) == [14, 15]
    expect change_numbers("at = {time_of(7)}") == [7, 8]
    expect change_numbers("at > {time_of(11)}") == [12, 13, 14, 15]
  })
}

test "a node's change has a device, and what a change lacks is null" {
  with_cables_life(() => {
    (of_nodes, of_links) = (change_numbers(`subject = "node"`), change_numbers(`subject = "link"`))
    expect change_numbers(`subject = "node" and device != "core"`) == [2, 4, 7, 9]
    expect change_numbers(`peer = "core"`) == of_links
      and change_numbers(`status = null`) == of_links
    for field in ["port", "peer", "peer_port"] {
      expect change_numbers("{field} = null") == of_nodes
    }

    expect change_numbers(`device = null`) == [] and change_numbers(`engineer != null`) == [11]
    expect change_numbers(`subject = "link" and state = null and stale = null`) == [14]
  })
}

test "a choice or a field that no change can have is refused" {
  with_server(() => {
    for filter in [
      `kind = "deleted"`,
      `subject != "address"`,
      `cause in ("answer", "timeout")`,
      `"stale" = state`,
      `old_state = "one-sided"`,
      `status = "failing"`,
      `not old_status = "pending"`,
      `reported`,
      `node.status = "silent"`,
    ] {
      expect (filter, get_list("/changes", filter).status()) == (filter, 400)
    }
  })
}

// ## The map as it was

test "the map as of a change's time has that change, and none that came later" {
  with_cables_life(() => {
    first = time_of(1)
    for as_of in [
      "{first}",
      time.Timestamp.of(first).format_with_offset(120),
      "{time_of(4) - 1us}",
    ] {
      expect listed_links(as_of: as_of) == ["{cable} one_sided by a"]
      expect listed_nodes(as_of: as_of) == [core, "edge unpolled at []"]
    }

    // The second is a nanosecond early.
    for as_of in [
      "{first - 1us}",
      time.Timestamp.of(first - 1us).format_fixed(6).replace("Z", "999Z"),
    ] {
      expect listed_links(as_of: as_of).is_empty() and listed_nodes(as_of: as_of).is_empty()
    }

    for as_of in ["2100-01-01T00:00:00Z", "9999-12-31T23:59:59-12:00"] {
      expect listed_links(as_of: as_of) == ["{moved} confirmed by both"]
      expect listed_nodes(as_of: as_of) == [core, edge]
    }
  })
}

test "a search of a past map is about the nodes and the addresses as they were" {
  with_cables_life(() => {
    (then, stale) = ("{time_of(7)}", "{cable} confirmed by both, stale")
    for filter in [
      `node.status = "silent"`,
      `address.ip = "10.0.1.1"`,
      `node.address.ip = "::ffff:10.0.1.1" and port = "1"`,
      `address.any() and port = "1" and address.any(^device = "core")`,
      `address.any(ip = "10.0.0.2" and ^peer_port = "1")`,
    ] {
      expect listed_links(filter).is_empty() and listed_links(filter, then) == [stale]
    }

    expect listed_links(`address.ip = "10.0.1.1" and port = "7"`, then).is_empty()
    expect listed_links(`address.ip = "10.0.1.1"`, "{time_of(5)}").is_empty()
    expect listed_nodes(`address.ip = "10.0.1.1"`, then) == [core_twice]
    expect listed_nodes(`status = "silent"`, then) == [silent_edge]
  })
}

test "of an address, a past map only knows the ip" {
  with_server(() => {
    as_of = each("{Clock.now()}", "2100-01-01T00:00:00Z")
    for filter in [
      `address.status = "failing"`,
      `address.device = "core"`,
      `address.any(^device = device)`,
      `address.failure = null`,
      `address.any(ip = "10.0.0.1" and last_polled_at != null)`,
      `address.last_answered_at != null`,
    ] {
      for path in ["/links", "/nodes"] {
        expect get_list(path, filter).status() == 200
        expect get_list(path, filter, as_of).status() == 400
      }
    }

    expect get_list("/addresses", as_of: as_of).status() == 400
  })
}

test "a time that can't be read is refused, and so is one before the history began" {
  with_server(() => {
    for path in ["/links", "/nodes"] {
      for as_of in [
        "2020-01-01T00:00:00Z",
        "0000-01-01T00:00:00+01:00",
        "yesterday",
        "",
        "2100-01-01",
        "2100-01-01T00:00:00",
        "9999-02-30T00:00:00Z",
      ] {
        expect (as_of, get_list(path, as_of: as_of).status()) == (as_of, 400)
      }
    }
  })
}

test "one address and the changes ignore as_of" {
  with_server(() => {
    add_device("10.0.0.1", "core", ["2 edge 7"])
    wait_for_first_polls()
    for path in ["/addresses/10.0.0.1", "/changes"] {
      given = ann().get("{path}?as_of=yesterday")
      expect given.status() == 200 and given.body == ann().get(path).body
    }
  })
}

// ## A port's long and short names

const uplink: Str = "core:Te1/0/8 edge:Te1/1/1"

// It leaves 17 changes.
fn with_uplink(scene: fn()) {
  with_cables_life(() => {
    expect added_by(() => {
      Peers.answer("10.0.0.1", "core", ["2 edge 7", "Te1/0/8 edge TenGigabitEthernet1/1/1"])
    }) == ["answer 10.0.0.1: added null -> {uplink} one_sided by a"]

    expect added_by(() => {
      Peers.answer("10.0.0.2", "edge", ["7 core 2", "Te1/1/1 core TenGigabitEthernet1/0/8"])
    }) == ["answer 10.0.0.2: changed {uplink} one_sided by a -> {uplink} confirmed by both"]

    scene()
  })
}

test "a cable is one link, and nothing changes when its ports are respelled" {
  with_uplink(() => {
    links: List<Text> = ["{moved} confirmed by both", "{uplink} confirmed by both"]
    expect listed_links() == links

    long = "TenGigabitEthernet1/0/8 edge TenGigabitEthernet1/1/1"
    short = "Te1/0/8 edge Te1/1/1"
    tables: List<List<Text>> = [[long], [short], [long, short]]
    for lines in tables {
      Peers.answer("10.0.0.1", "core", lines + ["2 edge 7"])
      wait_for_next_polls()
      expect listed_changes().size == 17 and listed_links() == links
    }
  })
}

test "a whole port name is found in either spelling, and a part only as it's shown" {
  with_uplink(() => {
    (old, new) = ("{moved} confirmed by both", "{uplink} confirmed by both")
    search = `device = "core" and port = "TenGigabitEthernet1/0/8"`
    expect listed_links(search) == [new]
    expect listed_links(search, "{time_of(16)}") == ["{uplink} one_sided by a"]
    expect listed_links(`peer_port in ("TenGigabitEthernet1/1/1", "x")`) == [new]
    expect listed_links(`address.any(ip = "10.0.0.1" and ^port = "TenGigabitEthernet1/0/8")`)
      == [new]
    expect listed_links(`device = "core" and port != "TenGigabitEthernet1/0/8"`) == [old]
    expect listed_links(`port starts_with "TenGig"`).is_empty()
    expect listed_links(`port starts_with "TenGigabitEthernet1/0"`).is_empty()
    expect change_numbers(`port = "TenGigabitEthernet1/0/8"`) == [16, 17]
  })
}

test "each long word is shortened in a port's name, and nothing else is" {
  with_uplink(() => {
    long: List<Text> = [
      "FastEthernet0/1", "GigabitEthernet0/1.100", "TwentyFiveGigE1/0/1",
      "FortyGigabitEthernet1/1/1", "HundredGigE1/0/49", "Ethernet1/1",
    ]

    short: List<Text> = ["Eth1/1", "Fa0/1", "Fo1/1/1", "Gi0/1.100", "Hu1/0/49", "Twe1/0/1"]
    add_device("10.0.0.3", "lab", long.map(port => "{port} Ethernet1 eth0"))
    wait_for_first_polls()
    expect listed_links(`device = "lab"`)
      == short.map(port => "Ethernet1:eth0 lab:{port} one_sided by b")
    expect listed_nodes(`device = "Eth1"`).is_empty()

    others: List<Text> = [
      "Gi0/1",
      "Te0/1",
      "gigabitethernet0/1",
      "GigabitEthernet 0/1",
      "GigabitEthernet",
      "AppGigabitEthernet0/1",
    ]

    Peers.answer("10.0.0.3", "lab", others.map(port => "{port} ap eth0"))
    wait_for_next_polls()
    expect listed_links(`device = "lab"`)
      == others.sorted().map(port => "ap:eth0 lab:{port} one_sided by b")
    expect listed_links(`port = "GigabitEthernet0/1"`) == ["ap:eth0 lab:Gi0/1 one_sided by b"]

    Peers.answer("10.0.0.3", "lab", ["Gi0/2 lab GigabitEthernet0/2"])
    wait_for_next_polls()
    expect listed_links(`device = "lab"`) == ["lab:Gi0/2 lab:Gi0/2 confirmed by both"]
  })
}

test "a port's name is too long or not as it was sent, before it's shortened" {
  with_server(() => {
    ones = "1".repeat(240)
    link = "ap:eth0 lab:Gi{ones} one_sided by b"
    add_device("10.0.0.3", "lab", ["GigabitEthernet{ones} ap eth0"])
    wait_for_first_polls()
    expect ann().get("/addresses/10.0.0.3").text_at("status") == "answering"
    expect listed_links() == [link]

    Peers.answer("10.0.0.3", "lab", ["GigabitEthernet{ones}1 ap eth0"])
    wait_for_next_polls()
    address = ann().get("/addresses/10.0.0.3")
    expect address.text_at("status") == "failing" and address.text_at("failure") == "bad_reply"
    expect listed_links() == ["{link}, stale"]
  })
}

// ## The beginning

// The rows as they are after `others_answer`. The database's rules only let them be added together.
const old_rows: Sql = """
  with addresses as (
    insert into address (ip, status, failure, device) values ('10.0.0.1', 'answering', null, 'core'),
      ('10.0.0.2', 'answering', null, 'edge'), ('10.0.1.1', 'failing', 'unreachable', 'core')
  ), reports as (
    insert into report values
      ('10.0.0.1', 'core', false), ('10.0.0.2', 'edge', false), ('10.0.1.1', 'core', true)
  ), neighbors as (
    insert into neighbor values ('10.0.0.1', '1', 'edge', '7'), ('10.0.0.2', '7', 'core', '1'),
      ('10.0.1.1', '1', 'edge', '7')
  ), nodes as (
    insert into node values ('edge', 'answering', array['10.0.0.2']),
      ('core', 'answering', array['10.0.0.1', '10.0.1.1'])
  )
  insert into link values ('core', '1', 'edge', '7', 'confirmed', 'both', false)
  """

fn with_upgrade(scene: fn()) {
  with_old_database(:without_history, [old_rows], () => {
    Peers.answer("10.0.0.1", "core", ["1 edge 7"])
    Peers.answer("10.0.0.2", "edge", ["7 core 1"])
    upgrade()
    scene()
  })
}

test "the map that an older version left is recorded once, and changes go on from there" {
  with_upgrade(() => {
    wait_for_next_polls()
    expect listed_changes() == [
      "start: added null -> {core_twice}",
      "start: added null -> {edge}",
      "start: added null -> {cable} confirmed by both",
    ]

    expect time_of(1) == time_of(3)
    expect added_by(() => start([])).is_empty()

    ann_unregisters()
    expect time_of(3) < time_of(4)
  })
}

test "the first map is the one at the start, and an earlier time is told when that was" {
  with_upgrade(() => {
    began = time_of(1)
    for step in [1, 2] {
      expect listed_links(as_of: "{began}") == ["{cable} confirmed by both"]
      expect listed_nodes(as_of: "{began}") == [core_twice, edge]
      if step == 1 { ann_unregisters() }
    }

    refused = get_list("/nodes", as_of: "{began - 1us}")
    expect refused.status() == 400 and refused.text_at("error") == "the history began at {began}"
  })
}

// ## Other changes

test "a change has every field, and shows its item as that item's list does" {
  with_server(() => {
    add_device("10.0.0.1", "x", ["1 x 2"])
    wait_for_first_polls()
    listed = ann().get("/changes")
    for n, (subject, path) in [("node", "/nodes"), ("link", "/links")] {
      expect listed.json_at("items.{n}")
        == "\{\"number\":{n + 1},\"at\":\"{time_of(1)}\","
          + "\"subject\":\"{subject}\",\"kind\":\"added\",\"before\":null,"
          + "\"after\":{ann().get(path).json_at("items.0")},"
          + `"cause":"answer","ip":"10.0.0.1","engineer":null}`
    }
  })
}

test "unregistering records all that goes, and who took it away" {
  with_server(() => {
    add_device("2001:db8::1", "y", ["1 x 2"])
    wait_for_first_polls()
    _ = register("10.0.0.9")
    expect added_by(() => {
      for ip in ["10.0.0.9", "2001:DB8:0::1"] {
        expect bob().delete("/addresses/{ip}").status() == 204
      }
    })
      == [
        "unregistered 2001:db8::1 bob: removed x unpolled at [] -> null",
        "unregistered 2001:db8::1 bob: removed y answering at [2001:db8::1] -> null",
        "unregistered 2001:db8::1 bob: removed x:2 y:1 one_sided by b -> null",
      ]

    expect listed_changes().size == 6
  })
}

// core has stopped seeing its phone, but its second address went dead before that.
fn with_dead_address(scene: fn()) {
  with_server(() => {
    add_device("10.0.0.1", "core", ["1 edge 7", "2 phone eth0"])
    add_device("10.0.0.2", "edge", [])
    wait_for_first_polls()
    add_device("10.0.1.1", "core", ["1 edge 7", "2 phone eth0"])
    wait_for_first_polls()
    Peers.switch_off("10.0.1.1")
    wait_for_next_polls()
    Peers.answer("10.0.0.1", "core", ["1 edge 7"])
    wait_for_next_polls()
    scene()
  })
}

test "a link that only a dead address reports is stale, and goes when that's unregistered" {
  with_dead_address(() => {
    to_phone = "core:2 phone:eth0 one_sided by a, stale"
    expect listed_nodes(`device = "core"`) == [core_twice]
    expect listed_links() == ["{cable} one_sided by a", to_phone]
    expect added_by(() => { expect ann().delete("/addresses/10.0.1.1").status() == 204 }) == [
      "unregistered 10.0.1.1 ann: changed {core_twice} -> {core}",
      "unregistered 10.0.1.1 ann: removed phone unpolled at [] -> null",
      "unregistered 10.0.1.1 ann: removed {to_phone} -> null",
    ]
  })
}

test "an address that's registered again starts afresh, and keeps its changes" {
  with_dead_address(() => {
    expect ann().delete("/addresses/10.0.1.1").status() == 204
    earlier = change_numbers(`ip = "10.0.1.1"`)
    added = register("10.0.1.1")
    expect added.status() == 201 and added.text_at("status") == "pending"

    wait_for_first_polls()
    polled = ann().get("/addresses/10.0.1.1")
    expect polled.text_at("status") == "failing" and polled.text_at("failure") == "unreachable"
    for field in ["device", "last_answered_at"] {
      expect added.json_at(field) == "null" and polled.json_at(field) == "null"
    }

    expect earlier.size == 4 and change_numbers(`ip = "10.0.1.1"`) == earlier
  })
}

test "a new chassis id changes both nodes at once, and not the neighbor that stays" {
  with_server(() => {
    add_device("10.0.0.1", "x", ["1 y 2"])
    wait_for_first_polls()
    expect added_by(() => Peers.answer("10.0.0.1", "w", ["1 y 2"])) == [
      "answer 10.0.0.1: added null -> w answering at [10.0.0.1]",
      "answer 10.0.0.1: removed x answering at [10.0.0.1] -> null",
      "answer 10.0.0.1: added null -> w:1 y:2 one_sided by a",
      "answer 10.0.0.1: removed x:1 y:2 one_sided by a -> null",
    ]
  })
}

test "a change is later than the last, even if the clock has been set back" {
  with_server(() => {
    add_device("10.0.0.1", "x", [])
    wait_for_first_polls()
    expect Clock.now() - 1s <= time_of(1) <= Clock.now()
    move_clock(0s - 1h)
    expect ann().delete("/addresses/10.0.0.1").status() == 204
    expect time_of(2) == time_of(1) + 1us and change_numbers("at > {time_of(1)}") == [2]
  })
}
