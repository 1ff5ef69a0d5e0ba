// This version starts on a database that an older one left.
import sql
import server/scenarios {
  HostProcess, Peers, becomes_true, checkpoint, move_clock, start, start_command,
}
import server/test_db
import ./port_name
import ./testing/cables_life { ann_unregisters, cable, core, core_twice, edge }
import ./testing/fake_simulator { FakeSimulator }
import ./testing/lists { added_by, get_list, listed_changes, listed_links, listed_nodes, time_of }
import ./testing/old_versions { save_old_answer, save_old_failure, upgrade, with_old_database }
import ./testing/replay { Replay, expect_history_gives_map }
import ./testing/service { ann, wait_for_next_polls }

with scenarios, Peers = FakeSimulator {}

// ## From before the history

// The rows of a map in which core and edge see each other. The database's rules only let them be
// added together.
const old_rows: Sql = """
  with addresses as (
    insert into address (ip, status, failure, device) values ('10.0.0.1', 'answering', null, 'core'),
      ('10.0.0.2', 'answering', null, 'edge'), ('10.0.1.1', 'failing', 'unreachable', 'core')
  ), reports as (
    insert into report values
      ('10.0.0.1', 'core', false), ('10.0.0.2', 'edge', false), ('10.0.1.1', 'core', true)
  ), neighbors as (
    insert into neighbor values ('10.0.0.1', '1', 'edge', '7'), ('10.0.0.2', '7', 'core', '1'),
      ('10.0.1.1', '1', 'edge', '7')
  ), nodes as (
    insert into node values ('edge', 'answering', array['10.0.0.2']),
      ('core', 'answering', array['10.0.0.1', '10.0.1.1'])
  )
  insert into link values ('core', '1', 'edge', '7', 'confirmed', 'both', false)
  """

fn with_history_begun(scene: fn()) {
  with_old_database(:without_history, [old_rows], () => {
    Peers.answer("10.0.0.1", "core", ["1 edge 7"])
    Peers.answer("10.0.0.2", "edge", ["7 core 1"])
    upgrade()
    scene()
  })
}

test "the map that an older version left is recorded once, and changes go on from there" {
  with_history_begun(() => {
    wait_for_next_polls()
    expect listed_changes() == [
      "start: added null -> {core_twice}",
      "start: added null -> {edge}",
      "start: added null -> {cable} confirmed by both",
    ]

    expect time_of(1) == time_of(3)
    expect added_by(() => start([])).is_empty()

    ann_unregisters()
    expect time_of(3) < time_of(4)
  })
}

test "the first map is the one at the start, and an earlier time is told when that was" {
  with_history_begun(() => {
    began = time_of(1)
    for step in [1, 2] {
      expect listed_links(as_of: "{began}") == ["{cable} confirmed by both"]
      expect listed_nodes(as_of: "{began}") == [core_twice, edge]
      if step == 1 { ann_unregisters() }
    }

    refused = get_list("/nodes", as_of: "{began - 1us}")
    expect refused.status() == 400 and refused.text_at("error") == "the history began at {began}"
  })
}

test "a map from before the history is recorded as it was, and then shortened" {
  rows: Sql = """
    with addresses as (
      insert into address (ip, status, failure, device) values ('10.0.0.1', 'failing', 'timed_out', 'x')
    ), reports as (
      insert into report values ('10.0.0.1', 'x', true)
    ), neighbors as (
      insert into neighbor values ('10.0.0.1', 'Ethernet1', 'x', 'Eth2')
    ), nodes as (
      insert into node values ('x', 'silent', array['10.0.0.1'])
    )
    insert into link values ('x', 'Eth2', 'x', 'Ethernet1', 'one_sided', 'b', true)
    """

  with_old_database(:without_history, [rows], () => {
    upgrade()
    expect listed_changes() == [
      "start: added null -> x silent at [10.0.0.1]",
      "start: added null -> x:Eth2 x:Ethernet1 one_sided by b, stale",
      "start: added null -> x:Eth1 x:Eth2 one_sided by a, stale",
      "start: removed x:Eth2 x:Ethernet1 one_sided by b, stale -> null",
    ]

    expect_history_gives_map()
  })
}

// ## From long port names

const cores_table: List<Text> = ["2 edge 7", "Te1/0/8 edge TenGigabitEthernet1/1/1"]

// edge is silent, and listed the cable to its phone in both spellings.
fn with_old_map(scene: fn()) {
  with_old_database(:with_long_names, [], () => {
    Peers.answer("10.0.0.1", "core", cores_table)
    save_old_answer("10.0.0.1", "core", cores_table)
    save_old_answer("10.0.0.2", "edge", [
      "Te1/1/1 core TenGigabitEthernet1/0/8",
      "Gi0/1 phone eth0",
      "GigabitEthernet0/1 phone eth0",
    ])

    save_old_failure("10.0.0.2")
    scene()
  })
}

const old_links: List<Text> = [
  "core:2 edge:7 one_sided by a",
  "core:Te1/0/8 edge:TenGigabitEthernet1/1/1 one_sided by a",
  "core:TenGigabitEthernet1/0/8 edge:Te1/1/1 one_sided by b, stale",
  "edge:Gi0/1 phone:eth0 one_sided by a, stale",
  "edge:GigabitEthernet0/1 phone:eth0 one_sided by a, stale",
]

const uplink: Str = "core:Te1/0/8 edge:Te1/1/1 confirmed by both, stale"

test "the saved pairs are one link from the start, even on a silent switch" {
  with_old_map(() => {
    since = checkpoint()
    upgrade()
    expect listed_links() == [old_links[0], uplink, old_links[3]]
    expect since.outgoing_calls("GET").is_empty()
  })
}

test "that's recorded once, and the earlier changes and maps stay as they were" {
  with_old_map(() => {
    earlier = test_db.rows("select * from change order by number")
    upgrade()
    wait_for_next_polls()
    start([])
    wait_for_next_polls()

    expect test_db.rows("select * from change order by number")[..earlier.size] == earlier
    expect listed_changes()[earlier.size..] == [
      "start: added null -> {uplink}",
      "start: removed {old_links[1]} -> null",
      "start: removed {old_links[2]} -> null",
      "start: removed {old_links[4]} -> null",
    ]

    expect listed_links(as_of: "{time_of(earlier.size)}") == old_links
    var replay = Replay {}
    replay.expect_whole()
    replay.expect_past_maps()
  })
}

test "a port's changes and past links from before are found in either spelling" {
  with_old_map(() => {
    upgrade()
    old_count = listed_changes(`cause != "start"`).size
    then = "{time_of(old_count)}"
    for name in ["Te1/0/8", "TenGigabitEthernet1/0/8"] {
      for search in [
        "port = '{name}'",
        "peer_port in ('{name}')",
        "port like '{name}'",
        "port >= '{name}' and '{name}' >= port",
      ] {
        expect listed_links(search) == [uplink] and listed_links(search, then) == old_links[1..3]
        expect listed_changes(search).size == 6
      }

      expect listed_links("device = 'core' and port != '{name}'", then) == [old_links[0]]
    }

    expect listed_links(`port starts_with "Gigabit"`, then) == [old_links[4]]
    for search in [`port > "Gi0/0" and port < "Gi0/2"`, `"Gi0/0" < port and "Gi0/2" > port`] {
      expect listed_links(search, then) == old_links[3..]
    }
  })
}

test "the upgrade is later than the last change, even if the clock has been set back" {
  with_old_map(() => {
    move_clock(0s - 1h)
    upgrade()
    expect listed_links() == [old_links[0], uplink, old_links[3]]
    expect_history_gives_map()
  })
}

test "a saved name is shortened just as a reply's is" {
  names = port_name.Kind.all.flat_map(kind => {
    ["0/1.100", "9", "1/{kind.long}2", "", " 1", "/1", ":1", "١"].flat_map(rest => [
      "{kind.long}{rest}",
      "{kind.long.lower_ascii()}{rest}",
      "App{kind.long}{rest}",
    ])
  })

  with_old_database(:with_long_names, [], () => {
    lines = names.map(name => "{name} Ethernet1 {name.replace(" ", "_")}")
    Peers.answer("10.0.0.1", "Ethernet2", lines)
    save_old_answer("10.0.0.1", "Ethernet2", lines)
    upgrade()
    expect listed_changes(`cause = "start" and kind = "removed"`).size == 3 * 7
    expect listed_links(`device = "Ethernet1" and peer = "Ethernet2"`).size == names.size

    wait_for_next_polls()
    expect ann().get("/addresses/10.0.0.1").json_at("last_answered_at") != "null"
    expect listed_changes(`cause = "answer"`).size == 2 + names.size  // Those are the old poll's.
  })
}

// ## Faults

// A copy that crashes or can't listen is started again, but one that hangs isn't. `start_service`
// does that too, but only allows a start 30 s, and each reply that the database stalls costs 20.
fn restart_if_ended(edit running: HostProcess) {
  if running.exit_code() is not none { running = start_command("PORT=8090") }
}

// An outage may outlast this wait, so the deadline is in `expect_upgraded_once`, after the faults.
fn start_and_wait() -> HostProcess {
  var running = start_command("PORT=8090")
  _ = becomes_true(2m, () => {
    restart_if_ended(edit running)
    running.stdout().contains("ready")
  })

  running
}

fn expect_upgraded_once(take running: HostProcess) {
  expect becomes_true(2m, () => {
    restart_if_ended(edit running)
    ann().get("/changes").end is :status(200)
  })

  expect listed_changes(`cause = "start"`).size == 4
  expect_history_gives_map()
}

test "whatever fails during the upgrade, it's made whole and once" {
  set_time_limit(15m)
  with_old_map(() => expect_upgraded_once(simulate(() => start_and_wait())))
}

test "the upgrade is made whole and once when the database stalls twice in a row" {
  with_old_map(() => {
    stalls = "stalled(sql_reply, 107), stalled(sql_reply, 108)"
    expect_upgraded_once(simulate(replay: stalls, () => start_and_wait()))
  })
}
