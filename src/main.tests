// The whole service, against a plain model of the spec, and under races and faults.
import random
import tasks
import server/scenarios {
  Peers, TestClient, becomes_true, checkpoint, kill, main_host, start, start_command, wait,
}
import ./testing/fake_simulator { FakeSimulator }
import ./testing/lists { listed_links, listed_nodes }
import ./testing/old_versions { save_old_answer, save_old_failure, upgrade, with_old_database }
import ./testing/replay { Replay, expect_history_gives_map }
import ./testing/service { ann, register, wait_for_first_polls, wait_for_next_polls, with_server }

with scenarios, Peers = FakeSimulator {}

// With so few of each, random tables often agree and often clash.
type Device = x | y | z
type Slot = Int where 1 <= it <= 4

// Either long name sorts after both short ones.
table Port | short: Str | long: Str {
  p        | "Gi1"      | "GigabitEthernet1"
  q        | "Gi2"      | "GigabitEthernet2"
}

// A port as a device writes it.
data Written { port: Port, is_long: Bool }

fn Written.text(self) -> Text {
  if @is_long { @port.long } else { @port.short }
}

data Line { near: Written, remote: Device, far: Written }
type Lines = List<Line> where it.size <= 8

fn Line.text(self) -> Text { "{@near.text()} {@remote} {@far.text()}" }

type Change = answer(Slot, Device, Lines) | switch_off(Slot) | unregister(Slot) | restart
type Round = List<Change> where it.size <= 4
type Rounds = List<Round> where it.size <= 4

data Table { device: Device, lines: List<Line> }

// A registered address: what a poll gets now, and what the last successful one got.
data Polled { now: Table? = none, learned: Table? = none }

// It calls nothing of the service's, and tries every device and port.
data Model { addresses: Map<Int, Polled> = Map() }

fn ip(slot: Int) -> Text { "10.0.0.{slot}" }

// A port of a device, which sees a port of another.
type Sighting = (Port, Device, Port)

fn Model.reports(self, device: Device, sighting: Sighting, must_answer: Bool = false) -> Bool {
  @addresses.any((_, it) => {
    it.learned is some(table)
      and table.device == device
      and table.lines.any(line => (line.near.port, line.remote, line.far.port) == sighting)
      and (it.now is not none or not must_answer)
  })
}

fn Model.link(self, a: Device, a_port: Port, b: Device, b_port: Port) -> Text? {
  from_a = (a_port, b, b_port)
  from_b = (b_port, a, a_port)
  (by_a, by_b) = (@reports(a, from_a), @reports(b, from_b))
  state = match (by_a, by_b) {
    (true, true) => "confirmed by both"
    (true, false) => "one_sided by a"
    (false, true) => "one_sided by b"
    (false, false) => return none
  }

  is_current = by_a == @reports(a, from_a, must_answer: true)
    and by_b == @reports(b, from_b, must_answer: true)
  "{a}:{a_port.short} {b}:{b_port.short} {state}{if is_current { "" } else { ", stale" }}"
}

fn Model.links(self) -> List<Text> {
  ends = Device.all.flat_map(device => Port.all.map(port => (device, port)))
  var links = List<Text>()
  for at, (a, a_port) in ends {
    for (b, b_port) in ends[at..] {
      if @link(a, a_port, b, b_port) is some(link) { links.push(link) }
    }
  }

  links
}

fn Model.node(self, device: Device) -> Text? {
  slots = @addresses.keys().sorted().filter(slot => @addresses[slot].learned?.device == device)
  if slots.is_empty() {
    is_linked = @links().any(link => link.contains("{device}:"))
    return if is_linked { "{device} unpolled at []" } else { none }
  }

  status = if slots.any(slot => @addresses[slot].now is not none) { "answering" } else { "silent" }
  "{device} {status} at [{slots.map(slot => ip(slot)).join(" ")}]"
}

fn Model.apply(edit self, change: Change) {
  match change {
    :answer(slot, device, lines) => {
      Peers.answer(ip(slot), "{device}", lines.map(it => it.text()))
      expect register(ip(slot)).status() == if @addresses.has(slot) { 409 } else { 201 }
      table = Table { device, lines }
      @addresses[slot] = Polled { now: table, learned: table }
    }
    :switch_off(slot) => {
      Peers.switch_off(ip(slot))
      if edit @addresses.get(slot) is some(polled) { polled.now = none }
    }
    :unregister(slot) => {
      status = ann().delete("/addresses/{ip(slot)}").status()
      expect status == if @addresses.swap_remove(slot) is none { 404 } else { 204 }
    }
    :restart => {
      kill()
      start([])
    }
  }
}

fn Change.slot(self) -> Int? {
  match self {
    :answer(slot, _, _) | :switch_off(slot) | :unregister(slot) => slot
    :restart => none
  }
}

fn Model.expect_listed(self) {
  expect listed_links() == @links()
  expect listed_nodes() == Device.all.filter_map(device => @node(device))
}

fn Model.compare_through(edit self, rounds: [Round]) {
  var replay = Replay {}
  for round in rounds {
    var changed = Set<Int>()
    for change in round {
      // A second change to an address waits for a poll to have seen the first.
      if change.slot() is some(slot) and not changed.add(slot) { wait_for_next_polls() }
      @apply(change)
    }

    // After a restart, a poll that was under way waits for its lease to end.
    if round.has(:restart) { wait(20s) }
    wait_for_next_polls()
    @expect_listed()
    replay.expect_whole()
  }

  replay.expect_past_maps()
}

fn compare_with_model(rounds: [Round]) {
  with_server(() => {
    var model = Model {}
    model.compare_through(rounds)
  })
}

test "the map and its history agree with a plain model after each round of polls" (rounds: Rounds) {
  set_time_limit(5m)
  compare_with_model(rounds)
}

fn random_port(edit rng: random.Rng) -> Written {
  Written { port: Port.all[rng.below(2)], is_long: rng.below(2) == 0 }
}

fn random_change(edit rng: random.Rng) -> Change {
  slot = 1 + rng.below(4)
  match rng.below(6) {
    0 => :unregister(slot)
    1 | 2 => :switch_off(slot)
    else => {
      var lines = List<Line>()
      for _ in 0..rng.below(7) {
        (near, far) = (random_port(edit rng), random_port(edit rng))
        lines.push(Line { near, remote: Device.all[rng.below(3)], far })
      }

      :answer(slot, Device.all[rng.below(3)], lines)
    }
  }
}

// A scene is slow, so few generated histories are tried, and those are short.
test "the map and its history agree with a plain model through a long history" {
  set_time_limit(5m)
  var rng = random.new(each(1, 2, 3)), rounds = List<Round>()
  for _ in 0..40 {
    rounds.push([random_change(edit rng), random_change(edit rng)])
  }

  compare_with_model(rounds)
}

// The version with long names saves a change's poll. It unregisters nothing.
fn Model.apply_before_upgrade(edit self, change: Change) {
  match change {
    :answer(slot, device, lines) => {
      Peers.answer(ip(slot), "{device}", lines.map(it => it.text()))
      save_old_answer(ip(slot), "{device}", lines.map(it => it.text()))
      table = Table { device, lines }
      @addresses[slot] = Polled { now: table, learned: table }
    }
    :switch_off(slot) => if edit @addresses.get(slot) is some(polled) {
      Peers.switch_off(ip(slot))
      save_old_failure(ip(slot))
      polled.now = none
    }
    :unregister(_) | :restart => {}
  }
}

test "a map that was saved with long names agrees with the model before any poll, and goes on" {
  set_time_limit(5m)
  var rng = random.new(each(0..12))
  with_old_database(:with_long_names, [], () => {
    var model = Model {}
    for _ in 0..12 { model.apply_before_upgrade(random_change(edit rng)) }

    since = checkpoint()
    upgrade()
    model.expect_listed()
    expect since.outgoing_calls("GET").is_empty()
    model.compare_through([[], [random_change(edit rng), random_change(edit rng)]])
  })
}

// x has two addresses, and is cabled to y, which is cabled to z.
fn wire_network() {
  Peers.answer(ip(1), "x", ["p y p"])
  Peers.answer(ip(2), "x", ["p y p"])
  Peers.answer(ip(3), "y", ["p x p", "q z p"])
  Peers.answer(ip(4), "z", ["p y q"])
}

const wired_links: List<Text> = ["x:p y:p confirmed by both", "y:q z:p confirmed by both"]

const wired_nodes: List<Text> = [
  "x answering at [10.0.0.1 10.0.0.2]",
  "y answering at [10.0.0.3]",
  "z answering at [10.0.0.4]",
]

test "answers that are saved at the same time make the same map in any order" {
  with_server(() => {
    wire_network()
    simulate(only: [], () => {
      _ = tasks.map_index(4, i => register(ip(i + 1)))
      wait_for_first_polls()
    })

    expect becomes_true(2s, () => listed_links() == wired_links and listed_nodes() == wired_nodes)
    expect_history_gives_map()
  })
}

test "addresses that are unregistered while others are polled leave nothing behind" {
  with_server(() => {
    wire_network()
    for slot in 1..=3 { _ = register(ip(slot)) }
    wait_for_first_polls()
    simulate(only: [], () => {
      _ = register(ip(4))
      statuses = tasks.map_index(3, i => ann().delete("/addresses/{ip(i + 1)}").status())
      expect statuses == [204, 204, 204]
    })

    wait_for_first_polls()
    expect listed_links() == ["y:q z:p one_sided by b"]
    expect listed_nodes() == ["y unpolled at []", "z answering at [10.0.0.4]"]
    expect_history_gives_map()
  })
}

test "whatever fails during a poll, no link is lost, and the map recovers" {
  set_time_limit(15m)
  with_server(() => {
    wire_network()
    for slot in 1..=3 { _ = register(ip(slot)) }
    wait(9s)
    _ = register(ip(4))
    simulate(() => wait(2s))

    expect listed_links().map(link => copy link[..7]) == ["x:p y:p", "y:q z:p"]
    expect becomes_true(2m, () => listed_links() == wired_links and listed_nodes() == wired_nodes)
    expect_history_gives_map()
  })
}

// ## Two copies on one database

fn start_other_copy() { main_host().start_service("PORT=9000") }

fn other_copy() -> TestClient { ann().with_port(9000) }

fn either_copy(n: Int) -> TestClient {
  if n % 2 == 0 { ann() } else { other_copy() }
}

test "two copies that save answers at the same time make one map" {
  with_server(() => {
    start_other_copy()
    wire_network()
    since = checkpoint()
    simulate(only: [], () => {
      _ = tasks.map_index(4, i => register(ip(i + 1), either_copy(i)))
      wait_for_first_polls()
    })

    expect becomes_true(2s, () => listed_links() == wired_links and listed_nodes() == wired_nodes)
    expect_history_gives_map()
    for path in ["/links", "/nodes"] { expect other_copy().get(path).body == ann().get(path).body }
    expect since.outgoing_calls("GET").size == 4  // No address was polled by both.
  })
}

test "a link goes when two copies unregister its two ends at once" {
  with_server(() => {
    start_other_copy()
    wire_network()
    for slot in 3..=4 { _ = register(ip(slot)) }
    wait_for_first_polls()
    statuses = simulate(only: [], () => {
      tasks.map_index(2, i => either_copy(i).delete("/addresses/{ip(3 + i)}").status())
    })

    expect statuses == [204, 204]
    expect listed_links().is_empty() and listed_nodes().is_empty()
    expect_history_gives_map()
  })
}

test "a script that follows the changes misses none, while two copies make them at once" {
  with_server(() => {
    start_other_copy()
    wire_network()
    _ = register(ip(1))
    wait_for_first_polls()
    var replay = Replay {}
    simulate(only: [], () => {
      _ = tasks.all(
        () => for n in 0..30 {
          replay.catch_up(either_copy(n))
          wait(20ms)
        },
        () => tasks.map_index(3, i => register(ip(i + 2), either_copy(i))),
        () => other_copy().delete("/addresses/{ip(1)}"),
      )
    })

    expect becomes_true(2s, () => listed_links() == wired_links)
    wait_for_first_polls()
    replay.expect_whole()
    replay.expect_past_maps()
  })
}

test "whatever fails while an address is unregistered, the history still gives the map" {
  set_time_limit(15m)
  with_server(() => {
    wire_network()
    _ = register(ip(3))
    wait_for_first_polls()
    var replay = Replay {}
    replay.catch_up()
    simulate(() => { _ = ann().delete("/addresses/{ip(3)}") })

    // This also waits for a removal that's still under way.
    expect becomes_true(2m, () => ann().delete("/addresses/{ip(3)}").end is :status(404))
    replay.expect_whole()
    expect replay.items.is_empty()
  })
}

test "a copy takes over the poll of one that dies" {
  with_server(() => {
    kill()
    dying = start_command("PORT=9000")
    wait(1s)
    Peers.answer(ip(1), "x", ["p y p"], delay: 3s)
    since = checkpoint()
    expect register(ip(1), other_copy()).status() == 201
    wait_for_first_polls()

    start([])
    expect since.outgoing_calls("GET").size == 1 and listed_links().is_empty()
    dying.signal(:kill)
    expect becomes_true(30s, () => listed_links() == ["x:p y:p one_sided by a"])
    expect since.outgoing_calls("GET").size == 2
  })
}
