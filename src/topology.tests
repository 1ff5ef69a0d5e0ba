// "x:1" is port 1 of the device x.
fn end(name: Str) -> End {
  (device, port) = name.cut(':')
  End { device, port: port else panic("an end has a colon") }
}

// Each line of the table is like "1 y:2", where the device's port 1 sees port 2 of y.
fn report(address: Str, device: Str, lines: [Str], is_stale: Bool = false) -> Report {
  neighbors = lines.map(line => {
    (port, remote) = line.cut(' ')
    Neighbor { port, remote: end(remote else panic("a line has a space")) }
  })

  Report { address, device, neighbors, is_stale }
}

fn described_links(reports: [Report]) -> List<Text> {
  merge_links(reports)
    .map((cable, link) => {
      ends = "{cable.a.device}:{cable.a.port} {cable.b.device}:{cable.b.port}"
      "{ends} {link.state} by {link.reported_by}{if link.is_stale { ", stale" } else { "" }}"
    })
    .sorted()
}

expect described_links([]).is_empty()

test "a link is confirmed once both ends report it" {
  (x, y) = (report("1", "x", ["1 y:2"]), report("2", "y", ["2 x:1"]))
  expect described_links([x]) == ["x:1 y:2 one_sided by a"]
  expect described_links([y]) == ["x:1 y:2 one_sided by b"]
  expect described_links([x, y]) == ["x:1 y:2 confirmed by both"]
}

test "one device doesn't confirm a link by saying it again" {
  reports = [report("1", "x", ["1 y:2", "1 y:2"]), report("2", "x", ["1 y:2"])]
  expect described_links(reports) == ["x:1 y:2 one_sided by a"]
}

test "ends that disagree about the ports make two one-sided links" {
  reports = [report("1", "x", ["1 y:2"]), report("2", "y", ["3 x:1"])]
  expect described_links(reports) == ["x:1 y:2 one_sided by a", "x:1 y:3 one_sided by b"]
}

test "a cable between two ports of one device needs both to report it" {
  expect described_links([report("1", "x", ["1 x:2"])]) == ["x:1 x:2 one_sided by a"]
  expect described_links([report("1", "x", ["1 x:2", "2 x:1"])]) == ["x:1 x:2 confirmed by both"]
  expect described_links([report("1", "x", ["1 x:1"])]) == ["x:1 x:1 confirmed by both"]
}

test "a link is stale until each end that reports it has a current report" {
  (old_x, y) = (report("1", "x", ["1 y:2"], is_stale: true), report("2", "y", ["2 x:1"]))
  expect described_links([old_x, y]) == ["x:1 y:2 confirmed by both, stale"]
  expect described_links([old_x, y, report("3", "x", ["1 y:2"])]) == ["x:1 y:2 confirmed by both"]
}

fn described_nodes(reports: [Report]) -> List<Text> {
  nodes = merge_nodes(reports)
  nodes.map((device, node) => "{device} {node.status} at [{node.addresses.join(" ")}]").sorted()
}

expect described_nodes([]).is_empty()

test "a device that answers on three addresses is one node" {
  reports = [report("3", "x", []), report("1", "x", []), report("2", "x", []), report("1", "x", [])]
  expect described_nodes(reports) == ["x answering at [1 2 3]"]
}

test "a device that's only seen by a neighbor is a node with no address" {
  expect described_nodes([report("1", "x", ["1 y:2"])])
    == ["x answering at [1]", "y unpolled at []"]
}

test "a device is silent only when none of its addresses answers" {
  dead = report("1", "x", [], is_stale: true)
  expect described_nodes([dead]) == ["x silent at [1]"]
  expect described_nodes([dead, report("2", "x", [])]) == ["x answering at [1 2]"]
}

test "a failed poll keeps an address's links, and marks them stale" {
  failed = report("1", "x", ["1 y:2", "2 z:1"]).after_failed_poll()
  expect described_links([failed, report("2", "y", ["2 x:1", "3 z:2"])]) == [
    "x:1 y:2 confirmed by both, stale",
    "x:2 z:1 one_sided by a, stale",
    "y:3 z:2 one_sided by a",
  ]
}
