// Merges the devices' reports into one map. Nothing here touches the network or the database.
import json { Json }
import sql { Row }

// One port of one device, which goes by its chassis id.
pub data End { device: Text, port: Text }
pub End is Ordered

// A line of a neighbor table. On its own `port`, the device sees `remote`.
pub data Neighbor { port: Text, remote: End }
pub Neighbor is Ordered

// What one management address said when it last answered. It's stale if a poll has failed since.
pub data Report { address: Text, device: Text, neighbors: List<Neighbor>, is_stale: Bool = false }

// ## Links

// A link's two ends. `a` is the lesser, so that it's the same whichever end reports it.
pub data Cable { a: End, b: End }
pub Cable is Ordered

pub type State = confirmed | one_sided
pub State is Json, Row

pub type Reporter = a | b | both
pub Reporter is Json, Row

pub data Link { state: State, reported_by: Reporter, is_stale: Bool }

// Whether some report says that `near` sees `far`.
pub spec fn sees(reports: [Report], near: End, far: End) -> Bool {
  any report in reports {
    report.device == near.device and report.neighbors.has(Neighbor { port: near.port, remote: far })
  }
}

// Whether some report that isn't stale says so.
pub spec fn still_sees(reports: [Report], near: End, far: End) -> Bool {
  any report in reports {
    not report.is_stale
      and report.device == near.device
      and report.neighbors.has(Neighbor { port: near.port, remote: far })
  }
}

pub fn merge_links(reports: [Report]) -> Map<Cable, Link> {
  // There's one link for each pair of ports of which either sees the other, and no other link.
  claim every a: End, b: End {
    result.has(Cable { a, b }) == (a <= b and (sees(reports, a, b) or sees(reports, b, a)))
  }

  claim every cable, link in result {
    (link.state is :confirmed)
      == (sees(reports, cable.a, cable.b) and sees(reports, cable.b, cable.a))
  }

  claim every cable, link in result {
    (link.reported_by is :a | :both) == sees(reports, cable.a, cable.b)
      and (link.reported_by is :b | :both) == sees(reports, cable.b, cable.a)
  }

  // A link is stale if an end that reports it does so only in stale reports.
  claim every cable, link in result {
    link.is_stale
      == (sees(reports, cable.a, cable.b) and not still_sees(reports, cable.a, cable.b)
        or sees(reports, cable.b, cable.a) and not still_sees(reports, cable.b, cable.a))
  }

  sightings = gather(reports)
  var links = Map<Cable, Link>()
  for sighting in sightings.all {
    invariant every cable, _ in links {
      cable.a <= cable.b and (sees(reports, cable.a, cable.b) or sees(reports, cable.b, cable.a))
    }

    cable = cable_between(sighting.near, sighting.far)
    links[cable] = sightings.link_on(cable)
  }

  links
}

data Sighting { near: End, far: End }

// `current` has those that are in a report that isn't stale.
data Sightings { all: Set<Sighting> = Set(), current: Set<Sighting> = Set() }

fn gather(reports: [Report]) -> Sightings {
  claim every it: Sighting { result.all.has(it) == sees(reports, it.near, it.far) }
  claim every it: Sighting {
    result.current.has(it) == still_sees(reports, it.near, it.far)
  }

  var sightings = Sightings {}
  for report in reports {
    for neighbor in report.neighbors {
      near = End { device: report.device, port: neighbor.port }
      sighting = Sighting { near, far: neighbor.remote }
      if not report.is_stale { sightings.current.add(sighting) }
      sightings.all.add(sighting)
    }
  }

  sightings
}

fn cable_between(one: End, other: End) -> Cable {
  if one <= other { Cable { a: one, b: other } } else { Cable { a: other, b: one } }
}

fn Sightings.link_on(self, cable: Cable) -> Link {
  from_a = Sighting { near: cable.a, far: cable.b }
  from_b = Sighting { near: cable.b, far: cable.a }
  reported_by: Reporter = if not @all.has(from_b) {
    :a
  } else if @all.has(from_a) {
    :both
  } else {
    :b
  }

  Link {
    state: if reported_by is :both { :confirmed } else { :one_sided },
    reported_by,
    is_stale: @is_stale(from_a) or @is_stale(from_b),
  }
}

fn Sightings.is_stale(self, sighting: Sighting) -> Bool {
  @all.has(sighting) and not @current.has(sighting)
}

// Reordering the reports, or repeating some, changes no link.
pub proof fn links_ignore_order(one: [Report], other: [Report]) {
  require every report in one { other.has(report) }
  require every report in other { one.has(report) }
  claim merge_links(one) == merge_links(other)
}

// ## Nodes

// A device is `silent` once all of its addresses have stopped answering, and `unpolled` if it's
// only known from its neighbors.
pub type Status = answering | silent | unpolled
pub Status is Json, Row

pub data Node { addresses: List<Text>, status: Status }

pub spec fn has_address(reports: [Report], device: Text, address: Text) -> Bool {
  any report in reports { report.device == device and report.address == address }
}

pub spec fn has_answered(reports: [Report], device: Text) -> Bool {
  any report in reports { report.device == device }
}

pub spec fn still_answers(reports: [Report], device: Text) -> Bool {
  any report in reports { report.device == device and not report.is_stale }
}

pub spec fn is_seen(reports: [Report], device: Text) -> Bool {
  any report in reports {
    any neighbor in report.neighbors { neighbor.remote.device == device }
  }
}

// Returns the nodes by their chassis ids.
pub fn merge_nodes(reports: [Report]) -> Map<Text, Node> {
  claim every device: Text {
    result.has(device) == (has_answered(reports, device) or is_seen(reports, device))
  }

  claim every device, node in result {
    every address: Text {
      node.addresses.has(address) == has_address(reports, device, address)
    }
  }

  // No address is listed twice.
  claim every _, node in result { node.addresses.strictly_sorted((x, y) => x < y) }

  claim every device, node in result {
    (node.status is :answering) == still_answers(reports, device)
      and (node.status is :unpolled) == not has_answered(reports, device)
  }

  addresses = addresses_by_device(reports)
  answering = devices_answering(reports)
  var nodes = Map<Text, Node>()
  for device in devices_seen(reports).union(Set.of(addresses.keys())) {
    nodes[device] = node_at(addresses.get(device), answering.has(device))
  }

  nodes
}

fn node_at(addresses: read List<Text>?, is_answering: Bool) -> Node {
  found = addresses else return Node { addresses: [], status: :unpolled }
  Node { addresses: in_order_once(found), status: if is_answering { :answering } else { :silent } }
}

fn addresses_by_device(reports: [Report]) -> Map<Text, List<Text>> {
  claim every device: Text { result.has(device) == has_answered(reports, device) }
  claim every device, listed in result {
    every address: Text { listed.has(address) == has_address(reports, device, address) }
  }

  var addresses = Map<Text, List<Text>>()
  for at, report in reports {
    invariant every device: Text { addresses.has(device) == has_answered(reports[..at], device) }
    invariant every device, listed in addresses {
      every address: Text {
        listed.has(address) == has_address(reports[..at], device, address)
      }
    }

    addresses.get_or_insert(report.device, []).push(report.address)
  }

  addresses
}

fn devices_answering(reports: [Report]) -> Set<Text> {
  claim every device: Text { result.has(device) == still_answers(reports, device) }

  Set.of(reports.filter_map(report => if report.is_stale {
    none
  } else {
    some(copy report.device)
  }))
}

fn devices_seen(reports: [Report]) -> Set<Text> {
  claim every device: Text { result.has(device) == is_seen(reports, device) }

  var devices = Set<Text>()
  for report in reports {
    for neighbor in report.neighbors { devices.add(neighbor.remote.device) }
  }

  devices
}

fn in_order_once(addresses: [Text]) -> List<Text> {
  claim result.strictly_sorted((x, y) => x < y)
  claim every address: Text { result.has(address) == addresses.has(address) }

  var listed = addresses.sorted()
  listed.dedup()
  listed
}

// Reordering the reports, or repeating some, changes no node.
pub proof fn nodes_ignore_order(one: [Report], other: [Report]) {
  require every report in one { other.has(report) }
  require every report in other { one.has(report) }
  claim merge_nodes(one) == merge_nodes(other)

  (first, second) = (merge_nodes(one), merge_nodes(other))
  prove every device, node in first { node.addresses == second[device].addresses } by {
    prove every address: Text {
      has_address(one, device, address) == has_address(other, device, address)
    }

    one_listing(node.addresses, second[device].addresses)
  }
}

pub spec fn answers_alike(one: [Report], other: [Report], device: Text) -> Bool {
  has_answered(one, device) == has_answered(other, device)
    and still_answers(one, device) == still_answers(other, device)
    and every address: Text {
      has_address(one, device, address) == has_address(other, device, address)
    }
}

// A device with the same addresses in both merges lists them alike. If it also answers alike, it
// has the same node.
pub proof fn same_node(one: [Report], other: [Report], device: Text) {
  require every address: Text {
    has_address(one, device, address) == has_address(other, device, address)
  }

  claim if merge_nodes(one).get(device) is some(first)
      and merge_nodes(other).get(device) is some(second) {
    first.addresses == second.addresses
      and (first == second or not answers_alike(one, other, device))
  }

  if merge_nodes(one).get(device) is some(first)
      and merge_nodes(other).get(device) is some(second) {
    one_listing(first.addresses, second.addresses)
  }
}

// The same addresses can be listed in order, once each, in only one way.
pub proof fn one_listing(one: [Text], other: [Text]) {
  require one.strictly_sorted((x, y) => x < y), other.strictly_sorted((x, y) => x < y)
  require every address in one { other.has(address) }
  require every address in other { one.has(address) }
  claim one == other
}

// ## Failed polls

pub fn Report.after_failed_poll(take self) -> Report { Report { ..self, is_stale: true } }

// `later` is `earlier` once polls have failed at any number of its addresses.
pub spec fn only_polls_failed(earlier: [Report], later: [Report]) -> Bool {
  later.size == earlier.size and every at, report in earlier {
    later[at] == report or later[at] == report.after_failed_poll()
  }
}

// Failed polls take no link off the map, add none, and change nothing of a link but to make it
// stale.
pub proof fn failed_polls_keep_links(earlier: [Report], later: [Report]) {
  require only_polls_failed(earlier, later)
  claim every cable: Cable {
    merge_links(later).has(cable) == merge_links(earlier).has(cable)
  }

  claim every cable, was in merge_links(earlier) {
    merge_links(later).get(cable) is some(link)
      and link.state == was.state
      and link.reported_by == was.reported_by
      and (link.is_stale or not was.is_stale)
  }

  prove every near: End, far: End { sees(later, near, far) == sees(earlier, near, far) }
  prove every near: End, far: End {
    if still_sees(later, near, far) { still_sees(earlier, near, far) }
  }
}

// Nor do they add or remove a node, or change anything of one but to make it silent.
pub proof fn failed_polls_keep_nodes(earlier: [Report], later: [Report], device: Text) {
  require only_polls_failed(earlier, later)
  claim merge_nodes(later).has(device) == merge_nodes(earlier).has(device)
  claim if merge_nodes(earlier).get(device) is some(was)
      and merge_nodes(later).get(device) is some(node) {
    node.addresses == was.addresses
      and (node.status == was.status or was.status is :answering and node.status is :silent)
  }

  same_node(earlier, later, device)
}

// Once all of a device's addresses have failed, none of the links that it reported looks current.
pub proof fn silence_shows_on_links(reports: [Report], device: Text) {
  require every report in reports {
    if report.device == device { report == report.after_failed_poll() }
  }

  claim every cable, link in merge_links(reports) {
    if cable.a.device == device and link.reported_by is :a | :both { link.is_stale }
  }

  claim every cable, link in merge_links(reports) {
    if cable.b.device == device and link.reported_by is :b | :both { link.is_stale }
  }
}
