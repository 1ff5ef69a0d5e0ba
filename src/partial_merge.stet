// Why it's enough to merge again just the devices whose reports have changed, as saved_map.stet
// does. A proof can't see what SQL does, so the spec functions here say what its statements are
// taken to do.
import ./topology {
  Cable, End, Link, Neighbor, Node, Report, answers_alike, has_answered, is_seen, merge_links,
  merge_nodes, same_node, sees, still_sees,
}

// Reports were added, replaced or removed, but only those of these devices.
pub spec fn differ_only_at(earlier: [Report], later: [Report], devices: [Text]) -> Bool {
  (every report in earlier { devices.has(report.device) or later.has(report) })
    and (every report in later { devices.has(report.device) or earlier.has(report) })
}

// What `reports.about` reads. It has each address of these devices, and each line that's theirs or
// names them, under any one of the addresses that give it. It makes nothing up.
pub spec fn is_part_about(part: [Report], whole: [Report], devices: [Text]) -> Bool {
  (every report in part { has_head_of(whole, report) })
    and (every report in whole { not devices.has(report.device) or has_head_of(part, report) })
    and (every report in part {
      every neighbor in report.neighbors {
        bears_on(report, neighbor, devices) and has_line_of(whole, report, neighbor)
      }
    })
    and (every report in whole {
      every neighbor in report.neighbors {
        not bears_on(report, neighbor, devices) or has_line_of(part, report, neighbor)
      }
    })
}

pub spec fn has_head_of(reports: [Report], report: Report) -> Bool {
  any it in reports {
    it.address == report.address and it.device == report.device and it.is_stale == report.is_stale
  }
}

pub spec fn has_line_of(reports: [Report], report: Report, neighbor: Neighbor) -> Bool {
  any it in reports {
    it.device == report.device and it.is_stale == report.is_stale and it.neighbors.has(neighbor)
  }
}

pub spec fn bears_on(report: Report, neighbor: Neighbor, devices: [Text]) -> Bool {
  devices.has(report.device) or devices.has(neighbor.remote.device)
}

// ## Links

pub spec fn ends_at(cable: Cable, devices: [Text]) -> Bool {
  devices.has(cable.a.device) or devices.has(cable.b.device)
}

// Replacing the links that end at the devices with the part's links gives the whole merge's links.
pub proof fn links_equal_whole_merge(
  earlier: [Report],
  later: [Report],
  part: [Report],
  devices: [Text],
) {
  require differ_only_at(earlier, later, devices), is_part_about(part, later, devices)
  claim every cable, _ in merge_links(part) { ends_at(cable, devices) }
  claim every cable: Cable {
    merge_links(later).get(cable)
      == if ends_at(cable, devices) {
        merge_links(part).get(cable)
      } else {
        merge_links(earlier).get(cable)
      }
  }

  part_sees_the_same(part, later, devices)
  others_see_the_same(earlier, later, devices)
}

proof fn part_sees_the_same(part: [Report], whole: [Report], devices: [Text]) {
  require is_part_about(part, whole, devices)
  claim every near: End, far: End {
    sees(part, near, far)
      == (sees(whole, near, far) and (devices.has(near.device) or devices.has(far.device)))
  }

  claim every near: End, far: End {
    still_sees(part, near, far)
      == (still_sees(whole, near, far) and (devices.has(near.device) or devices.has(far.device)))
  }
}

proof fn others_see_the_same(earlier: [Report], later: [Report], devices: [Text]) {
  require differ_only_at(earlier, later, devices)
  claim every near: End, far: End {
    devices.has(near.device) or sees(earlier, near, far) == sees(later, near, far)
  }

  claim every near: End, far: End {
    devices.has(near.device) or still_sees(earlier, near, far) == still_sees(later, near, far)
  }
}

// ## Nodes

pub spec fn is_an_end(cable: Cable, device: Text) -> Bool {
  cable.a.device == device or cable.b.device == device
}

// The devices' nodes are replaced with the part's, and its other nodes are added where there's
// none. Then a node goes if it's unpolled, was an end of a replaced link, and has no link left.
// That gives the whole merge's nodes.
pub proof fn nodes_equal_whole_merge(
  earlier: [Report],
  later: [Report],
  part: [Report],
  devices: [Text],
  device: Text,
) {
  require differ_only_at(earlier, later, devices), is_part_about(part, later, devices)

  spec kept = if devices.has(device) { none } else { merge_nodes(earlier).get(device) }
  spec written = if kept is none { merge_nodes(part).get(device) } else { kept }
  spec goes = written is some(node)
    and node.status is :unpolled
    and (any cable, _ in merge_links(earlier) {
      ends_at(cable, devices) and is_an_end(cable, device)
    })
    and not (any cable, _ in merge_links(later) { is_an_end(cable, device) })
  claim merge_nodes(later).get(device) == if goes { none } else { written }

  has_node_and_link(earlier, device)
  if devices.has(device) {
    // The part has all of this device's addresses.
    prove answers_alike(part, later, device)
    same_node(part, later, device)
  } else {
    // Its own reports haven't changed, so at most it's seen for the first time, or no longer.
    prove answers_alike(earlier, later, device)
    same_node(earlier, later, device)
    if not has_answered(later, device) { same_node(part, later, device) }
  }
}

// It's enough to look at the ends of the links that differ. A replaced link that's the same in the
// part is still on the map, so neither of its ends goes.
pub proof fn same_link_stays(
  earlier: [Report],
  later: [Report],
  part: [Report],
  devices: [Text],
  cable: Cable,
) {
  require differ_only_at(earlier, later, devices), is_part_about(part, later, devices)
  claim if merge_links(earlier).get(cable) is some(was) and merge_links(part).get(cable) == was {
    merge_links(later).has(cable)
  }

  links_equal_whole_merge(earlier, later, part, devices)
}

// A device that has never answered has a node just when it has a link.
proof fn has_node_and_link(reports: [Report], device: Text) {
  claim if not has_answered(reports, device) {
    is_seen(reports, device) == any cable, _ in merge_links(reports) { is_an_end(cable, device) }
  }

  if reports.first_where(it => it.neighbors.any(line => line.remote.device == device))
        is some(report)
      and report.neighbors.first_where(line => line.remote.device == device) is some(line) {
    near = End { device: report.device, port: line.port }
    prove sees(reports, near, line.remote)
  }
}
