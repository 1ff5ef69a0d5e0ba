// The map's nodes and links, as they're saved. They always equal the merge of the saved reports,
// since a report only changes here, in a transaction that merges the devices it bears on again.
// That transaction also records in the history whatever it leaves different.
import json { Json }
import sql { Row }
import server/db { Tx }
import server/tables
import ./devices { Outcome }
import ./differences { Dated }
import ./history { LinkDifference, NodeDifference, Origin }
import ./partial_merge
import ./reports
import ./topology { Cable, End, Report, Reporter, State, Status }

// A node and a link as their tables hold them and the lists show them. topology.stet's `Node` and
// `Link` are what the merge works out, and leave out the device or the ends that they're known by.
pub data ListedNode is Json, Row { device: Text, status: Status, addresses: List<Text> }
ListedNode is tables.Shared { name = "node" }

pub data ListedLink is Json, Row {
  a_device: Text,
  a_port: Text,
  b_device: Text,
  b_port: Text,
  state: State,
  reported_by: Reporter,
  stale: Bool,
}

ListedLink is tables.Shared { name = "link" }

pub fn nodes() -> sql.Rows<ListedNode> { ListedNode.rows().read_only() }
pub fn links() -> sql.Rows<ListedLink> { ListedLink.rows().read_only() }

// The caller has locked the address's row, so nothing else can change its report.
//
// Claims also cover the calls that a helper makes. This never calls `reports.remove` itself, but
// `reports.save` does, to take away the report that it replaces.
pub fn record_poll(edit tx: Tx, address: Str, outcome: Outcome) {
  require if outcome is :answered(answer) { answer.address == address }

  // A failed poll neither replaces nor removes a report, whatever the failure was. It only marks
  // this address's as stale, and it does unless that's missing or stale already.
  claim if outcome is :failed(_) { reports.save never called and reports.remove never called }
  claim before reports.set_stale(_, marked, is_stale) {
    marked == address
      and is_stale == if outcome is :answered(answer) { answer.is_stale } else { true }
  }

  claim if succeeds and outcome is :failed(_) {
    reports.set_stale returned _
      or (last reports.of_address(_, address) returned found and (found?.is_stale else true))
  }

  // Only the answer is saved as a report, and it is unless its table is there already.
  claim before reports.save(_, saved) { outcome is :answered(answer) and saved == answer }
  claim if succeeds and outcome is :answered(answer) {
    reports.save returned _
      or (last reports.of_address(_, address) returned some(was)
        and was.device == answer.device
        and was.neighbors == answer.neighbors
        and (was.is_stale == answer.is_stale or reports.set_stale returned _))
  }

  // A change is made under the lock, once the old report has been read. Then both its old and its
  // new device are merged again.
  claim before reports.save(_, saved) {
    lock_map returned _ and reports.of_address(_, saved.address) returned _
  }

  claim before reports.set_stale(_, marked, _) {
    lock_map returned _ and reports.of_address(_, marked) returned _
  }

  claim before reports.remove(_, removed) {
    lock_map returned _ and reports.of_address(_, removed) returned _
  }

  claim before merge_again(_, devices, _) {
    lock_map returned _
      and (every reports.of_address returned found {
        if found is some(was) { devices.has(was.device) }
      })
      and (if outcome is :answered(answer) { devices.has(answer.device) })
  }

  claim if succeeds {
    after reports.save returned _ { merge_again returned _ }
  }

  claim if succeeds {
    after reports.set_stale returned _ { merge_again returned _ }
  }

  claim if succeeds {
    after reports.remove returned _ { merge_again returned _ }
  }

  // Its changes are put down to this address, and to a failure just when it failed.
  claim before merge_again(_, _, origin) {
    origin.ip == address
      and origin.engineer is none
      and if outcome is :failed(_) { origin.cause is :failure } else { origin.cause is :answer }
  }

  claim merge_again.calls.size <= 1

  earlier = reports.of_address(edit tx, address)
  report = match outcome {
    :answered(answer) => copy answer
    :failed(_) => (earlier else return).after_failed_poll()
  }

  if earlier == report { return }  // Most polls find nothing new, and needn't wait for the lock.

  var affected: List<Text> = [report.device]
  if earlier is some(was) { affected.push_unique(was.device) }

  lock_map(edit tx)
  if earlier is some(was) and was.device == report.device and was.neighbors == report.neighbors {
    reports.set_stale(edit tx, address, report.is_stale)
  } else {
    reports.save(edit tx, report)
  }

  cause: history.Cause = if outcome is :answered(_) { :answer } else { :failure }
  merge_again(edit tx, affected, Origin { cause, ip: address })
}

// The caller has locked the address's row here too.
pub fn forget_address(edit tx: Tx, address: Str, engineer: Str) {
  // Its report is removed if it has one, and no other is changed.
  claim if succeeds {
    reports.remove returned _ or reports.of_address(_, address) returned none
  }

  claim reports.save never called and reports.set_stale never called

  // That's done under the lock, once the report has been read. Then its device is merged again.
  claim before reports.remove(_, removed) {
    removed == address and lock_map returned _ and reports.of_address(_, address) returned _
  }

  claim before merge_again(_, devices, _) {
    lock_map returned _ and every reports.of_address returned found {
      if found is some(was) { devices.has(was.device) }
    }
  }

  claim if succeeds {
    after reports.remove returned _ { merge_again returned _ }
  }

  claim before merge_again(_, _, origin) {
    origin.cause is :unregistered and origin.ip == address and origin.engineer == engineer
  }

  claim merge_again.calls.size <= 1

  report = reports.of_address(edit tx, address) else return
  lock_map(edit tx)
  reports.remove(edit tx, address)
  merge_again(edit tx, [report.device], Origin { cause: :unregistered, ip: address, engineer })
}

// Changes to the map take turns, across all copies of the server. Otherwise a link's two ends could
// be saved at once, each without seeing the other, and leave it one-sided.
fn lock_map(edit tx: Tx) {
  _ = tx.one<Text>("select pg_advisory_xact_lock(hashtext(current_schema() || '.map'))::text")
}

// Brings these devices' nodes up to date, and every link that ends at one of them. It writes just
// the differences, and records the same ones. partial_merge.stet proves that these steps give what
// a merge of all the reports would, so change the two together.
fn merge_again(edit tx: Tx, affected: [Text], origin: Origin) {
  // It ends by recording its changes once, with its origin and the time that it took for them.
  claim history.record.calls.size <= 1
  claim if succeeds { history.record returned _ }
  claim before history.record(_, time, from, _, _) {
    from == origin and last history.next_time returned taken and taken == time
  }

  // What's recorded is what was written, with that same time.
  claim before history.record(_, time, _, _, recorded) {
    last add_links(_, written, since) returned _ and written == recorded and since == time
  }

  claim before history.record(_, time, _, recorded, _) {
    last write_nodes(_, written, since) returned _
      and last remove_if_unseen returned removed
      and since == time
      and is_permutation(recorded, written + removed)
  }

  relevant = reports.about(edit tx, affected)
  links = differences.between(links_at(edit tx, affected), topology.merge_links(relevant))

  // Only part of the other devices' reports was read, so one that has a node already keeps it.
  var merged_nodes = topology.merge_nodes(relevant)
  kept = on_map(edit tx, merged_nodes.keys().filter(device => not affected.has(device)))
  merged_nodes.retain((device, _) => not kept.has(device))
  nodes = differences.between(nodes_of(edit tx, affected), merged_nodes)

  // A link's ends have to be nodes at every step.
  at = history.next_time(edit tx)
  old_cables = links.filter(it => it.before is not none).map(it => copy it.key)
  remove_links(edit tx, old_cables)
  write_nodes(edit tx, nodes, at)
  add_links(edit tx, links, at)
  unseen =
    remove_if_unseen(edit tx, old_cables.flat_map(it => [copy it.a.device, copy it.b.device]))

  history.record(edit tx, at, origin, (nodes + unseen).sorted_by(it => it.key[..]), links)
}

// ## Nodes

data NodeRow is Row { node: ListedNode, since: Moment }

fn NodeRow.dated(self) -> Dated<topology.Node> {
  Dated { item: topology.Node { addresses: @node.addresses, status: @node.status }, since: @since }
}

fn nodes_of(edit tx: Tx, devices: [Text]) -> Map<Text, Dated<topology.Node>> {
  rows = tx.all<NodeRow>("select * from {ListedNode.rows()} where device = any({devices})")
  Map.of(rows, row => (copy row.node.device, row.dated()))
}

fn on_map(edit tx: Tx, devices: [Text]) -> Set<Text> {
  Set.of(tx.all<Text>("select device from {ListedNode.rows()} where device = any({devices})"))
}

fn write_nodes(edit tx: Tx, found: [NodeDifference], at: Moment) {
  removed = found.filter(it => it.after is none).map(it => copy it.key)
  tx.execute("delete from {ListedNode.rows()} where device = any({removed})")

  rows = found.filter_map(it => it.after.map(node => NodeRow {
    node: ListedNode { device: it.key, status: node.status, addresses: node.addresses },
    since: at,
  }))

  _ = tx.insert_all(ListedNode.rows(), rows, on_conflict: """
    (device) do update
    set status = excluded.status, addresses = excluded.addresses, since = excluded.since
    """)
}

// A device that's only known from its neighbors goes with its last link.
fn remove_if_unseen(edit tx: Tx, candidates: [Text]) -> List<NodeDifference> {
  removed = tx.execute_all<NodeRow>("""
    delete from {ListedNode.rows()}
    where device = any({candidates}) and status = {Status.unpolled}
      and not exists (select from {links()} where link.a_device = node.device)
      and not exists (select from {links()} where link.b_device = node.device)
    returning *
    """)

  removed.map(row => NodeDifference { key: row.node.device, before: row.dated(), after: none })
}

// ## Links

data LinkRow is Row { link: ListedLink, since: Moment }

fn links_at(edit tx: Tx, devices: [Text]) -> Map<Cable, Dated<topology.Link>> {
  rows = tx.all<LinkRow>("""
    select * from {ListedLink.rows()} where a_device = any({devices}) or b_device = any({devices})
    """)

  Map.of(rows, row => {
    link = row.link
    a = End { device: link.a_device, port: link.a_port }
    b = End { device: link.b_device, port: link.b_port }
    item = topology.Link { state: link.state, reported_by: link.reported_by, is_stale: link.stale }
    (Cable { a, b }, Dated { item, since: row.since })
  })
}

fn remove_links(edit tx: Tx, cables: [Cable]) {
  tx.execute("""
    delete from {ListedLink.rows()}
    where (a_device, a_port, b_device, b_port) in (select * from unnest(
      {cables.map(it => copy it.a.device)}::text[], {cables.map(it => copy it.a.port)}::text[],
      {cables.map(it => copy it.b.device)}::text[], {cables.map(it => copy it.b.port)}::text[]))
    """)
}

fn add_links(edit tx: Tx, found: [LinkDifference], at: Moment) {
  rows = found.filter_map(it => it.after.map(link => LinkRow {
    link: ListedLink {
      a_device: it.key.a.device,
      a_port: it.key.a.port,
      b_device: it.key.b.device,
      b_port: it.key.b.port,
      state: link.state,
      reported_by: link.reported_by,
      stale: link.is_stale,
    },
    since: at,
  }))

  _ = tx.insert_all(ListedLink.rows(), rows)
}
