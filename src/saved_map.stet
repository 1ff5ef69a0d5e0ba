// The map's nodes and links, as they're saved. They always equal the merge of the saved reports,
// since a report only changes here, in a transaction that merges the devices it bears on again.
// That transaction also records in the history whatever it leaves different.
import json { Json }
import sql { Row }
import server/db { Tx }
import server/tables
import ./devices { Outcome }
import ./differences
import ./history { Origin }
import ./partial_merge
import ./reports
import ./topology { Report, Reporter, State, Status }

pub data Node is Json, Row { device: Text, status: Status, addresses: List<Text> }
Node is tables.Shared { name = "node" }

pub data Link is Json, Row {
  a_device: Text,
  a_port: Text,
  b_device: Text,
  b_port: Text,
  state: State,
  reported_by: Reporter,
  stale: Bool,
}

Link is tables.Shared { name = "link" }

pub fn nodes() -> sql.Rows<Node> { Node.rows().read_only() }
pub fn links() -> sql.Rows<Link> { Link.rows().read_only() }

// The caller has locked the address's row, so nothing else can change its report.
pub fn record_poll(edit tx: Tx, address: Str, outcome: Outcome) {
  require if outcome is :answered(answer) { answer.address == address }

  // A failed poll neither replaces nor removes a report, whatever the failure was. It only marks
  // this address's as stale, and it does unless that's missing or stale already.
  claim if outcome is :failed(_) { reports.save never called and reports.remove never called }
  claim before reports.set_stale(_, marked, is_stale) {
    marked == address
      and is_stale == if outcome is :answered(answer) { answer.is_stale } else { true }
  }

  claim if succeeds and outcome is :failed(_) {
    reports.set_stale returned _
      or (last reports.of_address(_, address) returned found and (found?.is_stale else true))
  }

  // Only the answer is saved as a report, and it is unless its table is there already.
  claim before reports.save(_, saved) { outcome is :answered(answer) and saved == answer }
  claim if succeeds and outcome is :answered(answer) {
    reports.save returned _
      or (last reports.of_address(_, address) returned some(was)
        and was.device == answer.device
        and was.neighbors == answer.neighbors
        and (was.is_stale == answer.is_stale or reports.set_stale returned _))
  }

  // A change is made under the lock, once the old report has been read. Then both its old and its
  // new device are merged again.
  claim before reports.save(_, saved) {
    lock_map returned _ and reports.of_address(_, saved.address) returned _
  }

  claim before reports.set_stale(_, marked, _) {
    lock_map returned _ and reports.of_address(_, marked) returned _
  }

  claim before reports.remove(_, removed) {
    lock_map returned _ and reports.of_address(_, removed) returned _
  }

  claim before merge_again(_, devices, _) {
    lock_map returned _
      and (every reports.of_address returned found {
        if found is some(was) { devices.has(was.device) }
      })
      and (if outcome is :answered(answer) { devices.has(answer.device) })
  }

  claim if succeeds {
    after reports.save returned _ { merge_again returned _ }
  }

  claim if succeeds {
    after reports.set_stale returned _ { merge_again returned _ }
  }

  claim if succeeds {
    after reports.remove returned _ { merge_again returned _ }
  }

  earlier = reports.of_address(edit tx, address)
  report = match outcome {
    :answered(answer) => copy answer
    :failed(_) => (earlier else return).after_failed_poll()
  }

  if earlier == report { return }  // Most polls find nothing new, and needn't wait for the lock.

  var affected: List<Text> = [report.device]
  if earlier is some(was) { affected.push_unique(was.device) }

  lock_map(edit tx)
  if earlier is some(was) and was.device == report.device and was.neighbors == report.neighbors {
    reports.set_stale(edit tx, address, report.is_stale)
  } else {
    reports.save(edit tx, report)
  }

  cause: history.Cause = if outcome is :answered(_) { :answer } else { :failure }
  merge_again(edit tx, affected, Origin { cause, ip: address })
}

// The caller has locked the address's row here too.
pub fn forget_address(edit tx: Tx, address: Str, engineer: Str) {
  // Its report is removed if it has one, and no other is changed.
  claim if succeeds {
    reports.remove returned _ or reports.of_address(_, address) returned none
  }

  claim reports.save never called and reports.set_stale never called

  // That's done under the lock, once the report has been read. Then its device is merged again.
  claim before reports.remove(_, removed) {
    removed == address and lock_map returned _ and reports.of_address(_, address) returned _
  }

  claim before merge_again(_, devices, _) {
    lock_map returned _ and every reports.of_address returned found {
      if found is some(was) { devices.has(was.device) }
    }
  }

  claim if succeeds {
    after reports.remove returned _ { merge_again returned _ }
  }

  report = reports.of_address(edit tx, address) else return
  lock_map(edit tx)
  reports.remove(edit tx, address)
  merge_again(edit tx, [report.device], Origin { cause: :unregistered, ip: address, engineer })
}

// Changes to the map take turns, across all copies of the server. Otherwise a link's two ends could
// be saved at once, each without seeing the other, and leave it one-sided.
fn lock_map(edit tx: Tx) {
  _ = tx.one<Text>("select pg_advisory_xact_lock(hashtext(current_schema() || '.map'))::text")
}

// Rewrites these devices' nodes, and every link that ends at one of them. partial_merge.stet proves
// that these steps give what a merge of all the reports would, so change the two together.
fn merge_again(edit tx: Tx, affected: [Text], origin: Origin) {
  relevant = reports.about(edit tx, affected)
  merged_nodes = topology.merge_nodes(relevant)
    .map((device, node) => Node { device, status: node.status, addresses: node.addresses })

  merged_links = topology.merge_links(relevant).map((cable, link) => Link {
    a_device: cable.a.device,
    a_port: cable.a.port,
    b_device: cable.b.device,
    b_port: cable.b.port,
    state: link.state,
    reported_by: link.reported_by,
    stale: link.is_stale,
  })

  old_links = times_of(tx.execute_all<Dated<Link>>("""
    delete from {Link.rows()} where a_device = any({affected}) or b_device = any({affected})
    returning *
    """))

  var old_nodes = times_of(
    tx.execute_all<Dated<Node>>(
      "delete from {Node.rows()} where device = any({affected}) returning *"
    )
  )

  // Only part of the other devices' reports was read, so one that has a node already keeps it.
  new_nodes = not_on_map(edit tx, merged_nodes)
  at = history.next_time(edit tx)
  _ = tx.insert_all(Node.rows(), dated(new_nodes, old_nodes, at))
  _ = tx.insert_all(Link.rows(), dated(merged_links, old_links, at))
  old_ends = old_links.keys().flat_map(link => [copy link.a_device, copy link.b_device])
  for unseen in remove_if_unseen(edit tx, old_ends) { old_nodes[unseen.item] = unseen.since }

  earlier = differences.by_identity(old_nodes.keys(), old_links.keys())
  later = differences.by_identity(new_nodes, merged_links)
  history.record(edit tx, at, origin, differences.between(earlier, later), item => match item {
    :node(node) => old_nodes[node]
    :link(link) => old_links[link]
  })
}

// A node's or a link's row. `since` is the `at` of its last change.
data Dated<T> { item: T, since: Moment }
Dated<T: Row> is Row

fn times_of<T: Key + Copy>(rows: [Dated<T>]) -> Map<T, Moment> {
  Map.of(rows, row => (copy row.item, row.since))
}

// An item that's written again just as it was keeps its time.
fn dated<T: Key + Copy>(items: [T], earlier: Map<T, Moment>, at: Moment) -> List<Dated<T>> {
  items.map(item => Dated { item, since: earlier.get(item) else at })
}

fn not_on_map(edit tx: Tx, candidates: [Node]) -> List<Node> {
  devices = candidates.map(node => copy node.device)
  on_map = Set.of(tx.all<Text>("select device from {nodes()} where device = any({devices})"))
  candidates.filter(node => not on_map.has(node.device))
}

// A device that's only known from its neighbors goes with its last link.
fn remove_if_unseen(edit tx: Tx, candidates: [Text]) -> List<Dated<Node>> {
  tx.execute_all<Dated<Node>>("""
    delete from {Node.rows()}
    where device = any({candidates}) and status = {Status.unpolled}
      and not exists (select from {links()} where link.a_device = node.device)
      and not exists (select from {links()} where link.b_device = node.device)
    returning *
    """)
}
