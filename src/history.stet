// Every change to a node or a link, kept for good. Rows are only ever added.
import json { Json }
import sql { Row }
import server/db { Tx }
import server/row
import server/tables
import ./differences { Difference }
import ./saved_map { ListedLink, ListedNode }
import ./topology { Cable, Reporter, State, Status }

pub type Subject = node | link
pub Subject is Json, Row

pub type Kind = added | changed | removed
pub Kind is Json, Row

pub type Cause = answer | failure | unregistered | start
pub Cause is Json, Row

// The poll or the unregistering that some changes came from.
pub data Origin is Row { cause: Cause, ip: Text?, engineer: Text? = none }

// Its one row says when the history began, and when the map last changed.
type Times {}
Times is tables.Shared { name = "history" }

pub type Changes {}
Changes is tables.Shared { name = "change" }

pub fn changes() -> sql.Rows<Changes> { Changes.rows().read_only() }

pub fn began_at() -> Moment {
  row.required(db.one<Moment>("select began_at from {Times.rows()}"))
}

// A change as it's saved. The `old_` columns have the item before it, and the others after. A node
// has its device at both ends, and no ports.
pub data Saved is Row {
  at: Moment,
  origin: Origin,
  subject: Subject,
  kind: Kind,
  a_device: Text,
  a_port: Text? = none,
  b_device: Text,
  b_port: Text? = none,
  old_status: Status? = none,
  old_addresses: List<Text>? = none,
  old_state: State? = none,
  old_reported_by: Reporter? = none,
  old_stale: Bool? = none,
  status: Status? = none,
  addresses: List<Text>? = none,
  state: State? = none,
  reported_by: Reporter? = none,
  stale: Bool? = none,
  since: Moment? = none,  // when the item became what it was before
}

// ## Recording

// Returns the `at` of this transaction's changes, which is later than any other's. It locks the row
// until the commit, so changes are numbered and become visible in the order of their times.
pub fn next_time(edit tx: Tx) -> Moment {
  row.required(tx.execute_one<Moment>("""
    update {Times.rows()} set last_at = greatest(clock_timestamp(), last_at + {1us})
    returning last_at
    """))
}

pub type NodeDifference = Difference<Text, topology.Node>
pub type LinkDifference = Difference<Cable, topology.Link>

// The database numbers them in the order that they're given, with the nodes first.
pub fn record(
  edit tx: Tx,
  at: Moment,
  origin: Origin,
  nodes: [NodeDifference],
  links: [LinkDifference],
) {
  rows = nodes.map(it => of_node(at, origin, it)) + links.map(it => of_link(at, origin, it))
  _ = tx.insert_all(Changes.rows(), rows)
}

table kind_of(was_on_map: Bool, is_on_map: Bool) -> Kind {
  false | _     => :added
  true  | true  => :changed
  true  | false => :removed
}

fn of_node(at: Moment, origin: Origin, found: NodeDifference) -> Saved {
  (before, after) = (found.before, found.after)
  Saved {
    at,
    origin,
    subject: :node,
    kind: kind_of(before is not none, after is not none),
    a_device: found.key,
    b_device: found.key,
    old_status: before?.item.status,
    old_addresses: before?.item.addresses,
    status: after?.status,
    addresses: after?.addresses,
    since: before?.since,
  }
}

fn of_link(at: Moment, origin: Origin, found: LinkDifference) -> Saved {
  (before, after) = (found.before, found.after)
  Saved {
    at,
    origin,
    subject: :link,
    kind: kind_of(before is not none, after is not none),
    a_device: found.key.a.device,
    a_port: found.key.a.port,
    b_device: found.key.b.device,
    b_port: found.key.b.port,
    old_state: before?.item.state,
    old_reported_by: before?.item.reported_by,
    old_stale: before?.item.is_stale,
    state: after?.state,
    reported_by: after?.reported_by,
    stale: after?.is_stale,
    since: before?.since,
  }
}

// ## Reading

pub data Change {
  number: Int,
  at: Moment,
  subject: Subject,
  kind: Kind,
  before: json.RawJson?,
  after: json.RawJson?,
  cause: Cause,
  ip: Text?,
  engineer: Text?,
}

pub Change is Json { writes_null = true }

data Numbered is Row { number: Int, saved: Saved }

pub fn with_numbers(numbers: [Int]) -> List<Change> {
  db.all<Numbered>("select * from {changes()} where number = any({numbers}) order by number")
    .map(found => Change {
      number: found.number,
      at: found.saved.at,
      subject: found.saved.subject,
      kind: found.saved.kind,
      before: found.saved.before(),
      after: found.saved.after(),
      cause: found.saved.origin.cause,
      ip: found.saved.origin.ip,
      engineer: found.saved.origin.engineer,
    })
}

fn Saved.before(self) -> json.RawJson? {
  @node(@old_status, @old_addresses) else @link(@old_state, @old_reported_by, @old_stale)
}

fn Saved.after(self) -> json.RawJson? {
  @node(@status, @addresses) else @link(@state, @reported_by, @stale)
}

fn Saved.node(self, status: Status?, addresses: List<Text>?) -> json.RawJson? {
  json.encode_raw(ListedNode { device: @a_device, status: try status, addresses: try addresses })
}

fn Saved.link(self, state: State?, reported_by: Reporter?, stale: Bool?) -> json.RawJson? {
  json.encode_raw(ListedLink {
    a_device: @a_device,
    a_port: try @a_port,
    b_device: @b_device,
    b_port: try @b_port,
    state: try state,
    reported_by: try reported_by,
    stale: try stale,
  })
}
