// Every change to a node or a link, kept for good. Rows are only ever added.
import json { Json }
import sql { Row }
import server/db { Tx }
import server/row
import server/tables
import ./differences { Difference, Item }
import ./saved_map { Link, Node }
import ./topology { Reporter, State, Status }

pub type Subject = node | link
pub Subject is Json, Row

pub type Kind = added | changed | removed
pub Kind is Json, Row

pub type Cause = answer | failure | unregistered | start
pub Cause is Json, Row

// The poll or the unregistering that some changes came from.
pub data Origin is Row { cause: Cause, ip: Text?, engineer: Text? = none }

// Its one row says when the history began, and when the map last changed.
type Times {}
Times is tables.Shared { name = "history" }

pub type Changes {}
Changes is tables.Shared { name = "change" }

pub fn changes() -> sql.Rows<Changes> { Changes.rows().read_only() }

pub fn began_at() -> Moment {
  row.required(db.one<Moment>("select began_at from {Times.rows()}"))
}

// A change as it's saved. The `old_` columns have the item before it, and the others after. A node
// has its device at both ends, and no ports.
pub data Saved is Row {
  at: Moment,
  origin: Origin,
  subject: Subject,
  kind: Kind,
  a_device: Text,
  a_port: Text? = none,
  b_device: Text,
  b_port: Text? = none,
  old_status: Status? = none,
  old_addresses: List<Text>? = none,
  old_state: State? = none,
  old_reported_by: Reporter? = none,
  old_stale: Bool? = none,
  status: Status? = none,
  addresses: List<Text>? = none,
  state: State? = none,
  reported_by: Reporter? = none,
  stale: Bool? = none,
  since: Moment? = none,  // when the item became what it was before
}

// ## Recording

// Returns the `at` of this transaction's changes, which is later than any other's. It locks the row
// until the commit, so changes are numbered and become visible in the order of their times.
pub fn next_time(edit tx: Tx) -> Moment {
  row.required(tx.execute_one<Moment>("""
    update {Times.rows()} set last_at = greatest(clock_timestamp(), last_at + {1us})
    returning last_at
    """))
}

// The database numbers them in this order. `since` is asked when each `before` came about.
pub fn record(
  edit tx: Tx,
  at: Moment,
  origin: Origin,
  found: [Difference],
  since: fn(Item) -> Moment,
) {
  _ = tx.insert_all(
    Changes.rows(),
    found.map(difference => Saved {
      ..to_saved(at, origin, difference),
      since: difference.before.map(item => since(item)),
    }),
  )
}

table kind_of(was_on_map: Bool, is_on_map: Bool) -> Kind {
  false | _     => :added
  true  | true  => :changed
  true  | false => :removed
}

fn to_saved(at: Moment, origin: Origin, difference: Difference) -> Saved {
  (before, after) = (difference.before, difference.after)
  kind = kind_of(before is not none, after is not none)
  var saved = match after else before else panic("an item that differs is on one side at least") {
    :node(node) => Saved {
      at,
      origin,
      subject: :node,
      kind,
      a_device: node.device,
      b_device: node.device,
    }
    :link(link) => Saved {
      at,
      origin,
      subject: :link,
      kind,
      a_device: link.a_device,
      a_port: link.a_port,
      b_device: link.b_device,
      b_port: link.b_port,
    }
  }

  match before {
    some(:node(node)) => (saved.old_status, saved.old_addresses) = (node.status, node.addresses)
    some(:link(link)) => (saved.old_state, saved.old_reported_by, saved.old_stale) =
      (link.state, link.reported_by, link.stale)
    none => {}
  }

  match after {
    some(:node(node)) => (saved.status, saved.addresses) = (node.status, node.addresses)
    some(:link(link)) =>
      (saved.state, saved.reported_by, saved.stale) = (link.state, link.reported_by, link.stale)
    none => {}
  }

  saved
}

// ## Reading

pub data Change {
  number: Int,
  at: Moment,
  subject: Subject,
  kind: Kind,
  before: json.RawJson?,
  after: json.RawJson?,
  cause: Cause,
  ip: Text?,
  engineer: Text?,
}

pub Change is Json { writes_null = true }

data Numbered is Row { number: Int, saved: Saved }

pub fn with_numbers(numbers: [Int]) -> List<Change> {
  db.all<Numbered>("select * from {changes()} where number = any({numbers}) order by number")
    .map(found => Change {
      number: found.number,
      at: found.saved.at,
      subject: found.saved.subject,
      kind: found.saved.kind,
      before: found.saved.before().map(item => as_listed(item)),
      after: found.saved.after().map(item => as_listed(item)),
      cause: found.saved.origin.cause,
      ip: found.saved.origin.ip,
      engineer: found.saved.origin.engineer,
    })
}

fn as_listed(item: Item) -> json.RawJson {
  match item {
    :node(node) => json.encode_raw(node)
    :link(link) => json.encode_raw(link)
  }
}

fn Saved.before(self) -> Item? {
  @node(@old_status, @old_addresses) else @link(@old_state, @old_reported_by, @old_stale)
}

fn Saved.after(self) -> Item? {
  @node(@status, @addresses) else @link(@state, @reported_by, @stale)
}

fn Saved.node(self, status: Status?, addresses: List<Text>?) -> Item? {
  :node(Node { device: @a_device, status: try status, addresses: try addresses })
}

fn Saved.link(self, state: State?, reported_by: Reporter?, stale: Bool?) -> Item? {
  :link(Link {
    a_device: @a_device,
    a_port: try @a_port,
    b_device: @b_device,
    b_port: try @b_port,
    state: try state,
    reported_by: try reported_by,
    stale: try stale,
  })
}
