// The map at a time, or for an `as_of` of none, as it is now. Whatever was on it at some time is
// either still there, unchanged, or is the `before` of a later change. So nothing has to be
// replayed.
import error
import sql { Row }
import server/db
import ./history
import ./saved_map { ListedLink, ListedNode }

// Reads a page of what a search found in the map.
pub inline fn page<R: Row>(
  as_of: Moment?,
  found: any sql.Readable,
  order: sql.Order<R>,
  wanted: db.PageRequest,
) -> db.Page<R> {
  then = as_of else return db.page<R>(found, order, wanted)
  began_at = history.began_at()
  if then < began_at { fail error.bad_request("the history began at {began_at}") }

  // Postgres can't tell how large a past map is. Guessing high, it spends seconds compiling a query
  // that runs in milliseconds. Guessing low, it reads every node again for each row of a join.
  db.snapshot(tx => {
    _ = tx.one<Text>(
      "select set_config('jit', 'off', true) || set_config('enable_nestloop', 'off', true)"
    )
    tx.page<R>(found, order, wanted)
  })
}

// ## Nodes and links

pub data NodeAt is Row { node: ListedNode }
pub data LinkAt is Row { link: ListedLink }

pub fn nodes(as_of: Moment?) -> sql.Rows<NodeAt> {
  then = as_of else return "select device, status, addresses from {saved_map.nodes()}"

  // A link search may read this once for each link. So no index but `replaced_node` may fit, or
  // with old statistics Postgres would pick one that doesn't go by device. The upper bound leaves
  // out nothing, but has Postgres read all of that index and not the table when it needs every
  // node.
  """
    select device, status, addresses from {saved_map.nodes()} where since <= {then}
    union all
    select a_device, old_status, old_addresses from {history.changes()}
    where subject = 'node' and old_status is not null and old_addresses is not null
      and since <= {then} and upper(lasted) > {then} and upper(lasted) < 'infinity'
    """
}

pub fn links(as_of: Moment?) -> sql.Rows<LinkAt> {
  then = as_of else return """
    select a_device, a_port, b_device, b_port, state, reported_by, stale from {saved_map.links()}
    """

  // Without `offset 0`, Postgres may get a page's order by reading the whole history by device.
  """
    select a_device, a_port, b_device, b_port, state, reported_by, stale from {saved_map.links()}
    where since <= {then}
    union all
    select * from (
      select a_device, a_port, b_device, b_port, old_state, old_reported_by, old_stale
      from {history.changes()}
      where subject = 'link' and a_port is not null and b_port is not null
        and old_state is not null and old_reported_by is not null and old_stale is not null
        and lasted @> {then}::timestamptz
      offset 0
    ) replaced
    """
}

// ## Past addresses

// This is all that the history knows of one.
pub data PastAddress is Row { ip: Text, device: Text }

pub fn past_addresses(then: Moment) -> sql.Rows<PastAddress> {
  "select unnest(addresses) as ip, device from {nodes(then)}"
}
