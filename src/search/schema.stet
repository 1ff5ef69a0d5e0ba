// What a search can name: each table's fields and relations.
import filters
import sql { Row }
import server/db_query { Table, column }
import ../addresses { Address }
import ../history { Subject }
import ../map_at
import ../saved_map { ListedLink }
import ../topology { Reporter }
import ./fields { Listing, leads_to }
import ./ranges

// The tables at a time, or for none, as they are now. An engineer can't name `ip_order`, which is
// only for ranges.stet. A table's rule could read it while it's hidden, but makes slower SQL.
pub data Schema { as_of: Moment?, has_ip_order: Bool = false }

pub fn Schema.table_for(self, name: Str) -> Table {
  from constants

  listing = Listing.from_name(name) else panic("every relation leads to one of these tables")
  match listing {
    :links => @links()
    :nodes => @nodes()
    :addresses => if @as_of is some(then) { @past_addresses(then) } else { @addresses() }
    :changes => @changes()
  }
}

// Every relation joins one of this table's devices to the rows that have it as their `device`.
fn by_device(relation: Str, our_device: Str) -> db_query.Relation {
  listing = leads_to(relation) else panic("fields.stet lists every relation")
  db_query.relation(relation, our_device, listing.name, "device")
}

data SearchedLink is Row { link: ListedLink, a_reported: Bool, b_reported: Bool }

fn Schema.links(self) -> Table {
  links: sql.Rows<SearchedLink> = """
    select *, reported_by <> {Reporter.b} as a_reported, reported_by <> {Reporter.a} as b_reported
    from {map_at.links(@as_of)}
    """

  db_query.table(
    links,
    fields: [
      column("a_device", :text),
      column("a_port", :text),
      column("a_reported", :bool),
      column("b_device", :text),
      column("b_port", :text),
      column("b_reported", :bool),
      column("state", :text),
      column("reported_by", :text),
      column("stale", :bool),
    ],
    rule: filters.everything(),
    key: ["a_device", "a_port", "b_device", "b_port"],
    relations: [
      by_device("a_node", "a_device"),
      by_device("a_address", "a_device"),
      by_device("b_node", "b_device"),
      by_device("b_address", "b_device"),
    ],
  )
}

fn Schema.nodes(self) -> Table {
  db_query.table(
    map_at.nodes(@as_of),
    fields: [column("device", :text), column("status", :text)],
    rule: filters.everything(),
    key: ["device"],
    relations: [by_device("address", "device")],
  )
}

data SearchedAddress is Row { address: Address, ip_order: Text }

fn Schema.addresses(self) -> Table {
  registered: sql.Rows<SearchedAddress> = ranges.with_ip_order(addresses.registered())
  db_query.table(
    registered,
    fields: [
      column("ip", :text),
      column("ip_order", :text, is_hidden: not @has_ip_order),
      column("status", :text),
      column("failure", :text),
      column("device", :text),
      column("last_polled_at", :time),
      column("last_answered_at", :time),
    ],
    rule: filters.everything(),
    key: ["ip"],
  )
}

data SearchedPastAddress is Row { address: map_at.PastAddress, ip_order: Text }

fn Schema.past_addresses(self, then: Moment) -> Table {
  past: sql.Rows<SearchedPastAddress> = ranges.with_ip_order(map_at.past_addresses(then))
  db_query.table(
    past,
    fields: [
      column("ip", :text),
      column("ip_order", :text, is_hidden: not @has_ip_order),
      column("device", :text),
    ],
    rule: filters.everything(),
    key: ["ip"],
  )
}

data OrderedChange is Row { number: Int, saved: history.Saved, ip_order: Text? }
data SearchedChange is Row { change: OrderedChange, a_peer: Text?, b_peer: Text? }

fn Schema.changes(self) -> Table {
  ordered: sql.Rows<OrderedChange> = ranges.with_ip_order(history.changes())

  // A node's device is at both ends, but it isn't its own peer.
  changes: sql.Rows<SearchedChange> = """
    select *, case when subject = {Subject.link} then a_device end as a_peer,
      case when subject = {Subject.link} then b_device end as b_peer
    from {ordered}
    """

  db_query.table(
    changes,
    fields: [
      column("number", :int),
      column("at", :time),
      column("subject", :text),
      column("kind", :text),
      column("cause", :text),
      column("ip", :text),
      column("ip_order", :text, is_hidden: not @has_ip_order),
      column("engineer", :text),
      column("a_device", :text),
      column("a_port", :text),
      column("a_peer", :text),
      column("b_device", :text),
      column("b_port", :text),
      column("b_peer", :text),
      column("state", :text),
      column("stale", :bool),
      column("status", :text),
      column("old_state", :text),
      column("old_stale", :bool),
      column("old_status", :text),
    ],
    rule: filters.everything(),
    key: ["number"],
  )
}
