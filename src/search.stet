// The routes that list links, nodes and addresses, and the searches that engineers type for them.
import addr
import filters { Filter, Value }
import sql { Row }
import server/db { Page }
import server/db_query { FieldOf, Table, column, relation }
import server/http { SignedIn }
import server/owned
import server/verbs { Verbs }
import ./addresses { Address }
import ./chassis
import ./saved_map { Link, Node }
import ./topology { Reporter, State }

pub fn add_routes(edit router: http.Router<Text>) {
  router.read("GET /links", list_links)
  router.read("GET /nodes", list_nodes)
  router.read("GET /addresses", list_addresses)
}

type Paging = owned.Wanted<1000>

data Search is http.Query { filter: Text = "" }

// A search is about one end of a link, and finds the link if either end passes. So
// `device = "x" and port = "1"` doesn't find a link that has x at one end and port 1 at the other.
fn list_links(_: SignedIn<Text>, search: Search, paging: Paging) -> Page<Link> {
  found: sql.Rows<Link> = "select distinct * from {search.of("ends").rows<Link>()}"
  db.page<Link>(found, "a_device, a_port, b_device, b_port", paging.page())
}

data NodeKey is Row { device: Text }

// A node's list of addresses can't be a field of a search, so the search only picks the nodes.
fn list_nodes(_: SignedIn<Text>, search: Search, paging: Paging) -> Page<Node> {
  keys = search.of("nodes").rows<NodeKey>()
  found = saved_map.nodes().where("device in (select found.device from {keys} found)")
  db.page<Node>(found, "device", paging.page())
}

fn list_addresses(_: SignedIn<Text>, search: Search, paging: Paging) -> Page<Address> {
  search.of("addresses").page<Address>(paging.page())
}

fn Search.of(self, table: Str) -> db_query.Query {
  filter = if @filter.is_blank() { filters.everything() } else { filters.parse(@filter) }
  db_query.build(table, filter, [], table_for)
}

// ## What a search can name

fn table_for(take name: Text) -> Table {
  from constants

  match name {
    "ends" => ends_table()
    "nodes" => nodes_table()
    "addresses" => addresses_table()
    else => panic("every relation leads to one of these tables")
  }
}

// A link as it looks from one of its ends. `reported` is whether this end reports it.
data LinkEnd is Row {
  link: Link,
  device: Text,
  port: Text,
  peer: Text,
  peer_port: Text,
  reported: Bool,
}

fn ends_table() -> Table {
  ends: sql.Rows<LinkEnd> = """
    select *, a_device as device, a_port as port, b_device as peer, b_port as peer_port,
      reported_by <> {Reporter.b} as reported
    from {saved_map.links()}
    union all
    select *, b_device, b_port, a_device, a_port, reported_by <> {Reporter.a}
    from {saved_map.links()}
    """

  db_query.table(
    ends,
    fields: [
      spelled("device", as_chassis_id),
      column("port", :text),
      spelled("peer", as_chassis_id),
      column("peer_port", :text),
      column("reported", :bool),
      spelled("a_device", as_chassis_id),
      column("a_port", :text),
      spelled("b_device", as_chassis_id),
      column("b_port", :text),
      column("state", :text),
      column("reported_by", :text),
      column("stale", :bool),
    ],
    rule: filters.everything(),
    key: ["device", "port", "peer", "peer_port"],
    relations: [
      relation("node", "device", "nodes", "device"),
      relation("address", "device", "addresses", "device"),
    ],
  )
}

fn nodes_table() -> Table {
  db_query.table(
    saved_map.nodes(),
    fields: [spelled("device", as_chassis_id), column("status", :text)],
    rule: filters.everything(),
    key: ["device"],
    relations: [relation("address", "device", "addresses", "device")],
  )
}

fn addresses_table() -> Table {
  db_query.table(
    addresses.registered(),
    fields: [
      spelled("ip", as_ip),
      column("status", :text),
      column("failure", :text),
      spelled("device", as_chassis_id),
      column("last_polled_at", :time),
      column("last_answered_at", :time),
    ],
    rule: filters.everything(),
    key: ["ip"],
  )
}

// A column that's saved in one spelling, and that a search may give in any.
fn spelled<T>(name: sql.ColumnOf<T>, take respell: fn(Value) -> Value) -> FieldOf<T> {
  column<T>(name, :text).compared_by(column<T>(name, :text), respell)
}

fn as_chassis_id(value: Value) -> Value {
  if value is :text(id) { :text(chassis.spelling(id)) } else { value }
}

fn as_ip(value: Value) -> Value {
  if value is :text(text) and addr.parse(text) is some(ip) {
    :text(addresses.spelling(ip))
  } else {
    value
  }
}
