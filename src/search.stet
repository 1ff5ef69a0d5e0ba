// The routes that list links, nodes and addresses, and the searches that engineers type for them.
import addr
import error
import filters { Filter, Value }
import sql { Row }
import server/db { Page }
import server/db_query { FieldOf, Table, column, relation }
import server/http { SignedIn }
import server/owned
import server/verbs { Verbs }
import ./addresses { Address }
import ./chassis
import ./devices { Failure }
import ./saved_map { Link, Node }
import ./topology { Reporter, State }

pub fn add_routes(edit router: http.Router<Text>) {
  router.read("GET /links", list_links)
  router.read("GET /nodes", list_nodes)
  router.read("GET /addresses", list_addresses)
}

type Paging = owned.Wanted<1000>

data Search is http.Query { filter: Text = "" }

// A search is about one end of a link, and finds the link if either end passes. So
// `device = "x" and port = "1"` doesn't find a link that has x at one end and port 1 at the other.
fn list_links(_: SignedIn<Text>, search: Search, paging: Paging) -> Page<Link> {
  found: sql.Rows<Link> = "select distinct * from {search.of("ends").rows<Link>()}"
  db.page<Link>(found, "a_device, a_port, b_device, b_port", paging.page())
}

data NodeKey is Row { device: Text }

// A node's list of addresses can't be a field of a search, so the search only picks the nodes.
fn list_nodes(_: SignedIn<Text>, search: Search, paging: Paging) -> Page<Node> {
  keys = search.of("nodes").rows<NodeKey>()
  found = saved_map.nodes().where("device in (select found.device from {keys} found)")
  db.page<Node>(found, "device", paging.page())
}

fn list_addresses(_: SignedIn<Text>, search: Search, paging: Paging) -> Page<Address> {
  search.of("addresses").page<Address>(paging.page())
}

fn Search.of(self, table: Str) -> db_query.Query {
  filter = if @filter.is_blank() { filters.everything() } else { filters.parse(@filter) }
  query = db_query.build(table, filter, [], table_for)  // This also limits the filter's depth.
  check_choices(table, filter)
  query
}

// ## Fields with a few choices

// `state = "stale"` or `status = "down"` would find nothing, and look like good news.
fn check_choices(table: Str, filter: Filter) {
  match filter {
    :all_of(parts) | :any_of(parts) | :none_of(parts) => for part in parts {
      check_choices(table, part)
    }
    :exists(related, inner) =>
      check_choices(if related.text == "node" { "nodes" } else { "addresses" }, inner)
    :compare(:field(field), :equal, :value(value)) => check_choice(table, field, value)
    :compare(:value(value), :equal, :field(field)) => check_choice(table, field, value)
    :one_of(:field(field), values) => for value in values { check_choice(table, field, value) }
    :compare(_, _, _) | :one_of(_, _) | :is_null(_) => {}
  }
}

fn check_choice(table: Str, field: filters.Name, value: Value) {
  :text(given) = value else return
  if field.levels_up > 0 { return }  // It's a field of another table.
  match (table, field.text[..]) {
    ("ends", "state") if State.from_name(given) is none =>
      fail error.bad_request("state is confirmed or one_sided, and stale is a field of its own")
    ("ends", "reported_by") if Reporter.from_name(given) is none =>
      fail error.bad_request("reported_by is a, b or both")
    ("nodes", "status") if topology.Status.from_name(given) is none =>
      fail error.bad_request("a node's status is answering, silent or unpolled")
    ("addresses", "status") if addresses.Status.from_name(given) is none =>
      fail error.bad_request("an address's status is pending, answering or failing")
    ("addresses", "failure") if Failure.from_name(given) is none =>
      fail error.bad_request("failure is unreachable, timed_out or bad_reply")
    else => {}
  }
}

// ## What a search can name

fn table_for(take name: Text) -> Table {
  from constants

  match name {
    "ends" => ends_table()
    "nodes" => nodes_table()
    "addresses" => addresses_table()
    else => panic("every relation leads to one of these tables")
  }
}

// A link as it looks from one of its ends. `reported` is whether this end reports it.
data LinkEnd is Row {
  link: Link,
  device: Text,
  port: Text,
  peer: Text,
  peer_port: Text,
  reported: Bool,
}

fn ends_table() -> Table {
  ends: sql.Rows<LinkEnd> = """
    select *, a_device as device, a_port as port, b_device as peer, b_port as peer_port,
      reported_by <> {Reporter.b} as reported
    from {saved_map.links()}
    union all
    select *, b_device, b_port, a_device, a_port, reported_by <> {Reporter.a}
    from {saved_map.links()}
    """

  db_query.table(
    ends,
    fields: [
      spelled("device", as_chassis_id),
      column("port", :text),
      spelled("peer", as_chassis_id),
      column("peer_port", :text),
      column("reported", :bool),
      spelled("a_device", as_chassis_id),
      column("a_port", :text),
      spelled("b_device", as_chassis_id),
      column("b_port", :text),
      column("state", :text),
      column("reported_by", :text),
      column("stale", :bool),
    ],
    rule: filters.everything(),
    key: ["device", "port", "peer", "peer_port"],
    relations: [
      relation("node", "device", "nodes", "device"),
      relation("address", "device", "addresses", "device"),
    ],
  )
}

fn nodes_table() -> Table {
  db_query.table(
    saved_map.nodes(),
    fields: [spelled("device", as_chassis_id), column("status", :text)],
    rule: filters.everything(),
    key: ["device"],
    relations: [relation("address", "device", "addresses", "device")],
  )
}

fn addresses_table() -> Table {
  db_query.table(
    addresses.registered(),
    fields: [
      spelled("ip", as_ip),
      column("status", :text),
      column("failure", :text),
      spelled("device", as_chassis_id),
      column("last_polled_at", :time),
      column("last_answered_at", :time),
    ],
    rule: filters.everything(),
    key: ["ip"],
  )
}

// A column that's saved in one spelling, and that a search may give in any.
fn spelled<T>(name: sql.ColumnOf<T>, take respell: fn(Value) -> Value) -> FieldOf<T> {
  column<T>(name, :text).compared_by(column<T>(name, :text), respell)
}

fn as_chassis_id(value: Value) -> Value {
  if value is :text(id) { :text(chassis.spelling(id)) } else { value }
}

fn as_ip(value: Value) -> Value {
  if value is :text(text) and addr.parse(text) is some(ip) {
    :text(addresses.spelling(ip))
  } else {
    value
  }
}
