// The routes that list links, nodes, addresses and changes, and the searches that engineers type
// for them.
import error
import filters { Filter, Value }
import sql { Row }
import system
import url
import server/db { Page }
import server/db_query { Table, column, relation }
import server/http { SignedIn }
import server/owned
import server/verbs { Verbs }
import ./addresses { Address }
import ./search/any_spelling
import ./devices { Failure }
import ./search/either_end
import ./history { Cause, Change, Kind, Subject }
import ./map_at { LinkAt }
import ./search/fewer_reads
import ./search/ranges
import ./saved_map { Link, Node }
import ./topology { Reporter, State }
import ./turns

pub fn add_routes(edit router: http.Router<Text>) {
  router.read("GET /links", list_links)
  router.read("GET /nodes", list_nodes)
  router.read("GET /addresses", list_addresses)
  router.read("GET /changes", list_changes)
}

type Paging = owned.Wanted<1000>

// The other inputs ignore a name that isn't theirs, so `?asof=…` would give today's map. A list
// takes this before them, so that a misspelling is the first thing that its caller is told of.
data NoOtherParameters {}

NoOtherParameters is http.Input {
  source = :request

  fn read(request: http.Request, _name: Str) -> NoOtherParameters {
    (_, query) = request.target().cut('?')
    for parameter in url.parse_query(query else "") {
      if parameter.name is not "filter" | "limit" | "after" | "as_of" {
        refusal = error.bad_request(
          "a list only takes filter, limit and after, and as_of for /links and /nodes"
        )
        fail error.with_field(refusal, parameter.name)
      }
    }

    NoOtherParameters {}
  }
}

data Search is http.Query { filter: Text = "" }

// An empty `as_of` isn't taken for a missing one, which would pass off the present as the past.
data When is http.Query { as_of: Text?? = none }

// Returns none for the present.
fn When.time(self) -> Moment? { map_at.parse_time((try @as_of) else "") }

fn list_links(
  engineer: SignedIn<Text>,
  _: NoOtherParameters,
  search: Search,
  when: When,
  paging: Paging,
) -> Page<Link> {
  then = when.time()
  filter = either_end.passes(search.parsed("links", then))
  found = query_for("links", filter, then).rows<LinkAt>()

  // db_query's own pages can't go on from a key of over 1,000 bytes once its link has gone.
  turns.as_engineer(engineer, () => {
    map_at.page<Link>(then, found, "a_device, a_port, b_device, b_port", paging.page())
  })
}

data NodeKey is Row { device: Text }

// A node's list of addresses can't be a field of a search, so the search only picks the nodes.
fn list_nodes(
  engineer: SignedIn<Text>,
  _: NoOtherParameters,
  search: Search,
  when: When,
  paging: Paging,
) -> Page<Node> {
  then = when.time()
  filter = search.parsed("nodes", then)
  keys = query_for("nodes", filter, then).rows<NodeKey>()
  found = map_at.nodes(then).where("device in (select found.device from {keys} found)")
  turns.as_engineer(engineer, () => map_at.page<Node>(then, found, "device", paging.page()))
}

fn list_addresses(
  engineer: SignedIn<Text>,
  _: NoOtherParameters,
  search: Search,
  when: When,
  paging: Paging,
) -> Page<Address> {
  if when.as_of is not none {
    fail error.bad_request("as_of is only for /links and /nodes")
  }

  query = query_for("addresses", search.parsed("addresses"))
  turns.as_engineer(engineer, () => query.page<Address>(paging.page()))
}

data ChangeKey is Row { number: Int }

// Here too the search only picks the changes. They never alter, so they can be read afterwards.
fn list_changes(
  engineer: SignedIn<Text>,
  _: NoOtherParameters,
  search: Search,
  paging: Paging,
) -> Page<Change> {
  filter = either_end.passes(search.parsed("changes"), peer_column: "peer")
  query = query_for("changes", filter)
  turns.as_engineer(engineer, () => {
    keys = query.page<ChangeKey>(paging.page())
    Page { items: history.with_numbers(keys.items.map(key => key.number)), next: keys.next }
  })
}

fn Search.parsed(self, table: Str, then: Moment? = none) -> Filter {
  if @filter.is_blank() { return filters.everything() }
  filter = filters.parse(@filter)  // This also limits its depth.
  check_choices([table], filter)
  if then is not none { check_past_addresses(filter) }
  filter
}

// A search is checked as it's typed. Days and other spellings then make it larger and deeper than
// the limits allow, and ranges of addresses have it name `ip_order`.
fn query_for(table: Str, typed: Filter, then: Moment? = none) -> db_query.Query {
  from constants

  _ = db_query.build(table, typed, [], name => table_for(name, then, hides_order: true))
  var filter = any_spelling.allowed_in(ranges.as_meant(typed))
  if then is not none { filter = fewer_reads.with_relations_joined(filter) }
  limits = db_query.Limits { max_terms: system.no_limit, max_depth: system.no_limit }
  db_query.build(table, filter, [], name => table_for(name, then, hides_order: false), limits)
}

// A past address's `device` is only there to join it to its node.
fn check_past_addresses(filter: Filter) {
  paths = filter.paths() else return  // db_query refuses it.
  for path in paths {
    if path is [.., related, field] and related.ends_with("address") and field != "ip" {
      fail error.bad_request("with as_of, an address only has its ip")
    }
  }
}

// ## Fields with a few choices

// `state = "stale"` or `status = "down"` would find nothing, and look like good news. `tables` has
// the one that's searched, and then those of the relations that the filter is inside.
fn check_choices(tables: [Text], filter: Filter) {
  match filter {
    :all_of(parts) | :any_of(parts) | :none_of(parts) => for part in parts {
      check_choices(tables, part)
    }
    :exists(related, inner) => {
      table: Text = if related.text.ends_with("node") { "nodes" } else { "addresses" }
      check_choices(tables + [table], inner)
    }
    :compare(:field(field), :equal, :value(value)) => check_choice(tables, field, value)
    :compare(:value(value), :equal, :field(field)) => check_choice(tables, field, value)
    :one_of(:field(field), values) => for value in values { check_choice(tables, field, value) }
    :compare(_, _, _) | :one_of(_, _) | :is_null(_) => {}
  }
}

fn check_choice(tables: [Text], field: filters.Name, value: Value) {
  :text(given) = value else return

  // db_query refuses a name that steps out too far.
  table = tables.get(tables.size - 1 - field.levels_up) else return
  match (table[..], field.text[..]) {
    ("links", "state") | ("changes", "state" | "old_state") if State.from_name(given) is none =>
      fail error.bad_request("state is confirmed or one_sided, and stale is a field of its own")
    ("links", "reported_by") if Reporter.from_name(given) is none =>
      fail error.bad_request("reported_by is a, b or both")
    ("nodes", "status") | ("changes", "status" | "old_status")
      if topology.Status.from_name(given) is none =>
        fail error.bad_request("a node's status is answering, silent or unpolled")
    ("addresses", "status") if addresses.Status.from_name(given) is none =>
      fail error.bad_request("an address's status is pending, answering or failing")
    ("addresses", "failure") if Failure.from_name(given) is none =>
      fail error.bad_request("failure is unreachable, timed_out or bad_reply")
    ("changes", "subject") if Subject.from_name(given) is none =>
      fail error.bad_request("subject is node or link")
    ("changes", "kind") if Kind.from_name(given) is none =>
      fail error.bad_request("kind is added, changed or removed")
    ("changes", "cause") if Cause.from_name(given) is none =>
      fail error.bad_request("cause is answer, failure, unregistered or start")
    else => {}
  }
}

// ## What a search can name

fn table_for(name: Str, then: Moment?, hides_order: Bool) -> Table {
  from constants

  match name {
    "links" => links_table(then)
    "nodes" => nodes_table(then)
    "addresses" => if then is some(time) {
      past_addresses_table(time, hides_order)
    } else {
      addresses_table(hides_order)
    }
    "changes" => changes_table(hides_order)
    else => panic("every relation leads to one of these tables")
  }
}

data SearchedLink is Row { link: Link, a_reported: Bool, b_reported: Bool }

fn links_table(then: Moment?) -> Table {
  links: sql.Rows<SearchedLink> = """
    select *, reported_by <> {Reporter.b} as a_reported, reported_by <> {Reporter.a} as b_reported
    from {map_at.links(then)}
    """

  db_query.table(
    links,
    fields: [
      column("a_device", :text),
      column("a_port", :text),
      column("a_reported", :bool),
      column("b_device", :text),
      column("b_port", :text),
      column("b_reported", :bool),
      column("state", :text),
      column("reported_by", :text),
      column("stale", :bool),
    ],
    rule: filters.everything(),
    key: ["a_device", "a_port", "b_device", "b_port"],
    relations: [
      relation("a_node", "a_device", "nodes", "device"),
      relation("a_address", "a_device", "addresses", "device"),
      relation("b_node", "b_device", "nodes", "device"),
      relation("b_address", "b_device", "addresses", "device"),
    ],
  )
}

fn nodes_table(then: Moment?) -> Table {
  db_query.table(
    map_at.nodes(then),
    fields: [column("device", :text), column("status", :text)],
    rule: filters.everything(),
    key: ["device"],
    relations: [relation("address", "device", "addresses", "device")],
  )
}

data SearchedAddress is Row { address: Address, ip_order: Text }

fn addresses_table(hides_order: Bool) -> Table {
  registered: sql.Rows<SearchedAddress> = ranges.with_ip_order(addresses.registered())
  db_query.table(
    registered,
    fields: [
      column("ip", :text),
      column("ip_order", :text, is_hidden: hides_order),
      column("status", :text),
      column("failure", :text),
      column("device", :text),
      column("last_polled_at", :time),
      column("last_answered_at", :time),
    ],
    rule: filters.everything(),
    key: ["ip"],
  )
}

data SearchedPastAddress is Row { address: map_at.PastAddress, ip_order: Text }

fn past_addresses_table(then: Moment, hides_order: Bool) -> Table {
  past: sql.Rows<SearchedPastAddress> = ranges.with_ip_order(map_at.past_addresses(then))
  db_query.table(
    past,
    fields: [
      column("ip", :text),
      column("ip_order", :text, is_hidden: hides_order),
      column("device", :text),
    ],
    rule: filters.everything(),
    key: ["ip"],
  )
}

data OrderedChange is Row { number: Int, saved: history.Saved, ip_order: Text? }
data SearchedChange is Row { change: OrderedChange, a_peer: Text?, b_peer: Text? }

fn changes_table(hides_order: Bool) -> Table {
  ordered: sql.Rows<OrderedChange> = ranges.with_ip_order(history.changes())

  // A node's device is at both ends, but it isn't its own peer.
  changes: sql.Rows<SearchedChange> = """
    select *, case when subject = {Subject.link} then a_device end as a_peer,
      case when subject = {Subject.link} then b_device end as b_peer
    from {ordered}
    """

  db_query.table(
    changes,
    fields: [
      column("number", :int),
      column("at", :time),
      column("subject", :text),
      column("kind", :text),
      column("cause", :text),
      column("ip", :text),
      column("ip_order", :text, is_hidden: hides_order),
      column("engineer", :text),
      column("a_device", :text),
      column("a_port", :text),
      column("a_peer", :text),
      column("b_device", :text),
      column("b_port", :text),
      column("b_peer", :text),
      column("state", :text),
      column("stale", :bool),
      column("status", :text),
      column("old_state", :text),
      column("old_stale", :bool),
      column("old_status", :text),
    ],
    rule: filters.everything(),
    key: ["number"],
  )
}
