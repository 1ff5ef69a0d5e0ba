// The routes that list links, nodes, addresses and changes, and the searches that engineers type
// for them.
import error
import filters { Filter }
import sql { Row }
import system
import server/db { Page }
import server/db_query
import server/http { SignedIn }
import server/verbs { Verbs }
import ./addresses { Address }
import ./history { Change }
import ./map_at { LinkAt }
import ./saved_map { Link, Node }
import ./search/any_spelling
import ./search/checks
import ./search/either_end
import ./search/fewer_reads
import ./search/parameters { NoOtherParameters, Paging, Search, When }
import ./search/ranges
import ./search/schema
import ./turns

pub fn add_routes(edit router: http.Router<Text>) {
  router.read("GET /links", list_links)
  router.read("GET /nodes", list_nodes)
  router.read("GET /addresses", list_addresses)
  router.read("GET /changes", list_changes)
}

fn list_links(
  engineer: SignedIn<Text>,
  _: NoOtherParameters,
  search: Search,
  when: When,
  paging: Paging,
) -> Page<Link> {
  then = when.time()
  filter = either_end.passes(parsed(search, "links", then))
  found = query_for("links", filter, then).rows<LinkAt>()

  // db_query's own pages can't go on from a key of over 1,000 bytes once its link has gone.
  turns.as_engineer(engineer, () => {
    map_at.page<Link>(then, found, "a_device, a_port, b_device, b_port", paging.page())
  })
}

data NodeKey is Row { device: Text }

// A node's list of addresses can't be a field of a search, so the search only picks the nodes.
fn list_nodes(
  engineer: SignedIn<Text>,
  _: NoOtherParameters,
  search: Search,
  when: When,
  paging: Paging,
) -> Page<Node> {
  then = when.time()
  filter = parsed(search, "nodes", then)
  keys = query_for("nodes", filter, then).rows<NodeKey>()
  found = map_at.nodes(then).where("device in (select found.device from {keys} found)")
  turns.as_engineer(engineer, () => map_at.page<Node>(then, found, "device", paging.page()))
}

fn list_addresses(
  engineer: SignedIn<Text>,
  _: NoOtherParameters,
  search: Search,
  when: When,
  paging: Paging,
) -> Page<Address> {
  if when.as_of is not none {
    fail error.bad_request("as_of is only for /links and /nodes")
  }

  query = query_for("addresses", parsed(search, "addresses"))
  turns.as_engineer(engineer, () => query.page<Address>(paging.page()))
}

data ChangeKey is Row { number: Int }

// Here too the search only picks the changes. They never alter, so they can be read afterwards.
fn list_changes(
  engineer: SignedIn<Text>,
  _: NoOtherParameters,
  search: Search,
  paging: Paging,
) -> Page<Change> {
  filter = either_end.passes(parsed(search, "changes"), peer_column: "peer")
  query = query_for("changes", filter)
  turns.as_engineer(engineer, () => {
    keys = query.page<ChangeKey>(paging.page())
    Page { items: history.with_numbers(keys.items.map(key => key.number)), next: keys.next }
  })
}

fn parsed(search: Search, table: Str, then: Moment? = none) -> Filter {
  if search.filter.is_blank() { return filters.everything() }
  filter = filters.parse(search.filter)  // This also limits its depth.
  checks.check_choices([table], filter)
  if then is not none { checks.check_past_addresses(filter) }
  filter
}

// A search is checked as it's typed. Days and other spellings then make it larger and deeper than
// the limits allow, and ranges of addresses have it name `ip_order`.
fn query_for(table: Str, typed: Filter, then: Moment? = none) -> db_query.Query {
  from constants

  _ = db_query.build(table, typed, [], name => schema.table_for(name, then, hides_order: true))
  var filter = any_spelling.allowed_in(ranges.as_meant(typed))
  if then is not none { filter = fewer_reads.with_relations_joined(filter) }
  limits = db_query.Limits { max_terms: system.no_limit, max_depth: system.no_limit }
  db_query.build(
    table,
    filter,
    [],
    name => schema.table_for(name, then, hides_order: false),
    limits,
  )
}
