// The routes that list links, nodes, addresses and changes. search/steps.stet turns what an
// engineer types into a list's query.
import error
import sql { Row }
import server/db { Page }
import server/http { SignedIn }
import server/verbs { Verbs }
import ./addresses { Address }
import ./history { Change }
import ./map_at { LinkAt }
import ./saved_map { ListedLink, ListedNode }
import ./search/parameters { NoOtherParameters, Paging, Search, When }
import ./search/steps
import ./turns

pub fn add_routes(edit router: http.Router<Text>) {
  router.read("GET /links", list_links)
  router.read("GET /nodes", list_nodes)
  router.read("GET /addresses", list_addresses)
  router.read("GET /changes", list_changes)
}

fn list_links(
  engineer: SignedIn<Text>,
  _: NoOtherParameters,
  search: Search,
  when: When,
  paging: Paging,
) -> Page<ListedLink> {
  then = when.time()
  found = steps.query_for(:links, search.filter, then).rows<LinkAt>()

  // db_query's own pages can't go on from a key of over 1,000 bytes once its link has gone.
  turns.as_engineer(engineer, () => {
    map_at.page<ListedLink>(then, found, "a_device, a_port, b_device, b_port", paging.page())
  })
}

data NodeKey is Row { device: Text }

// A node's list of addresses can't be a field of a search, so the search only picks the nodes.
fn list_nodes(
  engineer: SignedIn<Text>,
  _: NoOtherParameters,
  search: Search,
  when: When,
  paging: Paging,
) -> Page<ListedNode> {
  then = when.time()
  keys = steps.query_for(:nodes, search.filter, then).rows<NodeKey>()
  found = map_at.nodes(then).where("device in (select found.device from {keys} found)")
  turns.as_engineer(engineer, () => map_at.page<ListedNode>(then, found, "device", paging.page()))
}

fn list_addresses(
  engineer: SignedIn<Text>,
  _: NoOtherParameters,
  search: Search,
  when: When,
  paging: Paging,
) -> Page<Address> {
  if when.as_of is not none {
    fail error.bad_request("as_of is only for /links and /nodes")
  }

  query = steps.query_for(:addresses, search.filter)
  turns.as_engineer(engineer, () => query.page<Address>(paging.page()))
}

data ChangeKey is Row { number: Int }

// Here too the search only picks the changes. They never alter, so they can be read afterwards.
fn list_changes(
  engineer: SignedIn<Text>,
  _: NoOtherParameters,
  search: Search,
  paging: Paging,
) -> Page<Change> {
  query = steps.query_for(:changes, search.filter)
  turns.as_engineer(engineer, () => {
    keys = query.page<ChangeKey>(paging.page())
    Page { items: history.with_numbers(keys.items.map(key => key.number)), next: keys.next }
  })
}
