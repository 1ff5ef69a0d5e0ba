// The routes that list the map.
import server/db { Page }
import server/http { SignedIn }
import server/owned
import server/verbs { Verbs }
import ./saved_map { Link, Node }

pub fn add_routes(edit router: http.Router<Text>) {
  router.read("GET /links", list_links)
  router.read("GET /nodes", list_nodes)
}

type Paging = owned.Wanted<1000>

fn list_links(_: SignedIn<Text>, paging: Paging) -> Page<Link> {
  db.page<Link>(saved_map.links(), "a_device, a_port, b_device, b_port", paging.page())
}

fn list_nodes(_: SignedIn<Text>, paging: Paging) -> Page<Node> {
  db.page<Node>(saved_map.nodes(), "device", paging.page())
}
