// Works out what a change to the map left different. Nothing here touches the database.
import ./saved_map { Link, Node }

pub type Item = node(Node) | link(Link)

// What an item is known by. Nodes sort first, and each kind sorts as its list does.
pub data Identity { is_link: Bool, names: List<Text> }
pub Identity is Ordered

pub fn Item.identity(self) -> Identity {
  match self {
    :node(node) => Identity { is_link: false, names: [node.device] }
    :link(link) => Identity {
      is_link: true,
      names: [link.a_device, link.a_port, link.b_device, link.b_port],
    }
  }
}

pub type Items = Map<Identity, Item>

pub fn by_identity(nodes: [Node], links: [Link]) -> Items {
  items = nodes.map(node => Item.node(node)) + links.map(link => Item.link(link))
  Map.of(items, item => (item.identity(), copy item))
}

// `before` or `after` is none where the item wasn't on the map.
pub data Difference { identity: Identity, before: Item?, after: Item? }

pub fn between(earlier: Items, later: Items) -> List<Difference> {
  // There's one for each item that's different, and no other.
  claim every identity: Identity {
    (any it in result { it.identity == identity }) == (earlier.get(identity) != later.get(identity))
  }

  claim every it in result {
    it.before == earlier.get(it.identity) and it.after == later.get(it.identity)
  }

  // They're in order, so no item has two.
  claim result.strictly_sorted((x, y) => x.identity < y.identity)

  differing(earlier, later).map(identity => Difference {
    identity,
    before: earlier.get(identity),
    after: later.get(identity),
  })
}

fn differing(earlier: Items, later: Items) -> List<Identity> {
  claim result.strictly_sorted((x, y) => x < y)
  claim every identity: Identity {
    result.has(identity) == (earlier.get(identity) != later.get(identity))
  }

  var found = List<Identity>()
  for identity, item in earlier {
    if later.get(identity) != item { found.push(identity) }
  }

  for identity, _ in later {
    if not earlier.has(identity) { found.push(identity) }
  }

  found.sort()
  found.dedup()
  found
}
