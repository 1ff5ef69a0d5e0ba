import ./topology { Status }

fn node(device: Str, status: Status = :unpolled) -> Node { Node { device, status, addresses: [] } }

// Its ends are like "x 1 y 2".
fn link(ends: Str, stale: Bool = false) -> Link {
  [a_device, a_port, b_device, b_port] = ends.words().list() else panic("four words")
  Link { a_device, a_port, b_device, b_port, state: :one_sided, reported_by: :a, stale }
}

fn found(earlier: Items, later: Items) -> List<(Item?, Item?)> {
  between(earlier, later).map(it => (copy it.before, copy it.after))
}

expect between(by_identity([], []), by_identity([], [])).is_empty()

test "only an item that's different has a difference" {
  earlier = by_identity([node("x", :answering), node("y")], [link("x 1 y 1"), link("x 2 y 2")])
  later = by_identity([node("y"), node("x", :silent)], [link("x 2 y 2", true), link("x 1 y 1")])
  expect found(earlier, later) == [
    (:node(node("x", :answering)), :node(node("x", :silent))),
    (:link(link("x 2 y 2")), :link(link("x 2 y 2", true))),
  ]
}

test "a cable that's moved at either end is a removal and an addition" {
  (was, moved) = (link("x 1 y 1"), link(each("x 2 y 1", "y 1 y 1", "x 1 z 1", "x 1 y 2")))
  expect found(by_identity([], [was]), by_identity([], [moved]))
    == [(:link(was), none), (none, :link(moved))]
}

test "nodes come first, and each kind is in the order of its list" {
  nodes = [node("Z"), node("a"), node("z"), node("é")]
  links = [link("A 10 z 1"), link("A 2 b 9"), link("A 2 c 1"), link("A 2 c 2"), link("A1 1 b 1")]
  expect between(by_identity([], []), by_identity(nodes.reversed(), links.reversed()))
      .filter_map(it => it.after)
    == nodes.map(it => Item.node(it)) + links.map(it => Item.link(it))
}
