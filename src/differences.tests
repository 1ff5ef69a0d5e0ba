import ./topology { Cable, End }

fn dated<K: Key + Copy>(items: [(K, Int)]) -> Map<K, Dated<Int>> {
  Map.of(items, ((key, item)) => (copy key, Dated { item, since: Moment.epoch() }))
}

// Its ends are like "x 1 y 2".
fn cable(ends: Str) -> Cable {
  [a_device, a_port, b_device, b_port] = ends.words().list() else panic("four words")
  Cable { a: End { device: a_device, port: a_port }, b: End { device: b_device, port: b_port } }
}

fn found<K: Key + Ordered + Copy>(saved: [(K, Int)], merged: [(K, Int)]) -> List<(K, Int?, Int?)> {
  between(dated(saved), Map.of_pairs(merged)).map(it => (copy it.key, it.before?.item, it.after))
}

expect found<Text>([], []).is_empty()

test "only an item that's different has a difference" {
  expect found<Text>(
    [("gone", 1), ("same", 2), ("other", 3)],
    [("same", 2), ("other", 4), ("new", 5)],
  ) == [("gone", 1, none), ("new", none, 5), ("other", 3, 4)]
}

test "a cable that's moved at either end is a removal and an addition" {
  (was, moved) = (cable("x 1 y 1"), cable(each("x 2 y 1", "y 1 y 1", "x 1 z 1", "x 1 y 2")))
  expect found<Cable>([(was, 1)], [(moved, 1)]) == [(was, 1, none), (moved, none, 1)]
}

test "nodes and links are in the order of their lists" {
  devices: List<Text> = ["Z", "a", "z", "é"]
  expect found<Text>([], devices.reversed().map(it => (copy it, 1))).map(it => copy it.0) == devices

  cables = ["A 10 z 1", "A 2 b 9", "A 2 c 1", "A 2 c 2", "A1 1 b 1"].map(ends => cable(ends))
  expect found<Cable>([], cables.reversed().map(it => (copy it, 1))).map(it => copy it.0) == cables
}
