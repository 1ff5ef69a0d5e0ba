// Works out what a merge leaves different, among the nodes or among the links. Nothing here touches
// the database.

// What the map has for a node or a link. `since` is the `at` of its last change.
pub data Dated<T> { item: T, since: Moment }

// `before` or `after` is none where the item wasn't on the map.
pub data Difference<K, T> { key: K, before: Dated<T>?, after: T? }

pub fn between<K: Key + Ordered + Copy, T: Equal + Copy>(
  saved: Map<K, Dated<T>>,
  merged: Map<K, T>,
) -> List<Difference<K, T>> {
  // There's one for each item that's different, and no other.
  claim every key: K {
    (any it in result { it.key == key }) == (saved.get(key)?.item != merged.get(key))
  }

  claim every it in result {
    it.before == saved.get(it.key) and it.after == merged.get(it.key)
  }

  // They're in order, so no item has two.
  claim result.strictly_sorted((x, y) => x.key < y.key)

  differing(saved, merged)
    .map(key => Difference { key, before: saved.get(key), after: merged.get(key) })
}

fn differing<K: Key + Ordered + Copy, T: Equal + Copy>(
  saved: Map<K, Dated<T>>,
  merged: Map<K, T>,
) -> List<K> {
  claim result.strictly_sorted((x, y) => x < y)
  claim every key: K { result.has(key) == (saved.get(key)?.item != merged.get(key)) }

  var keys = List<K>()
  for key, was in saved {
    invariant every it: K {
      keys.has(it)
        == (saved.has(it) and not _rest.has(it) and saved.get(it)?.item != merged.get(it))
    }

    if merged.get(key) != was.item { keys.push(key) }
  }

  for key, _ in merged {
    invariant every it: K {
      keys.has(it)
        == ((saved.has(it) or not _rest.has(it)) and saved.get(it)?.item != merged.get(it))
    }

    if not saved.has(key) { keys.push(key) }
  }

  keys.sort()
  keys.dedup()
  keys
}
