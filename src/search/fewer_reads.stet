// Each `node` or `address` in a search of a past map works out the past nodes again. So those that
// are joined by `or` become one.
import filters { Filter, Name }
import ./walk

pub fn with_relations_joined(search: Filter) -> Filter {
  walk.rewritten(search, (part, depth) => match take part {
    :any_of(alternatives) if depth == 0 => :any_of(joined(alternatives))
    other => other
  })
}

fn joined(take alternatives: List<Filter>) -> List<Filter> {
  var others = List<Filter>(), related = Map<Name, List<Filter>>()
  for alternative in take alternatives {
    match take alternative {
      :exists(relation, inner) => related.get_or_insert(relation, []).push(inner)
      other => others.push(other)
    }
  }

  for relation, inners in related { others.push(:exists(relation, :any_of(inners))) }
  others
}

test "only the same relation's alternatives are joined" {
  expect with_relations_joined(filters.parse(`a.x or stale or b.x or a.y or (a.x and a.z)`))
    == :any_of([
      filters.parse("stale"),
      filters.parse("a.x and a.z"),
      filters.parse("a.any(x or y)"),
      :exists(Name { text: "b" }, :any_of([filters.parse("x")])),
    ])
}
