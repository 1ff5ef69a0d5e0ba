// The one walk over a filter, which each of a search's rewritings is made with.
import error
import filters { Filter }

// Replaces each part of the filter by what `rewrite` returns for it, from the inside out, and so
// the whole filter last. `rewrite` is also told how many relations the part is inside. What it
// returns isn't walked again.
pub fn rewritten(
  filter: Filter,
  rewrite: fn(take Filter, Int) -> Filter fails error.Error,
) -> Filter {
  rewritten_at(0, filter, rewrite)
}

fn rewritten_at(
  depth: Int,
  filter: Filter,
  rewrite: fn(take Filter, Int) -> Filter fails error.Error,
) -> Filter {
  with_new_parts: Filter = match filter {
    :all_of(parts) => :all_of(parts.map(part => rewritten_at(depth, part, rewrite)))
    :any_of(parts) => :any_of(parts.map(part => rewritten_at(depth, part, rewrite)))
    :none_of(parts) => :none_of(parts.map(part => rewritten_at(depth, part, rewrite)))
    :exists(relation, inner) => :exists(relation, rewritten_at(depth + 1, inner, rewrite))
    :compare(_, _, _) | :one_of(_, _) | :is_null(_) => copy filter
  }

  rewrite(with_new_parts, depth)
}

test "each part is rewritten once, and knows how many relations it's inside" {
  numbered = rewritten(filters.parse("x and not (x or a.any(x and b.x))"), (part, depth) => {
    if part is :compare(_, _, _) { filters.compare("x", :equal, :int(depth)) } else { part }
  })

  expect numbered == filters.parse("x = 0 and not (x = 0 or a.any(x = 1 and b.x = 2))")
}
