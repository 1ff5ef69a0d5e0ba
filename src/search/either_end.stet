// An engineer searches for `device` or `port` without knowing which end of a link was saved as a
// and which as b. So a search is about one end, and finds a link if either end passes all of it.
// `device = "x" and port = "1"` then doesn't find a link with x at one end and port 1 at the other.
import filters { Filter, Name, Operand }
import ./fields { Side }
import ./walk

// Returns a filter on a link's own columns. A table of ends would need no rewriting, but each page
// of a search would have to read all of it.
pub fn passes(search: Filter, peer_column: Str = "device") -> Filter {
  sides = [Side { near: "a", far: "b", peer_column }, Side { near: "b", far: "a", peer_column }]
  :any_of(sides.map(side => walk.rewritten(search, (part, depth) => part_at(side, part, depth))))
}

// `depth` is how many relations the part is inside.
fn part_at(side: Side, take part: Filter, depth: Int) -> Filter {
  match take part {
    :compare(left, how, right) =>
      :compare(operand_at(side, left, depth), how, operand_at(side, right, depth))
    :one_of(operand, values) => :one_of(operand_at(side, operand, depth), values)
    :is_null(operand) => :is_null(operand_at(side, operand, depth))
    :exists(relation, inner) => :exists(name_at(side, relation, depth), inner)
    other => other
  }
}

fn operand_at(side: Side, operand: Operand, depth: Int) -> Operand {
  match operand {
    :field(name) => :field(name_at(side, name, depth))
    :value(_) => operand
  }
}

fn name_at(side: Side, name: Name, depth: Int) -> Name {
  if name.levels_up != depth { return name }  // It's a related row's, and not the link's.
  Name { ..name, text: side.column_for(name.text) else return name }
}

test "each side's half names its own columns, and leaves a related row's alone" {
  expect passes(filters.parse(`stale and node.any(device = ^peer)`)) == :any_of([
    filters.parse(`stale and a_node.any(device = ^b_device)`),
    filters.parse(`stale and b_node.any(device = ^a_device)`),
  ])
}
