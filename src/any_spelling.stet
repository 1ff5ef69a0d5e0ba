// Chassis ids and IP addresses are saved in one spelling, and a search may give a whole one in any.
// What's typed is still looked for as it is, since it may be a part of a longer name.
import addr
import filters { Comparison, Filter, Name, Operand, Value }
import ./addresses
import ./chassis

pub fn allowed_in(search: Filter) -> Filter {
  match search {
    :all_of(parts) => :all_of(parts.map(part => allowed_in(part)))
    :any_of(parts) => :any_of(parts.map(part => allowed_in(part)))
    :none_of(parts) => :none_of(parts.map(part => allowed_in(part)))
    :exists(relation, inner) => :exists(relation, allowed_in(inner))
    :compare(left, how, right) => compare(left, how, right)
    :one_of(:field(field), values) =>
      :one_of(:field(field), values + values.filter_map(value => respelled(field, value)))
    :one_of(:value(_), _) | :is_null(_) => search
  }
}

fn compare(left: Operand, how: Comparison, right: Operand) -> Filter {
  typed: Filter = :compare(left, how, right)
  (field, value) = match (left, right) {
    (:field(name), :value(given)) | (:value(given), :field(name)) => (name, given)
    else => return typed
  }

  whole = respelled(field, value) else return typed
  match how {
    :equal => :one_of(:field(field), [value, whole])
    :contains | :starts_with | :like => :any_of([typed, :one_of(:field(field), [whole])])
    :less | :at_most | :greater | :at_least => if left is :field(_) {
      :compare(left, how, :value(whole))
    } else {
      :compare(:value(whole), how, right)
    }
  }
}

// Returns none unless the value is a whole address that the field would hold in another spelling.
fn respelled(field: Name, value: Value) -> Value? {
  :text(typed) = value else return none
  spelling = match field.text {
    "device" | "peer" | "a_device" | "b_device" => chassis.spelling(typed)
    "ip" => addresses.spelling(try addr.parse(typed))
    else => return none
  }

  if spelling == typed { none } else { :text(spelling) }
}

test "a value is respelled on either side of a comparison, and only for a field that needs it" {
  expect allowed_in(filters.parse(`"::0:1" < ip or port = "::0:1" or "::0:2" = ip`))
    == filters.parse(`"::1" < ip or port = "::0:1" or ip in ("::0:2", "::2")`)
}
