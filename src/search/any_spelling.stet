// Chassis ids, IP addresses and port names are saved in one spelling, and a search may give a whole
// one in any. What's typed is still looked for as it is, since it may be a part of a longer name.
// The history keeps the long port names that an older version saved, so those are looked for too.
import addr
import filters { Comparison, Filter, Name, Operand, Value }
import ../addresses
import ../chassis
import ../port_name
import ./fields
import ./walk

// A search of links or changes has been through either_end.stet, which renames its fields.
pub fn allowed_in(search: Filter) -> Filter {
  walk.rewritten(search, (part, _) => match part {
    :compare(left, how, right) => compare(left, how, right)
    :one_of(:field(field), values) =>
      :one_of(:field(field), values + values.filter_map(value => respelled(field, value)))
    else => part
  })
}

fn compare(left: Operand, how: Comparison, right: Operand) -> Filter {
  typed: Filter = :compare(left, how, right)
  (field, value) = match (left, right) {
    (:field(name), :value(given)) | (:value(given), :field(name)) => (name, given)
    else => return typed
  }

  whole = respelled(field, value) else return typed
  match how {
    :equal => :one_of(:field(field), [value, whole])
    :contains | :starts_with | :like => :any_of([typed, :one_of(:field(field), [whole])])
    :less | :at_most | :greater | :at_least => {
      parts = port_in(field, value) else return with_value(left, how, right, whole)

      short = with_value(left, how, right, :text(parts.short()))
      long = with_value(left, how, right, :text(parts.long()))

      // A saved long name counts as its short one. That only matters if it has the same word, and
      // those all sort after the short names, from this one on.
      first_long: Operand = :value(:text("{parts.kind.long}0"))
      is_upper_bound = (how is :less | :at_most) == (left is :field(_))
      if is_upper_bound {
        :any_of([short, :all_of([long, :compare(:field(field), :at_least, first_long)])])
      } else {
        :any_of([long, :all_of([short, :compare(:field(field), :less, first_long)])])
      }
    }
  }
}

// Returns the comparison of a field with another value, on the same side.
fn with_value(left: Operand, how: Comparison, right: Operand, value: Value) -> Filter {
  if left is :field(_) {
    :compare(left, how, :value(value))
  } else {
    :compare(:value(value), how, right)
  }
}

// Returns none unless the value is a whole name that the field may hold in another spelling.
fn respelled(field: Name, value: Value) -> Value? {
  :text(typed) = value else return none
  spelling = match try fields.content_of(field.text) {
    :device => chassis.spelling(typed)
    :ip => addresses.spelling(try addr.parse(typed))
    :port => {
      parts = try port_name.parts_of(typed)
      if typed == parts.long() { parts.short() } else { parts.long() }
    }
  }

  if spelling == typed { none } else { :text(spelling) }
}

fn port_in(field: Name, value: Value) -> port_name.Parts? {
  :text(typed) = value else return none
  if fields.content_of(field.text) != :port { return none }
  port_name.parts_of(typed)
}

test "a value is respelled on either side of a comparison, and only for a field that needs it" {
  expect allowed_in(filters.parse(`"0:0:0:0:0:1" < device or a_port = "::0:1" or "::0:2" = ip`))
    == filters.parse(`"00:00:00:00:00:01" < device or a_port = "::0:1" or ip in ("::0:2", "::2")`)
}
