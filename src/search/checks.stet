// The service's own checks of a typed search. They come before db_query's.
import error
import filters { Filter, Value }
import ../addresses
import ../devices { Failure }
import ../history { Cause, Kind, Subject }
import ../topology { Reporter, State }
import ./fields { Listing }

// A past address's `device` is only there to join it to its node.
pub fn check_past_addresses(filter: Filter) {
  paths = filter.paths() else return  // db_query refuses it.
  for path in paths {
    if path is [.., related, field] and table_of(related) == :addresses and field != "ip" {
      fail error.bad_request("with as_of, an address only has its ip")
    }
  }
}

// ## Fields with a few choices

// `state = "stale"` or `status = "down"` would find nothing, and look like good news. `tables` has
// the one that's searched, and then those of the relations that the filter is inside.
pub fn check_choices(tables: [Listing], filter: Filter) {
  match filter {
    :all_of(parts) | :any_of(parts) | :none_of(parts) => for part in parts {
      check_choices(tables, part)
    }
    :exists(related, inner) => {
      table = table_of(related.text) else :addresses
      check_choices(tables + [table], inner)
    }
    :compare(:field(field), :equal, :value(value)) => check_choice(tables, field, value)
    :compare(:value(value), :equal, :field(field)) => check_choice(tables, field, value)
    :one_of(:field(field), values) => for value in values { check_choice(tables, field, value) }
    :compare(_, _, _) | :one_of(_, _) | :is_null(_) => {}
  }
}

fn check_choice(tables: [Listing], field: filters.Name, value: Value) {
  :text(given) = value else return

  // db_query refuses a name that steps out too far.
  table = tables.get(tables.size - 1 - field.levels_up) else return
  match (table, field.text[..]) {
    (:links, "state") | (:changes, "state" | "old_state") if State.from_name(given) is none =>
      fail error.bad_request("state is confirmed or one_sided, and stale is a field of its own")
    (:links, "reported_by") if Reporter.from_name(given) is none =>
      fail error.bad_request("reported_by is a, b or both")
    (:nodes, "status") | (:changes, "status" | "old_status")
      if topology.Status.from_name(given) is none =>
        fail error.bad_request("a node's status is answering, silent or unpolled")
    (:addresses, "status") if addresses.Status.from_name(given) is none =>
      fail error.bad_request("an address's status is pending, answering or failing")
    (:addresses, "failure") if Failure.from_name(given) is none =>
      fail error.bad_request("failure is unreachable, timed_out or bad_reply")
    (:changes, "subject") if Subject.from_name(given) is none =>
      fail error.bad_request("subject is node or link")
    (:changes, "kind") if Kind.from_name(given) is none =>
      fail error.bad_request("kind is added, changed or removed")
    (:changes, "cause") if Cause.from_name(given) is none =>
      fail error.bad_request("cause is answer, failure, unregistered or start")
    else => {}
  }
}

// ## Relations

fn table_of(relation: Str) -> Listing? { fields.leads_to(relation) else guess_table(relation) }

// A search that names an unknown relation gets 400 in any case, at a later step. This guess only
// decides whether it's first told of a mistake inside that relation.
fn guess_table(unknown: Str) -> Listing? {
  if unknown.ends_with("node") { return :nodes }
  if unknown.ends_with("address") { :addresses } else { none }
}
