// Two things in a search don't compare as db_query would have them. A date is the whole of that day
// in UTC, and not its midnight. Addresses are in the order of their numbers, and not of their text.
import addr
import codec
import error
import filters { Comparison, Filter, Name, Operand }
import sql { Row }
import time { Date }
import ./fields
import ./walk

// db_query has already checked that the search's two sides can be compared.
pub fn as_meant(search: Filter) -> Filter {
  walk.rewritten(search, (part, _) => match part {
    :compare(left, how, right) => compare(left, how, right)
    :one_of(operand, values) if values.any(value => value is :date(_)) =>
      :any_of(values.map(value => compare(operand, :equal, :value(value))))
    else => part
  })
}

fn compare(left: Operand, how: Comparison, right: Operand) -> Filter {
  match (left, how, right) {
    (:field(field), _, :value(:date(day))) => compare_day(field, how, day)
    (:value(:date(day)), _, :field(field)) => compare_day(field, mirrored(how), day)
    (_, :less | :at_most | :greater | :at_least, _) if is_ip(left) or is_ip(right) =>
      :compare(in_order(left), how, in_order(right))
    else => :compare(left, how, right)
  }
}

// ## Days

// Times are kept to the microsecond. Comparing them as they are lets Postgres use its index.
fn compare_day(field: Name, how: Comparison, day: Date) -> Filter {
  at: Operand = :field(field)
  first: Operand = :value(:time(day.start_of_day()))
  last: Operand = :value(:time(day.start_of_day() + 24h - 1us))
  match how {
    :less | :at_least => :compare(at, how, first)
    :greater | :at_most => :compare(at, how, last)
    :equal => :all_of([:compare(at, :at_least, first), :compare(at, :at_most, last)])
    :contains | :starts_with | :like => panic("these only work on text")
  }
}

fn mirrored(how: Comparison) -> Comparison {
  match how {
    :less => :greater
    :greater => :less
    :at_most => :at_least
    :at_least => :at_most
    :equal | :contains | :starts_with | :like => how
  }
}

// ## Addresses

// Adds the column `ip_order` to rows that have an `ip`. It's the address's size and then its bytes,
// in hex, so IPv4 comes first. `inet_send` has three other bytes before those. Without `offset 0`,
// Postgres would work it out again for each comparison.
pub inline fn with_ip_order<R: Row + record of Row, T: sql.Named>(
  rows: sql.Rows<T>,
) -> sql.Rows<R> {
  """
    select * from {rows} found, lateral (
      select substr(encode(inet_send(found.ip::inet), 'hex'), 7) as ip_order offset 0
    ) ordered
    """
}

fn is_ip(operand: Operand) -> Bool {
  operand is :field(name) and fields.content_of(name.text) == :ip
}

// Returns the `ip_order` of one side of a comparison.
fn in_order(operand: Operand) -> Operand {
  match operand {
    :field(name) if is_ip(operand) => :field(Name { ..name, text: "ip_order" })
    :value(:text(typed)) if addr.parse(typed) is some(ip) => {
      bytes = ip.unmapped().bytes()
      :value(:text(bytes.size.hex(2) + codec.hex(bytes)))
    }
    else => fail error.bad_request("<, <=, > and >= only compare an ip with a whole address")
  }
}
