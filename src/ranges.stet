// A date in a search is the whole of that day in UTC, where db_query takes it for its midnight.
import filters { Comparison, Filter, Name, Operand, Value }
import time { Date }

pub fn as_meant(search: Filter) -> Filter {
  match search {
    :all_of(parts) => :all_of(parts.map(part => as_meant(part)))
    :any_of(parts) => :any_of(parts.map(part => as_meant(part)))
    :none_of(parts) => :none_of(parts.map(part => as_meant(part)))
    :exists(relation, inner) => :exists(relation, as_meant(inner))
    :compare(:field(field), how, :value(:date(day))) => compare_day(field, how, day)
    :compare(:value(:date(day)), how, :field(field)) => compare_day(field, mirrored(how), day)
    :one_of(:field(field), values) if values.any(value => value is :date(_)) =>
      :any_of(values.map(value => as_meant(:compare(:field(field), :equal, :value(value)))))
    :compare(_, _, _) | :one_of(_, _) | :is_null(_) => search
  }
}

// ## Days

// Times are kept to the microsecond. Comparing them as they are lets Postgres use its index.
fn compare_day(field: Name, how: Comparison, day: Date) -> Filter {
  first: Operand = :value(:time(day.start_of_day()))
  last: Operand = :value(:time(day.start_of_day() + 24h - 1us))
  match how {
    :less | :at_least => :compare(:field(field), how, first)
    :greater | :at_most => :compare(:field(field), how, last)
    :equal => :all_of([compare_day(field, :at_least, day), compare_day(field, :at_most, day)])
    :contains | :starts_with | :like => panic("db_query has refused these for a date")
  }
}

fn mirrored(how: Comparison) -> Comparison {
  match how {
    :less => :greater
    :greater => :less
    :at_most => :at_least
    :at_least => :at_most
    :equal | :contains | :starts_with | :like => how
  }
}
