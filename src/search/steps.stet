// A search's steps, in order, from the text that an engineer types to its query.
import filters { Filter }
import system
import server/db_query { Query }
import ./any_spelling
import ./checks
import ./either_end
import ./fewer_reads
import ./fields { Listing }
import ./ranges
import ./schema { Schema }

// A search with several mistakes gets the 400 of the first step that finds one.
pub fn query_for(listing: Listing, text: Str, as_of: Moment? = none) -> Query {
  from constants

  // Parsing also limits its depth.
  typed = if text.is_blank() { filters.everything() } else { filters.parse(text) }
  checks.check_choices([listing], typed)
  if as_of is not none { checks.check_past_addresses(typed) }

  by_columns = match listing {
    :links => either_end.passes(typed)
    :changes => either_end.passes(typed, peer_column: "peer")
    :nodes | :addresses => typed
  }

  check_fields_and_size(listing, by_columns, as_of)

  with_ranges = ranges.as_meant(by_columns)
  with_spellings = any_spelling.allowed_in(with_ranges)
  rewritten = if as_of is none {
    with_spellings
  } else {
    fewer_reads.with_relations_joined(with_spellings)
  }

  build(listing, rewritten, as_of)
}

// Refuses an unknown name, two sides that can't be compared, and a search that's over the limits.
// That has to go by what was typed, so it comes before the rewriting. db_query only makes those
// checks as it builds a query, which sends nothing to the database.
fn check_fields_and_size(listing: Listing, filter: Filter, as_of: Moment?) {
  schema = Schema { as_of }
  _ = db_query.build(listing.name, filter, [], name => schema.table_for(name))
}

// Days and other spellings make a search larger and deeper than a typed one may be, and ranges of
// addresses have it name `ip_order`.
fn build(listing: Listing, rewritten: Filter, as_of: Moment?) -> Query {
  from constants

  schema = Schema { as_of, has_ip_order: true }
  limits = db_query.Limits { max_terms: system.no_limit, max_depth: system.no_limit }
  db_query.build(listing.name, rewritten, [], name => schema.table_for(name), limits)
}
