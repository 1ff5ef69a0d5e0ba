// What a list reads from its query string.
import error
import time { Timestamp }
import url
import server/http
import server/owned

pub type Paging = owned.Wanted<1000>

// The other inputs ignore a name that isn't theirs, so `?asof=…` would give today's map. A list
// takes this before them, so that a misspelling is the first thing that its caller is told of.
pub data NoOtherParameters {}

pub NoOtherParameters is http.Input {
  source = :request

  fn read(request: http.Request, _name: Str) -> NoOtherParameters {
    (_, query) = request.target().cut('?')
    for parameter in url.parse_query(query else "") {
      if parameter.name is not "filter" | "limit" | "after" | "as_of" {
        refusal = error.bad_request(
          "a list only takes filter, limit and after, and as_of for /links and /nodes"
        )
        fail error.with_field(refusal, parameter.name)
      }
    }

    NoOtherParameters {}
  }
}

pub data Search is http.Query { filter: Text = "" }

// An empty `as_of` isn't taken for a missing one, which would pass off the present as the past.
pub data When is http.Query { as_of: Text?? = none }

// Returns none for the present.
pub fn When.time(self) -> Moment? { parse_time((try @as_of) else "") }

fn parse_time(as_of: Str) -> Moment {
  parsed = Timestamp.parse(as_of) catch e {
    // Its offset took it into the year 10000, which is as much the future as the end of 9999.
    if e is :too_large and as_of.starts_with("9999") { return Moment.from_ms(time.max_millis) }
    fail error.bad_request(
      "as_of is a time such as 2027-01-06T18:00:00Z, with %2B for a + in a URL"
    )
  }

  parsed.moment()
}
