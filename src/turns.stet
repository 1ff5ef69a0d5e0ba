// A search can run for all of its request's time, and holds a database connection while it does. So
// each engineer has only a few of the connections, and their other requests wait for those.
import error
import server/http { SignedIn }
import server/slots

const max_per_engineer = 4

pub fn as_engineer<R>(engineer: SignedIn<Text>, work: fn() -> R fails error.Error) -> R {
  slots.run_when_free("engineer {engineer.id}", () => max_per_engineer, forever, work)
    else fail error.unavailable("this engineer's other requests are still running")
}
