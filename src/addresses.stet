// The management addresses that engineers have registered, and the job that polls them.
import addr { Addr }
import error
import json { Json }
import sql { Row }
import system
import tasks
import server/db { Tx }
import server/http { Created, SignedIn }
import server/jobs
import server/jobs_sql
import server/slots
import server/tables
import server/verbs { Verbs }
import ./devices { Devices, Failure, Outcome }
import ./saved_map
import ./turns

pub type Addresses {}

Addresses is tables.Shared {
  name = "address"
  fixed = ["ip"]
}

// How an address's last poll went. It's `pending` until the first.
pub type Status = pending | answering | failing
pub Status is Json, Row

pub data Address is Row {
  ip: Text,
  status: Status,
  failure: Failure?,
  device: Text?,  // the chassis id that it last answered with
  last_polled_at: Moment?,
  last_answered_at: Moment?,
}

pub Address is Json { writes_null = true }

pub fn registered() -> sql.Rows<Addresses> { Addresses.rows().read_only() }

pub fn add_routes(edit router: http.Router<Text>) {
  router.write("POST /addresses", add_address)
  router.read("GET /addresses/:ip", show_address)

  // A removal merges as much as a poll does, so it needs a job's limits and not a request's.
  merging = http.Options { time_limit: 5m, cpu: 10s, memory: system.no_limit }
  router.with(merging, group => group.write("DELETE /addresses/:ip", unregister))
}

// An address is saved in one spelling, so that it can't be registered twice under two.
pub fn spelling(ip: Addr) -> Text { "{ip.unmapped()}" }

data NewAddress is Json { ip: Addr }

fn add_address(engineer: SignedIn<Text>, new: NewAddress) -> Created<Address> {
  added = turns.as_engineer(engineer, () => db.execute_one<Address>("""
    insert into {Addresses.rows()} (ip) values ({spelling(new.ip)})
    on conflict (ip) do nothing returning *
    """))

  Created(added else fail error.conflict(code: "already_registered"))
}

fn show_address(_: SignedIn<Text>, ip: Addr) -> Address {
  error.found(db.one<Address>("select * from {Addresses.rows()} where ip = {spelling(ip)}"))
}

// Removals take turns on the map's lock anyway. If they queued there, each would have its row
// locked, and the polls that waited for those rows would leave no connection for the others.
fn unregister(engineer: SignedIn<Text>, ip: Addr) {
  slots.run_when_free("removals", () => 1, forever, () => {
    db.transaction(tx => remove_address(edit tx, ip, engineer.id))
  }) else fail error.unavailable("other addresses are still being unregistered")
}

// What only this address reported leaves the map with it.
fn remove_address(edit tx: Tx, ip: Addr, engineer: Str) {
  // The row is locked before the map is, as in a poll, so the two can't deadlock.
  id = error.found(
    tx.one<Int>("select id from {Addresses.rows()} where ip = {spelling(ip)} for update")
  )
  saved_map.forget_address(edit tx, spelling(ip), engineer)
  tx.must_change("delete from {Addresses.rows()} where id = {id}")
}

// ## Polling

data Due is Row { id: Int, ip: Text }

// The database keeps the polls that are under way by this name, so every copy has to use the same.
const job_name: Literal = "polls"

// Polls each address as soon as it's registered, and again `interval` after each poll has ended.
pub fn poll_forever(network: Devices, interval: Duration) {
  jobs_sql.run_due(
    job_name,
    () => Addresses.rows(),
    "next_poll_at",
    once_per: "polls",  // the column that `save_poll` counts up
    begin_poll,
    job => network.poll(job.value),
    (tx, due, outcome) => save_poll(edit tx, due, outcome, interval),
    jobs.Options { max_concurrent: 64 },
  )
}

// An address's next poll may have been set under a longer interval, before a restart or by a copy
// that's being replaced. So this keeps looking for any that's further off than `interval`.
pub fn shorten_waits_forever(interval: Duration) {
  loop {
    _ = db.execute("""
      update {Addresses.rows()} set next_poll_at = least(last_polled_at, now()) + {interval}
      where next_poll_at > now() + {interval}
      """)

    if tasks.sleep(interval) is not :woke { return }
  }
}

// A poll only reads, so one that a crash cut short is simply made again.
fn begin_poll(edit _tx: Tx, due: Due, _was_cut_short: Bool) -> Text? { copy due.ip }

fn save_poll(edit tx: Tx, found: Due?, outcome: Outcome, interval: Duration) {
  // Every poll of a registered address reaches the map, as that address's and with its outcome.
  claim before saved_map.record_poll(_, address, recorded) {
    found is some(polled) and address == polled.ip and recorded == outcome
  }

  claim if succeeds and found is not none { saved_map.record_poll returned _ }
  claim saved_map.forget_address never called

  due = found else return  // It was unregistered during the poll.
  var changes: sql.Assign<Addresses, sql.Everyone> = match outcome {
    :answered(report) => """
      status = {Status.answering}, failure = null, device = {report.device}, last_answered_at = now()
      """
    :failed(failure) => "status = {Status.failing}, failure = {failure}"
  }

  // The job makes one call for each value of an address's `polls`, so each saved poll needs a new
  // one.
  changes.add("polls = polls + 1, last_polled_at = now(), next_poll_at = now() + {interval}")
  tx.must_change("update {Addresses.rows()} set {changes} where id = {due.id}")
  saved_map.record_poll(edit tx, due.ip, outcome)
}
