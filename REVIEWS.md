# Reviews

## 2027-01-07, at 88d76a4

### Bugs, worst first

**1. A past map's search by a few addresses takes seconds, or gets 504.**
- Input: on an empty database, register 400 switches that each see 30 phones, and let none of them
  change. Wait over a minute, so that Postgres has analyzed the tables. Then search /links for
  `address.ip = "10.0.0.0" or address.ip = "10.0.0.1" or …`, with `as_of` the last change's `at`.
- Right: the links of those switches. NOTES.md gives a page of that campus's past map about a
  second, each `address` about a tenth of a second, and 25 of them about 3 seconds.
- Seen: the times below. They stay so when the search is repeated. The second row is from the same
  campus after each switch had moved its 30 cables to the next port 41 times, with `as_of` halfway.

  | Addresses in the search | 1 | 2 | 5 | 10 | 25 |
  |-|-|-|-|-|-|
  | With `as_of`, and 24,400 changes | 0.25 s | 3.4 s | 7.6 s | 17 s | 504 after 31 s |
  | With `as_of`, and 1,008,400 changes | 0.05 s | 0.4 s | 1 s | 1.7 s | 27 s |
  | Without `as_of`, and 24,400 changes | 0.02 s | 0.03 s | 0.03 s | 0.25 s | 0.6 s |

  The same 25 in one `in (…)` take 0.04 s. Replacing every phone once made the 25 take 1.9 s, once
  Postgres had analyzed the tables again. Until then, even one address took 1.2 to 2 s.

**2. A healthy switch is recorded as silent when the simulator closes an idle connection.**
- Input: 100 addresses and `POLL_INTERVAL=1s`. The simulator answers every request that it reads
  with 200 and the same table, and closes a connection that has been idle for 1.5 s, as HTTP lets a
  server do. It was Python's `http.server`, with HTTP/1.1 and the handler's `timeout = 1.5`.
- Right: no change after the first polls. Every device answered whenever it was asked.
- Seen: in 2 minutes and about 8,000 polls, a node went `silent` 16 times, with the cause `failure`.
  Those changes are kept for good, and `status = "silent"` on /changes finds them. The log says
  "the connection was closed or reset without a response".
- It needs the close to meet a poll. Idle limits of 0.5, 1 and 2 s gave none, and nor did 5 s with
  `POLL_INTERVAL=5s`. A simulator that closes after each reply, without `Connection: close`, gave 40
  in about 2,700 polls. The project's own simulator wasn't tried.

**3. An error status with a broken or huge body shows as `bad_reply`.**
- Input: a poll gets `503` with `content-length: 100`, four bytes and a close. Or it gets `404` with
  a body of 5 MiB.
- Right: `unreachable`, which NOTES.md gives for "another status". No table was sent.
- Seen: `failure` is `bad_reply` for both. A `503` with a short, whole body is `unreachable`.

### For the owner to decide
Each is as NOTES.md or README.md says, but could hurt a user.
- **A script that follows /changes can get stuck.** With 2,000 long IPv6 addresses on one device, a
  page of its changes gets 507 at the default `limit`, and needs a smaller one. 1,500 were fine.
  NOTES.md says "more than a few thousand".
- **An old map looks current.** With the addresses' table locked, so that no poll could be saved,
  /healthz was 200, and /nodes answered as usual.
- **Hung devices delay the rest.** With 1,500 of them and `POLL_INTERVAL=1m`, a healthy address had
  waited 3 minutes for a poll when the trial ended.
- **Some healthy cables still show as two one-sided links.** That happens if one end writes a chassis
  id as `001A2B3C4D5E`, or if a port is named by a MAC address that the two ends spell differently.
- **A part of a long port name gives a short answer, with no warning.** With both ports on the map,
  `port starts_with "GigabitEthernet0/1"` finds `Gi0/1` but not `Gi0/10`, and
  `port like "GigabitEthernet0/%"` finds neither.

### What else was tried, and held
All of it was against the built program, on Postgres 15.
- Random networks with awkward ids (quotes, backslashes, `NULL`, emoji, 255 bytes) and ports in both
  spellings, against a separate model. One was written by the build from before port names, and one
  by the build from before the history. Two copies then upgraded each, and one was killed later. The
  map, the replayed changes, 504 past maps and 3,000 port searches all matched. The build from before
  port names refused to start afterwards.
- 34 odd replies: redirects, cut or padded bodies, repeated keys, bad UTF-8, and each limit's edge.
  Healthy devices among 200 that gave 429, 503 or nothing were never marked as failing.
- A stranger on every route, 20 callers registering or removing one address at once, and removing and
  registering an address during its poll. A stop and a kill during a poll, and cutting the database's
  connections ten times.
- Each search limit's edge, odd times and numbers, NUL, and one list's `next` given to another.
- 5,000 switches with 120,000 links, 300 switches that share a chassis id, and searches of a million
  changes.

## 2027-01-07, a second review, at 727033a

The code is as it was for the review above. Its three bugs are still open, and aren't repeated here.

### Bugs, worst first

**1. A shorter `POLL_INTERVAL` misses the addresses that have waited longest.**
- Input: start with `POLL_INTERVAL=3m`. Register 10.0.0.1, and 30 s later 10.0.0.2. At 125 s, stop
  the service, and start it with `POLL_INTERVAL=1m`.
- Right: both are polled at once, since both have waited over a minute. NOTES.md says that a shorter
  interval "also applies to the addresses that are already waiting".
- Seen: 10.0.0.2 was polled at 125 s. 10.0.0.1, which had waited longer, sat out all of the old
  interval, and was polled at 181 s. Going from `60s` to `20s` did the same.
- In both trials, the late poll came within one new interval of the restart.

**2. Very minor: `at <` misses changes if its time is finer than a microsecond.**
- Input: with five changes at `2027-01-07T20:42:13.263788Z`, search /changes for
  `at < 2027-01-07T20:42:13.2637885Z`.
- Right: those five, which are earlier, or else 400.
- Seen: 200, with none.

### For the owner to decide
None of these is counted as a bug, and most follow from NOTES.md or README.md. Each could hurt a user.
- **A date means midnight in UTC, and not the day.** With 26 changes on 7 January, `at = 2027-01-07`
  and `at >= 2027-01-06 and at <= 2027-01-07` both found none. README.md doesn't mention dates.
- **Each `address` in a search may be a different one of a device's.** With 10.0.0.2 answering and
  10.0.0.3 failing on one switch, `address.ip = "10.0.0.2" and address.status = "failing"` finds that
  switch, and so does `address.ip != "10.0.0.2"`. `address.any(ip = … and status = …)` asks about one
  address, but README.md doesn't give it.
- **A range of addresses goes by their text.** `ip >= "10.0.0.1" and ip <= "10.0.0.50"` finds
  10.0.0.100, and leaves out 10.0.0.7.
- **A misspelled `as_of` passes off the present as the past.** `/links?asof=2020-01-01T00:00:00Z` gets
  200, with today's map.
- **One neighbor can make a healthy switch silent.** When a camera's `remote_port` was blank, its
  switch showed as `silent`, and the switch's confirmed link to a router as stale.
- **A dead router never shows as silent if its only address moves to a standby.** Once that address
  answered as the standby, and the switch no longer saw the router, it left the map with its links.
  `status = "silent"` found no change.
- **After a backup is restored, change numbers are given out again.** Changes 30 and 31, listed after
  a `pg_dump`, were different changes once it had been restored. A script that follows `number > 31`
  would miss them. Neither README.md nor NOTES.md mentions a restore.
- **A database clock that was once ahead misdates changes until that time comes.** To stand in for
  one, `history.last_at` was set a day ahead by hand. The next change's `at` was then tomorrow, and an
  `as_of` an hour from now showed a link that had already gone.

### What else was tried, and held
All of it was against the built program, on Postgres 15. A database whose collation isn't C, and a
crash of Postgres itself, weren't tried.
- A copy frozen during a poll, and woken after another had saved a newer answer. The old answer
  wasn't saved. Freezes of 6 s made no device silent.
- The database cut off for 150 s, and hung for 70 s, while 200 switches changed. The map caught up in
  2 s and 31 s, and none went silent. A restored dump gave the same map and changes.
- The project's own simulator, with 5,000 switches, and with `POLL_INTERVAL=5m`, which is its idle
  limit. No healthy device failed. Its file was also reached through a link, replaced and cut short.
  While it's cut short, every device is silent.
- 1,000 registrations at once, and then 1,000 removals. One engineer's 100 blocked searches took four
  connections, and didn't delay another engineer.
- A three-switch network that then gained 20 routers with 4,096 neighbors each. Mapping, replacing,
  silencing and removing those each took under 16 s. Also 180 devices with replies of 4 MB.
- A campus with two cores, where a quarter of the switches flapped up to a million changes, and all
  went dark at once. Searches with at most one `node` or `address` took up to a second, now or in the
  past. With 5,000 switches they took up to 1.4 s.
- `SQL_POOL` from 1 to 4, a `SIMULATOR_URL` with a path and a query, two tokens for one engineer, 15
  odd addresses, repeated parameters, and about 45 odd or mistyped searches. Replies that were
  chunked, HTTP/1.0, after a 103, or with a byte order mark or extra fields.
