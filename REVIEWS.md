# Reviews

## 2027-01-07, at 88d76a4

### Bugs, worst first

**1. A past map's search by a few addresses takes seconds, or gets 504.**
- Input: on an empty database, register 400 switches that each see 30 phones, and let none of them
  change. Wait over a minute, so that Postgres has analyzed the tables. Then search /links for
  `address.ip = "10.0.0.0" or address.ip = "10.0.0.1" or …`, with `as_of` the last change's `at`.
- Right: the links of those switches. NOTES.md gives a page of that campus's past map about a
  second, each `address` about a tenth of a second, and 25 of them about 3 seconds.
- Seen: the times below. They stay so when the search is repeated. The second row is from the same
  campus after each switch had moved its 30 cables to the next port 41 times, with `as_of` halfway.

  | Addresses in the search | 1 | 2 | 5 | 10 | 25 |
  |-|-|-|-|-|-|
  | With `as_of`, and 24,400 changes | 0.25 s | 3.4 s | 7.6 s | 17 s | 504 after 31 s |
  | With `as_of`, and 1,008,400 changes | 0.05 s | 0.4 s | 1 s | 1.7 s | 27 s |
  | Without `as_of`, and 24,400 changes | 0.02 s | 0.03 s | 0.03 s | 0.25 s | 0.6 s |

  The same 25 in one `in (…)` take 0.04 s. Replacing every phone once made the 25 take 1.9 s, once
  Postgres had analyzed the tables again. Until then, even one address took 1.2 to 2 s.

**2. A healthy switch is recorded as silent when the simulator closes an idle connection.**
- Input: 100 addresses and `POLL_INTERVAL=1s`. The simulator answers every request that it reads
  with 200 and the same table, and closes a connection that has been idle for 1.5 s, as HTTP lets a
  server do. It was Python's `http.server`, with HTTP/1.1 and the handler's `timeout = 1.5`.
- Right: no change after the first polls. Every device answered whenever it was asked.
- Seen: in 2 minutes and about 8,000 polls, a node went `silent` 16 times, with the cause `failure`.
  Those changes are kept for good, and `status = "silent"` on /changes finds them. The log says
  "the connection was closed or reset without a response".
- It needs the close to meet a poll. Idle limits of 0.5, 1 and 2 s gave none, and nor did 5 s with
  `POLL_INTERVAL=5s`. A simulator that closes after each reply, without `Connection: close`, gave 40
  in about 2,700 polls. The project's own simulator wasn't tried.

**3. An error status with a broken or huge body shows as `bad_reply`.**
- Input: a poll gets `503` with `content-length: 100`, four bytes and a close. Or it gets `404` with
  a body of 5 MiB.
- Right: `unreachable`, which NOTES.md gives for "another status". No table was sent.
- Seen: `failure` is `bad_reply` for both. A `503` with a short, whole body is `unreachable`.

### For the owner to decide
Each is as NOTES.md or README.md says, but could hurt a user.
- **A script that follows /changes can get stuck.** With 2,000 long IPv6 addresses on one device, a
  page of its changes gets 507 at the default `limit`, and needs a smaller one. 1,500 were fine.
  NOTES.md says "more than a few thousand".
- **An old map looks current.** With the addresses' table locked, so that no poll could be saved,
  /healthz was 200, and /nodes answered as usual.
- **Hung devices delay the rest.** With 1,500 of them and `POLL_INTERVAL=1m`, a healthy address had
  waited 3 minutes for a poll when the trial ended.
- **Some healthy cables still show as two one-sided links.** That happens if one end writes a chassis
  id as `001A2B3C4D5E`, or if a port is named by a MAC address that the two ends spell differently.
- **A part of a long port name gives a short answer, with no warning.** With both ports on the map,
  `port starts_with "GigabitEthernet0/1"` finds `Gi0/1` but not `Gi0/10`, and
  `port like "GigabitEthernet0/%"` finds neither.

### What else was tried, and held
All of it was against the built program, on Postgres 15.
- Random networks with awkward ids (quotes, backslashes, `NULL`, emoji, 255 bytes) and ports in both
  spellings, against a separate model. One was written by the build from before port names, and one
  by the build from before the history. Two copies then upgraded each, and one was killed later. The
  map, the replayed changes, 504 past maps and 3,000 port searches all matched. The build from before
  port names refused to start afterwards.
- 34 odd replies: redirects, cut or padded bodies, repeated keys, bad UTF-8, and each limit's edge.
  Healthy devices among 200 that gave 429, 503 or nothing were never marked as failing.
- A stranger on every route, 20 callers registering or removing one address at once, and removing and
  registering an address during its poll. A stop and a kill during a poll, and cutting the database's
  connections ten times.
- Each search limit's edge, odd times and numbers, NUL, and one list's `next` given to another.
- 5,000 switches with 120,000 links, 300 switches that share a chassis id, and searches of a million
  changes.
