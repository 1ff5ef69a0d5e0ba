# Notes

## Open questions about the spec
- Should a search that names an unknown relation always be told of that first? Today
  `nodes.status = "silent"` on /links is told what an address's status may be. That's kept, since no
  error was to change. `guess_table` in src/search/checks.stet is only there to keep such errors.

## What must always hold
1. The map is the same whatever order the devices answer in.
2. A device is one node, however many addresses it answers on, and it lists each of them once.
3. A link is confirmed only when both ends report it, and is one-sided otherwise.
4. A failed poll never takes a link off the map. It only marks it stale.
5. Every registered address keeps being polled, whatever happens to the others or to the service.
6. Nobody without a token sees or changes the map, or sees its history.
7. Replaying the changes from the first gives exactly the map, whatever crashes or races happen.
   Each `before` is that item's previous `after`, or null if it has none.
8. A change that has been listed never alters, and none appears ahead of it later.
9. A failed poll's changes only make links stale and nodes silent.
10. A cable is one link, whether each end uses a port's long name or its short one. README.md has
    the table.
11. No other two names are taken for one port.
12. A device that answers whenever it's asked is never recorded as failing.
13. A list never passes over a parameter that no list has.
14. A search by a day or a range of addresses finds all that lies in it, and nothing else.

## Other rules

### The map
- A successful poll replaces all that its address said before, so an unplugged cable leaves the map.
  An address that answers with a new chassis id leaves its old node, and its old links go.
- A device reports a link if any of its addresses does. So a link that only a dead address still
  reports stays, as stale, until that address answers or is unregistered. A confirmed link stays
  confirmed while it's stale.
- Both ends have to name the same two ports, or there are two one-sided links. A port that sees
  itself is both ends of its link, so that link is confirmed.
- A device that's only seen by its neighbors is an `unpolled` node, and goes with its last link.
- An address that has never answered is in no node. It's only listed in /addresses.
- A management address is an IPv4 or IPv6 address, and not a name. All its spellings are one
  address, and `::ffff:10.0.0.1` is 10.0.0.1.
- A chassis id that's a MAC address, written in twos, fours or sixes with colons, dashes or dots, is
  shown in lower case with colons. Between colons, a byte may lack its leading zero. Any other id
  has to match exactly. That includes `001A2B3C4D5E`, which could be a serial number, so a device
  that's written both with and without separators is two nodes.

### Polls
- A single failed poll makes an address `failing`, so if the simulator is down, every device is
  silent. The failure is `timed_out` if the poll's 5 seconds run out, even partway through a reply.
  It's `bad_reply` if the table is bad, or if the body breaks off or is over 4 MiB, whatever the
  status. It's `unreachable` if there's no reply, or a whole one whose status isn't 200.
- A table is bad as a whole if it lacks `neighbors` or has more than 4,096, or has an id that's
  blank, over 255 bytes or holds a character below the space. That's judged before any name is
  shortened. So one neighbor with a blank port makes its switch silent.
- If a poll's connection is closed with no reply, or with a 408, the device is asked once more on a
  new connection, within the same 5 seconds. That decides the poll, even if the first was new too.
- A poll that the service has no socket left for isn't a failure. It's tried again later.
- A shorter `POLL_INTERVAL` also applies to an address that's already waiting, but one that's due
  within one new interval keeps its old time. A longer one applies from each address's next poll.
- Each copy of the service makes up to 64 polls at once. Polls beyond that wait, and the wait isn't
  part of their 5 seconds. While there's a backlog, some addresses are polled several times as often
  as others. With 1,500 hung devices, one that answers may wait 3 minutes for a poll.

### Requests and searches
- Each copy runs four of an engineer's searches and registrations at once, and unregisters one
  address at a time. The rest wait. With its wait, a request may take 30 seconds, and a removal
  5 minutes.
- A search that compares a state, a status, a failure, a subject, a kind or a cause by `=`, `!=` or
  `in` with one that doesn't exist gets 400.
- A search of links or changes may have 250 comparisons, and one of links may name `node` or
  `address` 25 times. The other lists allow twice that. An `in (…)` counts once, however long it is,
  but each date or time in one counts too.
- A search by `<` or `>` with a long or a short port name goes by short names, also in the history.
- `<`, `<=`, `>` and `>=` may also compare an `ip` with another `ip`, but with no other field.
- An empty `filter` or `after` counts as left out.
- An `as_of` that can't be read gets 400, even an empty one. So does one before the history began,
  and the error says when that was. A future one gives the present map. /addresses refuses any
  `as_of`, and /changes ignores it.
- Without `as_of`, each page of a list shows the map as it is when that page is asked for.

### The history
- One poll or unregistering gives one change for each item that it leaves different, and no others.
  Those come together, nodes first, each in its list's order.
- Their `at` is later than that of all earlier changes. It's the database's time just before the
  commit, or a microsecond after the last change if its clock has been set back. So the map as of a
  moment ago can still gain a change, but the map as of a listed `at`, or any earlier time, is final.
- Changes are kept for good, also those of an unregistered address.
- With 400 switches, 12,000 phones and up to a million changes, the history doesn't slow polls or
  present-day searches. One device's changes, the newest changes, a page of a past map and a search
  of one by two addresses each come within about a second, and a search by 25 within about three.

### Known limits
- A device may be of any size, but each change merges all of its links again, while other changes
  wait. If 300 switches share a chassis id, they take minutes to map and not seconds. A device that
  a million lines name can't be saved at all, and its address keeps its last status.
- A kept connection that's dropped without a close or a reset makes that poll `timed_out`.
- A port that's named by a MAC address has to be spelled alike at both ends.
- A router whose only address moves to a standby never shows as silent.
- /healthz is 200 while the process serves, even if the database is down or no poll is being saved.
  Only `last_polled_at` and the log show that.
- A time in a search is cut to the microsecond.
- A port name that has two spellings is looked for in both, which takes up to twice as long. With a
  million changes, a search that reads them all and compares 250 such names by `<` runs out of time.
- Each change to a node lists all of its addresses, before and after. 2,000 long ones on one device
  are enough for a page of its changes to get 507, and to need a smaller `limit`.
- The history only has what the service does. A node or a link that's edited by hand isn't recorded.
- A restored backup gives out change numbers again, so a script that follows them would miss some.
- A database clock that was ahead misdates changes until that time comes.
