# Notes

## Open questions about the spec
None.

## What must always hold
1. The map is the same whatever order the devices answer in.
2. A device is one node, however many addresses it answers on, and it lists each of them once.
3. A link is confirmed only when both ends report it, and is one-sided otherwise.
4. A failed poll never takes a link off the map. It only marks it stale.
5. Every registered address keeps being polled, whatever happens to the others or to the service.
6. Nobody without a token sees or changes the map, or sees its history.
7. Replaying the changes from the first gives exactly the map, whatever crashes or races happen.
   Each `before` is that item's previous `after`, or null if it has none.
8. A change that has been listed never alters, and none appears ahead of it later.
9. A failed poll's changes only make links stale and nodes silent.
10. A cable is one link, whether each end uses a port's long name or its short one. README.md has
    the table.
11. No other two names are taken for one port.
12. A device that answers whenever it's asked is never recorded as failing.
13. A list never passes over a parameter that no list has.
14. A search by a day or a range of addresses finds all that lies in it, and nothing else.

## Other rules
- The service asks a simulator over HTTP for the device at each address, and never connects to the
  address itself.
- Every engineer has a token from a setting, and all of them share one map.
- A successful poll replaces all that its address said before, so an unplugged cable leaves the map.
- A device reports a link if any of its addresses does. So a link that only a dead address still
  reports stays, as stale, until that address answers or is unregistered.
- `stale` is a mark beside a link's state, so a confirmed link stays confirmed when one of its ends
  stops answering.
- A management address is an IPv4 or IPv6 address, and not a name. All its spellings are one
  address, and `::ffff:10.0.0.1` is 10.0.0.1.
- A chassis id that's a MAC address, written in twos, fours or sixes with colons, dashes or dots, is
  shown in lower case with colons. Between colons, a byte may lack its leading zero. Any other id
  has to match exactly. That includes `001A2B3C4D5E`, which could be a serial number, so a device
  that's written both with and without separators is two nodes.
- Both ends have to name the same two ports, in either spelling. If they differ, there are two
  one-sided links.
- A device that only changes a port's spelling, or lists a cable in both, changes nothing.
- A port that sees itself is both ends of its link, so that link is confirmed.
- A device that's only seen by its neighbors is an `unpolled` node, and goes with its last link.
- An address that answers with a new chassis id leaves its old node, and its old links go.
- An address that has never answered is in no node. It's only listed in /addresses.
- A single failed poll is enough to make an address `failing`. A link isn't stale while each end
  that reports it still does so on another address.
- A poll fails if it takes over 5 seconds or its status isn't 200. So if the simulator is down,
  every device is silent.
- If a poll's connection is closed with no reply, or with a 408, the device is asked once more on a
  new connection, within the same 5 seconds. That decides the poll, even if the first was new too.
- A poll that the service has no socket left for isn't a failure. It's tried again later.
- A failure is `timed_out` if the 5 seconds run out, even partway through a reply. It's `bad_reply`
  if the table is bad, or if the body breaks off or is over 4 MiB, whatever the status. Otherwise
  it's `unreachable`: there was no reply, or one with another status.
- A reply is bad as a whole if it's over 4 MiB, lacks `neighbors` or has more than 4,096, or has an
  id that's blank, over 255 bytes or holds a character below the space. That's judged before any
  name is shortened.
- A shorter `POLL_INTERVAL` also applies to an address that's already waiting, unless that's due
  within one new interval, when it keeps its old time. A longer one applies from each address's next
  poll.
- Each copy of the service makes up to 64 polls at once. Polls beyond that wait, and the wait
  isn't part of their 5 seconds. They aren't strictly in order: while there's a backlog, some
  addresses are polled several times as often as others, but none is left out.
- Each copy runs four of an engineer's searches and registrations at once, and unregisters one
  address at a time. The rest wait. With its wait, a request may take 30 seconds, and a removal
  5 minutes.
- A search that compares a state, a status, a failure, a subject, a kind or a cause by `=`, `!=` or
  `in` with one that doesn't exist gets 400.
- A search of links or changes may have 250 comparisons, and one of links may name `node` or
  `address` 25 times. The other lists allow twice that. An `in (…)` counts once, however long it is,
  but each date or time in one counts too.
- A search by `<` or `>` with a long or a short port name goes by short names, also in the history.
- `<`, `<=`, `>` and `>=` between an `ip` and another field, as in `ip < device`, get 400, unless
  that's an `ip` too.
- /changes ignores `as_of`, and the routes that aren't lists ignore every parameter.
- Without `as_of`, each page of a list shows the map as it is when that page is asked for.

### The history
- A node is known by its chassis id, and a link by its two ends, so a moved cable is a removal and
  an addition.
- One poll or unregistering gives one change for each item that it leaves different, and no others.
  Those come together, nodes first, each in its list's order.
- They share one `at`, which is later than that of all earlier changes. It's the database's time, or
  a microsecond after the last change if its clock has been set back.
- A change's `at` is taken just before it's committed. So the map as of a moment ago can still gain
  a change that was being saved then. The map as of a listed `at`, or of any earlier time, is final.
- The history begins when a version that keeps one first starts on a database. What's on the map
  then is recorded once, as `added` with the cause `start`. An older version won't start after that.
- When a version that shortens port names first starts on a database, it does so in every saved
  report, stale or not, before it serves. Each link that this leaves different gets one change, with
  the cause `start`. A renamed link is a removal and an addition. An older version won't start after
  that.
- So a change whose cause is `start` may add, change or remove a link.
- The history from before that shortening keeps its long names. A map as of an earlier time still has
  them, and its pairs of one-sided links.
- Changes are kept for good, also those of an unregistered address.
- An `as_of` that can't be read gets 400, even an empty one, although an empty `filter` or `after`
  counts as left out. So does one before the history began, and the error says when that was. A
  future one gives the present map.
- With `as_of`, /addresses gets 400, and so does any address field but `ip`.
- With 400 switches, 12,000 phones and a million changes, polls and present-day searches are about
  as fast as with none. One device's changes, the newest changes and a page of a past map each come
  within about a second.
- At that size, a search of a past map by two addresses takes under a second, and one by 25 about 3
  seconds at most. That goes for a new map, a quiet one, and one with a million changes.

### Known limits
- A device may be of any size, but each change merges all of its links again, while other changes
  wait. If 300 switches share a chassis id, they take minutes to map and not seconds. A device that
  a million lines name can't be saved at all, and its address keeps its last status.
- A hung device takes one of 64 polls for 5 seconds, so with 1,500 of them an address that answers
  may wait 3 minutes for a poll.
- The history only has what the service does. A node or a link that's edited by hand isn't recorded.
- With a million changes, each `node` or `address` in a search of a past map adds up to a tenth of a
  second or so. Those that are joined by `or` count as one.
- A port name that has two spellings is looked for in both, which takes up to twice as long. With a
  million changes, a search that reads them all and compares 250 such names by `<` runs out of time.
- Each change to a node lists all of its addresses, before and after. 2,000 long ones on one device
  are enough for a page of its changes to get 507, and to need a smaller `limit`.
- /healthz is 200 while the process serves, even if the database is down or no poll is being saved.
  Only `last_polled_at` and the log show that.
- A kept connection that's dropped without a close or a reset makes that poll `timed_out`.
- A time in a search is cut to the microsecond.
- One neighbor with a blank port makes the whole reply bad, and so makes its switch silent.
- A port that's named by a MAC address has to be spelled alike at both ends.
- A router whose only address moves to a standby never shows as silent.
- A restored backup gives out change numbers again, so a script that follows them would miss some.
- A database clock that was ahead misdates changes until that time comes.
