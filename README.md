# Neighbor Table Mapper

This is an HTTP service for network engineers who want one map of how their switches and routers are
wired, without piecing it together from each device's neighbor table. They register the management
addresses that they know. The service polls each one on a schedule, and merges the answers into one
set of nodes and links, which all of the engineers share. They can then search for a cable, find
links that only one end reports, see which devices have stopped answering, and look at the map as it
was. The map and its history are kept in Postgres 14 or later.

The devices are simulated. The service asks a simulator about each address over HTTP, and never
connects to the address itself.

## Run it

Run these commands in one shell, from the project's top. They need Stet, Postgres and curl. First
build the service, and the simulator that plays the three switches in example-network.json:

```sh
stet build
stet build src/simulator/main.stet -o tmp/simulator
```

Start both, with a new development database, and wait until they answer:

```sh
cp example-network.json tmp/network.json
NETWORK=tmp/network.json tmp/simulator &
SIMULATOR=$!

TOKEN=$(openssl rand -hex 16)
ENGINEER_TOKENS=ann:$TOKEN SIMULATOR_URL=http://127.0.0.1:8081 POLL_INTERVAL=5s \
  DATA=$(mktemp -d) kit/bin/with-database tmp/main &
MAPPER=$!

until curl -so /dev/null 127.0.0.1:8081 && curl -so /dev/null 127.0.0.1:8080/healthz; do sleep 1; done
```

Register five addresses, and list the nodes. The first three addresses belong to one switch, so they
become one node. `lobby-ap` is only known from its neighbor. The answers here have line breaks added.

```sh
api() { curl -s -H "Authorization: Bearer $TOKEN" "$@"; }
for ip in 10.0.0.1 10.0.1.1 2001:db8::1 10.0.0.2 10.0.0.3; do
  api 127.0.0.1:8080/addresses --json "{\"ip\": \"$ip\"}" -o /dev/null
done

sleep 3
api 127.0.0.1:8080/nodes
```
```json
{"items":[
  {"device":"00:1a:2b:00:00:01","status":"answering","addresses":["10.0.0.1","10.0.1.1","2001:db8::1"]},
  {"device":"00:1a:2b:00:00:02","status":"answering","addresses":["10.0.0.2"]},
  {"device":"00:1a:2b:00:00:03","status":"answering","addresses":["10.0.0.3"]},
  {"device":"lobby-ap","status":"unpolled","addresses":[]}]}
```

Search for the links of the switch at 10.0.0.2. Both ends report its uplink, so that's confirmed.

```sh
api -G 127.0.0.1:8080/links --data-urlencode 'filter=address.ip = "10.0.0.2"'
```
```json
{"items":[
  {"a_device":"00:1a:2b:00:00:01","a_port":"Eth1","b_device":"00:1a:2b:00:00:02","b_port":"Gi0/48",
   "state":"confirmed","reported_by":"both","stale":false},
  {"a_device":"00:1a:2b:00:00:02","a_port":"Gi0/7","b_device":"lobby-ap","b_port":"eth0",
   "state":"one_sided","reported_by":"a","stale":false}]}
```

Note the time, switch that device off, and wait for its next poll. It's then silent.

```sh
BEFORE=$(date -u +%Y-%m-%dT%H:%M:%SZ)
sed 's/"is_off": false/"is_off": true/' example-network.json > tmp/next.json
mv tmp/next.json tmp/network.json
sleep 7
api -G 127.0.0.1:8080/nodes --data-urlencode 'filter=status = "silent"'
```
```json
{"items":[{"device":"00:1a:2b:00:00:02","status":"silent","addresses":["10.0.0.2"]}]}
```

Its links stay on the map, and are marked as stale. With `as_of`, the same search shows how the link
was before.

```sh
api -G 127.0.0.1:8080/links --data-urlencode 'filter=port = "Gi0/7"'
api -G 127.0.0.1:8080/links --data-urlencode 'filter=port = "Gi0/7"' -d "as_of=$BEFORE"
```
```json
{"items":[{"a_device":"00:1a:2b:00:00:02","a_port":"Gi0/7","b_device":"lobby-ap","b_port":"eth0",
  "state":"one_sided","reported_by":"a","stale":true}]}
{"items":[{"a_device":"00:1a:2b:00:00:02","a_port":"Gi0/7","b_device":"lobby-ap","b_port":"eth0",
  "state":"one_sided","reported_by":"a","stale":false}]}
```

When you've finished, stop both programs:

```sh
kill $MAPPER $SIMULATOR
```

## Settings

| Setting | |
|-|-|
| `ENGINEER_TOKENS` | `name:token` pairs, separated by commas. Every route but /healthz needs one of the tokens |
| `SIMULATOR_URL` | Where the simulated devices are |
| `DATABASE_URL` | A Postgres URL. If it isn't set, `with-database` starts a development database |
| `SQL_POOL` | How many database connections each copy has for requests, by default 16. Polls have half as many again |
| `POLL_INTERVAL` | The wait between an address's polls, from `1s` to `24h`. The default is `1m` |
| `HOST`, `PORT`, `HOSTS` | Where it listens, by default 127.0.0.1:8080, and the names that it answers to |

A poll is `GET /devices/IP/neighbors` at the simulator, and the answer is like this:

    {"chassis_id": "x", "neighbors": [{"local_port": "1", "remote_chassis_id": "y", "remote_port": "2"}]}

## Routes

| Route | |
|-|-|
| `POST /addresses` | Registers `{"ip": "10.0.0.1"}`, and starts polling it. It's 409 if it's registered already |
| `GET /addresses`, `GET /addresses/IP` | How each address's last poll went |
| `DELETE /addresses/IP` | Stops polling it, and takes what only it reported off the map |
| `GET /nodes` | Each `device`, which is a chassis id, with its `addresses` and `status` |
| `GET /links` | Each link's ends `a` and `b`, its `state`, which end it's `reported_by`, and whether it's `stale` |
| `GET /changes` | Every change to a node or a link, oldest first |

A list takes a `filter`, and returns up to 1,000 `items`, or `limit`. If there are more, pass its
`next` back as `after`. /links and /nodes also take `as_of`. A parameter with any other name gets
400, even if it's empty. The other routes ignore every parameter.

## Port names

A port's long and short names are one port, at either end of a link, and the map shows the short one.

| Long | Short |
|-|-|
| `FastEthernet` | `Fa` |
| `GigabitEthernet` | `Gi` |
| `TenGigabitEthernet` | `Te` |
| `TwentyFiveGigE` | `Twe` |
| `FortyGigabitEthernet` | `Fo` |
| `HundredGigE` | `Hu` |
| `Ethernet` | `Eth` |

A name is long if it begins with one of these long words, in just that case, with a digit from 0 to
9 straight after. The rest stays as it is, so `GigabitEthernet0/1.100` is `Gi0/1.100`. Any other
name, such as `gigabitethernet0/1` or `GigabitEthernet 0/1`, has to match exactly.

## Searches

A filter compares fields by `=`, `!=`, `<`, `<=`, `>`, `>=`, `in (…)`, `contains`, `starts_with` or
`like`, and joins those with `and`, `or` and `not`. Text goes in quotes. `contains`, `starts_with`
and `like` ignore the case of the letters A to Z, and the others compare byte by byte, so
`device = "core"` doesn't find `Core`. In a `like`, `%` is any run of characters and `_` is any one.
A whole MAC address, IP address or port name can be typed in any spelling, but a part of one has to
be written as the lists show it.

A date or a time goes in no quotes. A date is the whole of that day in UTC, so `at = 2027-01-07`
finds that day, `at <= 2027-01-07` includes it, and `at > 2027-01-07` is after it. A local day needs
two times, as in `at >= 2027-01-07T00:00:00+01:00 and at < 2027-01-08T00:00:00+01:00`.

`<`, `<=`, `>` and `>=` compare an `ip` as a number, with all of IPv4 before all of IPv6. The other
side has to be a whole address, or the search gets 400. The lists are still in the order of the text.

| List | Fields |
|-|-|
| /links | `device`, `port`, `peer`, `peer_port`, `reported`, `state` (`confirmed` or `one_sided`), `stale`, `node.FIELD`, `address.FIELD` |
| /nodes | `device`, `status` (`answering`, `silent` or `unpolled`), `address.FIELD` |
| /addresses | `ip`, `device`, `status` (`pending`, `answering` or `failing`), `failure` (`unreachable`, `timed_out` or `bad_reply`), `last_polled_at`, `last_answered_at` |
| /changes | `number`, `at`, `subject`, `kind`, `cause`, `ip`, `engineer`, `device`, `port`, `peer`, `peer_port`, `state`, `stale`, `status`, `old_state`, `old_stale`, `old_status` |

A link search is about one end, whose other end is its `peer`, and finds the link if either end
passes.

| To find | Search /links for |
|-|-|
| What's on one port | `device = "001a.2b00.0002" and port = "Gi0/7"` |
| The links of the device at an address | `address.ip = "10.0.1.1"` |
| The links of the devices in a range of addresses | `address.any(ip >= "10.0.0.1" and ip <= "10.0.0.50")` |
| Links that a polled device fails to report | `not reported and node.status != "unpolled"` |
| Links that one device doesn't report, though its peer does | `device = "lobby-ap" and not reported` |
| Links that don't touch a device | `device != "lobby-ap" and peer != "lobby-ap"` |

`state = "one_sided"` finds every link that only one end reports, but links to phones and other
devices that aren't polled swamp it. The search for what a polled device fails to report leaves
those out.

On /links and /nodes, each `address` in a search may be a different one of a device's. So
`address.ip >= "10.0.0.1" and address.ip <= "10.0.0.50"` also finds a router at 9.0.0.1 and
10.0.0.100, which each pass one half. With `address.any(…)`, one address has to pass all of it.

## History

| A change's | |
|-|-|
| `number` | Positive and rising, perhaps with gaps |
| `at` | When it was saved. The changes of one poll or unregistering share one |
| `subject`, `kind` | `node` or `link`, and `added`, `changed` or `removed`. A moved cable is a removal and an addition |
| `before`, `after` | The item as its own list shows it, or null where it wasn't on the map |
| `cause` | `answer`, `failure`, `unregistered`, or `start` for what was on the map when the history began, and for shortening its port names |
| `ip`, `engineer` | The address that was polled or unregistered, and who unregistered it. Otherwise null |

In a search, `state`, `stale` and `status` are the item's after the change, and the `old_` fields
are from before it. Either end of a link may pass, and a node's change has only `device`. A field
that a change lacks is null, which passes any `!=`.

| To find | Search /changes for |
|-|-|
| What changed on one night | `at >= 2027-01-06T18:00:00+01:00 and at < 2027-01-07T08:00:00+01:00` |
| Cables that stopped being confirmed, or went altogether | `old_state = "confirmed" and state != "confirmed"` |
| When a switch went silent | `device = "001a.2b00.0002" and status = "silent"` |

To follow the map, keep asking for `number > N`, with the greatest number that you've seen. That
gives every change once, from any copy of the service.

/links and /nodes take `as_of`, a full RFC 3339 time, and then list the map after every change up to
and including that time. `node.FIELD` is then the node as it was, and `address.ip` its addresses.
Any other field of an address gets 400. The last search under "Run it" is an example.

## Upgrading

Stop every older copy of the service before you start a newer one on its database. The new one
brings the database up to date before it serves, and two of its steps show in /changes, with the
cause `start`. A version from before either step can't be started again after it.

- If the database has no history yet, the history begins. What's on the map then is recorded once,
  as `added`.
- If the map was saved with long port names, they're shortened, also on silent switches. Each link
  that this leaves different gets one change, and a renamed link is a removal and an addition.
  Earlier changes, and the map as of an earlier time, keep their long names and their pairs of
  one-sided links. A search finds those in either spelling.

## What's proved, and what's tested

A *report* is the chassis id and the neighbor table that an address last answered with. The *merge*
turns all the reports into nodes and links.

No proof covers the upgrade of an older version's map, which begins its history and shortens its
port names. That has SQL of its own, and is only tested. So the proved rules below leave it out.

These are proved of the merge (src/topology.stet), for any reports:
- It gives the same nodes and links whatever order the reports are in, and if some are repeated.
- There's one node for each chassis id that answered or was seen. It lists just the addresses that
  reported that id, each once, and is silent just when it has some and all of them are failing.
- There's one link for each pair of ports that either end reports. It's confirmed if both do, and
  one-sided otherwise.
- Marking any reports as failed removes no link, and changes nothing of one but to make it stale. A
  link is stale just when an end that reports it does so only from failing addresses. Nor does it
  add or remove a node, or change anything of one but to make it silent.

These are proved of port names (src/port_name.stet and src/devices.stet). That the code's table has
the words above is only tested.
- A long name becomes its short one, and any other name stays as it is. Two names come out the same
  just when they're equal, or are one port's long and short names.
- Each line of a neighbor table has both of its ports shortened, and no line is lost or made up.
  That those lines then reach the merge is only tested.

This is proved of working out what has changed (src/differences.stet):
- Comparing the old nodes or links with the new ones gives one difference for each that isn't the
  same, and no other. Each has the item before and after, and they come in order.

These are proved of the service around it. A proof sees which functions are called, and with what.
Their SQL, and turning reports, nodes, links and changes into rows and back, are only tested.
- Merging again just the devices whose reports changed gives the same map as merging every report
  (src/partial_merge.stet). That's proved of a description of the steps. That the code and its SQL
  follow it is only tested, and partly checked by the database, as below.
- A poll only counts as an answer if a whole reply came with the status 200. An answer is saved as
  its address's report. A failed poll, of any kind, marks that report stale, and never replaces or
  removes it.
- Only a poll or an unregistering changes a report. Unregistering removes that address's report, and
  changes no other.
- Both ask for the map's lock before they change a report, and then merge its old and its new device
  again. That the lock keeps several copies apart is only tested.
- Each such merge records its changes once, and nothing else records any. It records the same
  differences that it saves, at the same time, and also the nodes that went with their last link.
  Choosing which items to compare, and removing the old links, are only tested.
- A poll's changes have its address, and the cause `failure` just when it failed. An unregistering's
  have the cause `unregistered`, its address and its engineer. That a `DELETE` unregisters the
  address that it names, in its caller's name, is only tested.
- Every route but /healthz needs a credential. That only the listed tokens pass is only tested.

These aren't proved, but the database checks them as it commits, and refuses a write that breaks one
(src/database.stet):
- When a report is added, changed or removed, the links at its device are just those that the
  reports give, with the right `reported_by` and `stale`. A write to links or to a report's lines
  alone doesn't set off this check. The service only makes one when it shortens a saved map's names.
- A link's `state` agrees with its `reported_by`, and its ends are nodes.
- An address that has answered is in its device's node, once, and in no other. A node's `status`
  agrees with its addresses.
- An address that has answered has a report, which is stale just when the address is failing. A
  failing address loses none of its neighbors, until it answers or is unregistered.
- A change is never updated or deleted. One whose cause is `failure` only makes a link stale or a
  node silent.

The rest is only tested:
- A reply is read within its limits, and a failed poll shows the right failure.
- No poll fails because the simulator closed a connection between requests (test/closes.py).
- A MAC address's spellings are one chassis id, an IP address's are one address, and no others are
  taken for one.
- Polls keep to their schedule and to `POLL_INTERVAL`, also with 300 devices hanging at once, or 40
  slow requests.
- One engineer's slow requests don't hold up another's, though a removal waits for any other. Four
  engineers' slow searches can still use up the connections for requests.
- Searches and their pages give the right items, on fixed cases, and on random ones against a plain
  model. That includes days and ranges of addresses.
- A list refuses a parameter that no list has.
- The lists show the saved map, and a device which nobody sees any more leaves it. Tests compare
  them with a plain model of the whole network, and try a sample of races, crashes and outages. Some
  run two copies of the service on one database.
- Replaying the changes gives the map, `as_of` gives the map of that time, and a script which
  follows `number` misses none. The same tests replay the history, and test/follow.py follows two
  built copies while one is killed.
- A search of a past map by nodes and addresses is as quick as NOTES.md says (test/past_maps.py).
- The map which an older version left is recorded once, when two copies start together.
- A saved map's port names are shortened and recorded once, before any poll. Tests compare that with
  the plain model, and try a sample of crashes and outages as it starts.
- A stranger learns nothing of the map, and no token is logged, saved or sent on.

`stet prove --thorough` checks the proofs, and `stet test --thorough --scripts` runs the tests.

## Speed and limits

NOTES.md lists the known limits, and the finer rules that this page leaves out.

On four cores, with 5,000 switches and 124,000 links, the first map took a minute and a half, and
listing all of its links took a second. The checks cost most on a router with many addresses and a
huge table: one with 30 addresses and 4,096 neighbors, all with the longest ids, took 40 s to map.
Shortening a saved map of 200,000 links, all with long names, took 20 s at the start.

With 400 switches, 12,000 phones and a million changes (slow/campus.py), polls and present-day
searches took as long as with a short history. One device's changes and the newest changes took
under half a second, and so did a day's changes, those from a range of addresses, a page of a past
map, and a search of it by 25 addresses joined by `or`. Recording costs most when a poll changes all
of its switch's items, which takes about 40% longer than it did without a history.
