# Neighbor Table Mapper

An HTTP service that polls simulated switches and routers for their neighbor tables, and merges
them into one map of nodes and links. It keeps its data in Postgres 14 or later.

## Run it

Build the service and the simulator, which plays the devices in example-network.json:

    stet build
    stet build src/simulator/main.stet -o tmp/simulator

    TOKEN=$(openssl rand -hex 16)
    NETWORK=example-network.json tmp/simulator &
    ENGINEER_TOKENS=ann:$TOKEN SIMULATOR_URL=http://127.0.0.1:8081 POLL_INTERVAL=5s \
      kit/bin/with-database tmp/main &

Once both have printed `ready`, register some addresses, and look at the map:

    api() { curl -s -H "Authorization: Bearer $TOKEN" "$@"; echo; }
    for ip in 10.0.0.1 10.0.1.1 2001:db8::1 10.0.0.2 10.0.0.3; do
      api 127.0.0.1:8080/addresses --json "{\"ip\": \"$ip\"}"
    done

    sleep 1
    api 127.0.0.1:8080/nodes
    api -G 127.0.0.1:8080/links --data-urlencode 'filter=state = "one_sided"'

Set a device's `is_off` to `true` in example-network.json, and after its next poll:

    api -G 127.0.0.1:8080/nodes --data-urlencode 'filter=status = "silent"'
    api '127.0.0.1:8080/links?filter=stale'

| Setting | |
|-|-|
| `ENGINEER_TOKENS` | `name:token` pairs, separated by commas. Every route but /healthz needs one of the tokens |
| `SIMULATOR_URL` | Where the simulated devices are |
| `DATABASE_URL` | A Postgres URL. If it isn't set, `with-database` starts a development database |
| `POLL_INTERVAL` | The wait between an address's polls, from `1s` to `24h`. The default is `1m` |
| `HOST`, `PORT`, `HOSTS` | Where it listens, by default 127.0.0.1:8080, and the names that it answers to |

A poll is `GET /devices/IP/neighbors` at the simulator, and the answer is like this:

    {"chassis_id": "x", "neighbors": [{"local_port": "1", "remote_chassis_id": "y", "remote_port": "2"}]}

## Routes

| Route | |
|-|-|
| `POST /addresses` | Registers `{"ip": "10.0.0.1"}`, and starts polling it. It's 409 if it's registered already |
| `GET /addresses`, `GET /addresses/IP` | How each address's last poll went |
| `DELETE /addresses/IP` | Stops polling it, and takes what only it reported off the map |
| `GET /nodes` | Each `device`, which is a chassis id, with its `addresses` and `status` |
| `GET /links` | Each link's ends `a` and `b`, its `state`, which end it's `reported_by`, and whether it's `stale` |

A list takes a `filter`, and returns up to 1,000 `items`, or `limit`. If there are more, pass its
`next` back as `after`.

## Searches

A filter compares fields by `=`, `!=`, `<`, `>`, `in (…)`, `contains`, `starts_with` or `like`, and
joins those with `and`, `or` and `not`. Text goes in quotes. `contains`, `starts_with` and `like`
ignore the case of the letters A to Z, and the others compare byte by byte, so `device = "core"`
doesn't find `Core`. In a `like`, `%` is any run of characters and `_` is any one. A whole MAC or IP
address can be typed in any spelling, but a part of one has to be written as the lists show it.

| List | Fields |
|-|-|
| /links | `device`, `port`, `peer`, `peer_port`, `reported`, `state` (`confirmed` or `one_sided`), `stale`, `node.FIELD`, `address.FIELD` |
| /nodes | `device`, `status` (`answering`, `silent` or `unpolled`), `address.FIELD` |
| /addresses | `ip`, `device`, `status` (`pending`, `answering` or `failing`), `failure` (`unreachable`, `timed_out` or `bad_reply`), `last_polled_at`, `last_answered_at` |

A link search is about one end, whose other end is its `peer`, and finds the link if either end
passes.

| To find | Search /links for |
|-|-|
| What's on one port | `device = "001a.2b00.0002" and port = "Gi0/7"` |
| The links of the device at an address | `address.ip = "10.0.1.1"` |
| Links that a device doesn't report, though its peer does | `device = "lobby-ap" and not reported` |
| Links that don't touch a device | `device != "lobby-ap" and peer != "lobby-ap"` |

## What's proved, and what's tested

These are proved of the merge (src/topology.stet), for any reports:
- It gives the same nodes and links whatever order the reports are in, and if some are repeated.
- There's one node for each chassis id that answered or was seen. It lists just the addresses that
  reported that id, each once, and is silent just when it has some and all of them are failing.
- There's one link for each pair of ports that either end reports. It's confirmed if both do, and
  one-sided otherwise.
- Marking any reports as failed removes no link, and changes nothing of one but to make it stale. A
  link is stale just when an end that reports it does so only from failing addresses.

The rest is only tested: reading a device's reply and telling which polls failed, respelling MAC
addresses, the schedule, searches, tokens, and the saved map. After a poll the service merges just
the devices that it bears on, and tests compare the result with a plain model of the whole network,
and try races, crashes and outages. At run time, the database also refuses a link whose `state`
disagrees with its `reported_by`, or whose ends aren't nodes.

On four cores, with 5,000 switches and 124,000 links, the first map took a minute and a half, and
listing all of its links took a second.
