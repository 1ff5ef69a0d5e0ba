# Notes

## Open questions about the spec
- **How is a simulated device reached?** The spec names no protocol. Here the service asks a
  simulator over HTTP for the device at each address, and never connects to the address itself.
- **Does a link ever go away?** The spec only says that a failed poll doesn't remove one. Here a
  successful poll replaces all that its address said before, so an unplugged cable leaves the map.
- **What if one device's addresses disagree?** The device reports a link if any of its addresses
  does, since preferring the latest would make the map depend on the order of polls. So a link that
  only a dead address still reports stays, as stale, until that address answers or is unregistered.
- **Is "stale" a third state?** Here it's a mark beside the state, so a confirmed link stays
  confirmed when one of its ends stops answering.
- **Who may use the service?** The spec has no accounts. Here every engineer has a token from a
  setting, and all of them share one map.

## What must always hold
1. The map is the same whatever order the devices answer in.
2. A device is one node, however many addresses it answers on, and it lists each of them once.
3. A link is confirmed only when both ends report it, and is one-sided otherwise.
4. A failed poll never takes a link off the map. It only marks it stale.
5. Every registered address keeps being polled, whatever happens to the others or to the service.
6. Nobody without a token sees or changes the map.

## Other rules
- A management address is an IPv4 or IPv6 address, and not a name. All its spellings are one
  address, and `::ffff:10.0.0.1` is 10.0.0.1.
- A chassis id that's a MAC address, written in twos, fours or sixes with colons, dashes or dots, is
  shown in lower case with colons. Between colons, a byte may lack its leading zero. Any other id,
  and every port's name, has to match exactly.
- Both ends have to name the same two ports. If they differ, there are two one-sided links.
- A port that sees itself is both ends of its link, so that link is confirmed.
- A device that's only seen by its neighbors is an `unpolled` node, and goes with its last link.
- An address that answers with a new chassis id leaves its old node, and its old links go.
- An address that has never answered is in no node. It's only listed in /addresses.
- A single failed poll is enough to make an address `failing`. A link isn't stale while each end
  that reports it still does so on another address.
- A poll fails if it takes over 5 seconds or its status isn't 200. So if the simulator is down,
  every device is silent.
- A reply is bad as a whole if it's over 4 MiB, lacks `neighbors` or has more than 4,096, or has an
  id that's blank, over 255 bytes or holds a character below the space.
- A shorter `POLL_INTERVAL` also applies to the addresses that are already waiting. A longer one
  applies from each address's next poll.
- Each copy of the service makes up to 64 polls at once. Polls beyond that wait, and the wait
  isn't part of their 5 seconds. They aren't strictly in order: while there's a backlog, some
  addresses are polled several times as often as others, but none is left out.
- Each copy runs four of an engineer's searches and registrations at once, and unregisters one
  address at a time. The rest wait. With its wait, a request may take 30 seconds, and a removal
  5 minutes.
- A search that compares a state, a status or a failure by `=`, `!=` or `in` with one that doesn't
  exist gets 400.
- Each page of a list shows the map as it is when that page is asked for.
