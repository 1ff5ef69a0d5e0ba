# Notes

## Open questions about the spec
- **How is a simulated device reached?** The spec names no protocol. Here the service asks a
  simulator over HTTP for the device at each address, and never connects to the address itself.
- **Does a link ever go away?** The spec only says that a failed poll doesn't remove one. Here a
  successful poll replaces all that its address said before, so an unplugged cable leaves the map.
- **What if one device's addresses disagree?** The device reports a link if any of its addresses
  does, since preferring the latest would make the map depend on the order of polls. So a link that
  only a dead address still reports stays, as stale, until that address answers or is unregistered.
- **Is "stale" a third state?** Here it's a mark beside the state, so a confirmed link stays
  confirmed when one of its ends stops answering.
- **Who may use the service?** The spec has no accounts. Here every engineer has a token from a
  setting, and all of them share one map.

## What must always hold
1. The map is the same whatever order the devices answer in.
2. A device is one node, however many addresses it answers on, and it lists each of them once.
3. A link is confirmed only when both ends report it, and is one-sided otherwise.
4. A failed poll never takes a link off the map. It only marks it stale.
5. Every registered address keeps being polled, whatever happens to the others or to the service.
6. Nobody without a token sees or changes the map.
