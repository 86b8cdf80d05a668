# Notes

## Open questions
- **Which controller and router?** SPEC.md names no make, so the program speaks a small JSON API of
  its own, which README.md gives. A real product needs its paths and field names put into
  src/controller.stet and src/router.stet, or an adapter in front of it.
- **Does "each address appears once" cover the list of changes?** It's taken to be about the list of
  devices. A change names its device by address again, since many devices have no name.

## What must always hold
1. A device is never placed on a socket merely because its traffic passed through there.
2. Each address appears once, either located or with its possible locations.
3. Sightings from before and after a move are never combined to infer a cable.
4. I'm never shown a guess as a fact: a cable that's drawn is there, and where a device is said to
   be, or may be, includes where it really was.
5. I'm not told that a device moved since my last visit if it may be where it was.
6. A visit that goes wrong never costs me the record of the last good one.
