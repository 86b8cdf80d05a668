# Notes

## Open questions
- **Should a skipped row with no readable port put its whole switch in doubt?** With a port such as
  "Gi2", or "2" in quotes, it may be on any socket, and rule 7 says never to put a device on one that
  it may share. But doubting them all would cost every location on that switch, which rule 7 forbids
  too. So it puts no socket in doubt, and the warning about the table is the only sign.

## What must always hold
1. A device is never placed on a socket merely because its traffic passed through there.
2. Each address appears once in the list of devices, either located or with its possible
   locations. A change may name it again.
3. Sightings from before and after a move are never combined to infer a cable.
4. I'm never shown a guess as a fact: a cable that's drawn is there, and where a device is said to
   be, or may be, includes where it really was.
5. I'm not told that a device moved since my last visit if it may be where it was.
6. A visit that goes wrong never costs me the record of the last good one. Unless I say
   `--save always`, my record is never replaced by a visit with a gap.
7. A row or lease that can't be understood never costs me the ones that can, and never puts a device
   on a socket that it may share.
8. Records that were saved before still open.

Rules 3 and 4 assume what no table can show:
- A device that a switch lists twice running on one socket stayed on that side of it in between,
  unless a whole table of that switch lacked it meanwhile.
- A switch forgets a socket's addresses when its plug is pulled.
- A row's age is true at some moment while its page is being asked for. A row with no age was heard
  within `--ageing` of that.
- The switches and the router aren't moved during a visit or within `--ageing` before it, unless the
  tables give that away.

## Other rules
- A device is shown where it was last known to be. If it then moved and no table shows it, that's its
  old place. After several moves, that may be any of its places that no table shows it to have left.
- Of a device that has moved, only each switch's last sighting counts, since it may have gone away
  and come back between two. If the order of its moves is unknown, it may be where any of them led.
- Devices are evidence for cables. But one is no evidence if a switch heard it on two sockets, or if
  the addresses of the switches and the router show that it was in two places.
- The only address ever heard on a socket with no listed switch behind it is placed there, unless a
  skipped row named that socket.
- An address that's on two sockets, with nothing to say which is later, is given both as possible.
  So is one that a switch listed on both at once, even if a later round has only one of them.
- A socket has a probable unlisted switch if two devices that haven't since moved were listed on it
  at once. If it heard several in any other way, each is perhaps on it and perhaps on such a switch.
- Unlisted switches that are plugged into each other are shown as one.
- If the tables fit no tree, no cable is drawn, no device is located, and the report has a gap.
- The other gaps are a table that was never read in full or was always empty, a router that couldn't
  be read, and the two about the record that README.md gives. A table that fails in only some rounds
  gets a warning, and isn't a gap.
- A table is empty if all of its rows, in every round, were passed over or skipped. If no round read it
  in full, the warning says that instead.
- A record's switch addresses include its offline switches'. Older records lack those, and the
  oldest have no switch addresses, so they're matched by id.
- A row with the switch's own address, even one that it shares, or a broadcast or multicast one, is
  passed over in silence, whatever its port or age. So is an address of all zeros, in a row that can
  be understood. Any other row that can't be is skipped, and the rest of the table counts, but that
  round isn't "read in full".
- If a skipped row's port can be read, a device that would have been located straight on that socket
  is perhaps on it, or on an unlisted switch there, whichever round had the row.
- A skipped row shows no cable or unlisted switch. A table that was read to its end is still a whole
  table that lacked an address, even if the skipped row was that address's.
- A lease that can't be understood is skipped. One warning counts them, and isn't a gap.
- A page that isn't a list of items ends that list. So does reaching 10,000 pages.
- A switch that the controller calls offline isn't read, and is treated as unlisted. It's a gap just
  if the record has a switch with its id online. Its warning says so if it wasn't heard, and hearing
  an address that it shares with another switch doesn't count.
- An address that an online switch shares with another switch is no evidence, and is shown only in a
  warning, which isn't a gap.
- Broadcast and multicast addresses, and leases that no switch has heard, aren't shown.
- A device that isn't found again is "not heard", and a cable "no longer found", since either may
  still be there. A move to or from a switch that was read at only one visit is "perhaps moved".
- A device is only "renamed" if the router named it at both visits. A switch's own address isn't a
  new or unheard device just because the switch was read at only one of them.
- A damaged record stops the program before it asks anything, and is left as it is.
- The date of the last visit is in UTC.
