# Notes

## What must always hold
1. A device is never placed on a socket merely because its traffic passed through there.
2. Each address appears once in the list of devices, either located or with its possible
   locations. A change may name it again.
3. Sightings from before and after a move are never combined to infer a cable.
4. I'm never shown a guess as a fact: a cable that's drawn is there, and where a device is said to
   be, or may be, includes where it really was.
5. I'm never told that a device moved if it may be where that line says it was, whatever the
   switches' ids.
6. A visit that goes wrong never costs me the record of the last good one. Unless I say
   `--save always`, my record is never replaced by a visit with a gap.
7. A row or lease that can't be understood never costs me the ones that can, and never puts a device
   on a socket that it may share.
8. Records that earlier releases saved still open. Where one doesn't say, nothing was named or on Wi-Fi,
   no device is kept, no place is remembered, and no address tells its switches apart.
9. My file of boxes is never evidence. Whatever it says, the same cables and unlisted switches are
   found, each device has the same possible sockets, and the same visits have gaps.
10. An unlisted switch that my boxes don't account for is always shown as probable.
11. A device that a saved visit listed as "Not heard this time" isn't new when it's next heard.
12. A kept device alters nothing in the report but the changes, and doesn't alter the exit code or
    whether the visit is saved.

Rule 5 has one accepted limit: switches with no address to go by are taken for each other if they swap
ids. Names aren't used to match switches. Rule 7 has one too: a skipped row with no readable port puts no
socket in doubt.

Rules 3 and 4 assume what no table can show:
- A device that a switch lists twice running on one socket stayed on that side of it in between,
  unless a whole table of that switch lacked it meanwhile.
- A switch forgets a socket's addresses when its plug is pulled.
- A row's age is true at some moment while its page is being asked for. A row with no age was heard
  within `--ageing` of that.
- The switches and the router aren't moved during a visit or within `--ageing` before it, unless the
  tables give that away.

## Other rules

### Reading the equipment
- A switch that the controller calls offline isn't read, and is treated as unlisted. Its warning says so
  if it wasn't heard, and hearing an address that it shares with another switch doesn't count.
- An address that an online switch shares with another switch is no evidence, and is shown only in a
  warning, which isn't a gap.
- A row with the switch's own address, even one that it shares, or a broadcast or multicast one, is
  passed over whatever its port or age. So is an address of all zeros, in a row that can be understood.
  None of those is shown as a device, and nor is a lease that no switch has heard.
- A round with a skipped row isn't "read in full", but the rest of the table counts. If it was read to its
  end, it's still a whole table that lacked an address, even if the skipped row was that address's.
- A skipped row shows no cable or unlisted switch. A device that would have been located straight on its
  socket is perhaps on it, or on an unlisted switch there, whichever round had the row.
- A table is empty if all of its rows, in every round, were passed over or skipped. If no round read it
  in full, the warning says that instead.
- A table that fails in only some rounds gets a warning, but isn't a gap. Nor are skipped leases.
- A page that isn't a list of items ends that list, as reaching 10,000 pages does.

### Cables and places
- Devices are evidence for cables. But one is no evidence if a switch heard it on two sockets, or if
  the addresses of the switches and the router show that it was in two places.
- If the tables fit no tree, no cable is drawn and no device is located.
- The only address ever heard on a socket with no listed switch behind it is placed there, unless a
  skipped row named that socket.
- A socket has a probable unlisted switch if two devices that haven't since moved were listed on it
  at once. If it heard several in any other way, each is perhaps on it and perhaps on such a switch.
- A device is only located on such a switch, counted on it or said to have moved from it if some round
  listed it there with another address. One that switches share, or a skipped row's, doesn't count.
- Unlisted switches that are plugged into each other are shown as one.

### Moves during a visit
- A device is shown where it was last known to be, which is an old place if no table shows it to have
  left. After several moves in an unknown order, it may be where any of them led.
- Of a device that has moved, only each switch's last sighting counts, since it may have gone away
  and come back between two.
- One that may be back where it was has just "moved during this visit", with no old place named.
- An address that's on two sockets, with nothing to say which is later, is given both as possible.
- Once a switch has listed an address on two sockets at once, it never moves from behind one of them to
  behind the other, whichever switches those places are on, and even if a later round has only one. Any
  other move of it takes a later round to show, and not just ages. Two pages of one round count as "at
  once", unless later rounds have just the second socket, and its ages allow that it was heard after
  the first.

### The changes
- A device that isn't found again is "not heard", and a cable "no longer found", since either may
  still be there. A switch's own address isn't a new or unheard device just because the switch was read
  at only one visit.
- Any move to or from a switch that was read at only one of its two visits is "Perhaps moved".
- A device is only "renamed" if the router named it at both visits, so never by a box's name. A switch
  with no name goes by its id, and isn't "renamed" when that changes.
- The "was" of a change has the switches' names, or ids, as they were at that earlier visit.
- Two switches are matched by address only if each has no other such match. An address doesn't count if
  switches share it at either visit, even with an offline one.
- A place from an earlier visit is matched with this one's switches by the addresses that they had
  then. Failing that, a switch is what it was matched with from visit to visit, or if it has been
  unlisted meanwhile, a newly listed one that has its id.

### The record
- A damaged record or a bad file of boxes stops the program before it asks anything, and the record is
  left as it is.
- The switch addresses that tell one office from another include offline switches', if the record has them.
- A kept device is compared with the last saved visit that heard it, and not with those in between. It's
  "Back" or "Moved" even on Wi-Fi, where it isn't counted as new.
- A kept address that's next heard as a listed switch's own gets no line, and is no longer kept.
- `--save always` keeps the unheard devices even of a record that seems to be another office's, since
  it may be this one's with every switch replaced.
- Where a device was last located is forgotten at the first saved visit that locates it, or gives it
  places with no socket in common with that one. That's so even if the line was only "Perhaps moved", or
  there was none because it was on Wi-Fi both times. It's also forgotten if it's unheard and isn't kept.

### The file of boxes
- Spaces at either end of a cell are dropped, but not those outside a quoted cell's quotes, which are
  refused. Capitals matter, except in an address. A row is blank if all its cells are, and any other has
  to have five, with commas between.
- An IPv4 address, even with leading zeros, or an IPv6 one is a bad address. Any other spelling of
  twelve hex digits is read, such as 020.000.000.256.
- A bad line is counted as a text editor would, except that a file with CR line ends that isn't UTF-8 is
  blamed on line 1.
- Offline switches count when a box's switch is looked up. If no switch has that id, and none or
  several have that name, the file isn't bad: the box "wasn't seen".
- An unlisted switch that's drawn has each box whose address is located on it, or whose socket it's
  plugged into. One that's only a possible place, such as on a plain cable, has none.
- A phone that's given by its socket is taken to be one of the two devices that it accounts for.
- A named switch is never said to be perhaps the router itself.
- "(documented here: …)" and "(perhaps through …)" come after any other remark, and aren't in changes.
- A box's name for its address replaces "router" or an offline switch's name.
- A box "wasn't seen" if no unlisted switch has it, no device is perhaps through it, and its address
  isn't among the devices. A listed switch's own address never is.
- Each visit is judged by the file that it was given, even one with no boxes. A device is on Wi-Fi if
  every place where it may be is named for a `wifi` box, and it isn't any box's own address.
- A device that's on Wi-Fi at both visits may still be renamed, and a link through a named switch may
  still be newly found or no longer found.
