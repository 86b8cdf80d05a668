# Notes

## What must always hold
1. A device is never placed on a socket merely because its traffic passed through there.
2. Each address appears once in the list of devices, either located or with its possible
   locations. A change may name it again.
3. Sightings from before and after a move are never combined to infer a cable.
4. I'm never shown a guess as a fact: a cable that's drawn is there, and where a device is said to
   be, or may be, includes where it really was.
5. I'm never told that a device moved if it may be where that line says it was, whatever the
   switches' ids.
6. A visit that goes wrong never costs me the record of the last good one. Unless I say
   `--save always`, my record is never replaced by a visit with a gap.
7. A row or lease that can't be understood never costs me the ones that can, and never puts a device
   on a socket that it may share.
8. Records that were saved before still open. Those from before `--boxes` have nothing named or on
   Wi-Fi, those from before devices were kept have no kept devices, and those from before places
   were remembered have none to remember.
9. My file of boxes is never evidence. Whatever it says, the same cables and unlisted switches are
   found, each device has the same possible sockets, and the same visits have gaps.
10. An unlisted switch that my boxes don't account for is always shown as probable.
11. A device that a saved visit listed as "Not heard this time" isn't new when it's next heard.
12. A kept device alters nothing in the report but the changes, and doesn't alter the exit code or
    whether the visit is saved.

Rule 5 has one accepted limit: switches with no address to go by are taken for each other if they swap
ids. Names aren't used to match switches. Rule 7 has one too: a skipped row with no readable port puts no
socket in doubt.

Rules 3 and 4 assume what no table can show:
- A device that a switch lists twice running on one socket stayed on that side of it in between,
  unless a whole table of that switch lacked it meanwhile.
- A switch forgets a socket's addresses when its plug is pulled.
- A row's age is true at some moment while its page is being asked for. A row with no age was heard
  within `--ageing` of that.
- The switches and the router aren't moved during a visit or within `--ageing` before it, unless the
  tables give that away.

## Other rules
- A device is shown where it was last known to be. If it then moved and no table shows it, that's its
  old place. After several moves, that may be any of its places that no table shows it to have left.
- Of a device that has moved, only each switch's last sighting counts, since it may have gone away
  and come back between two. If the order of its moves is unknown, it may be where any of them led.
- One that may be back where it was has just "moved during this visit", with no old place named.
- Devices are evidence for cables. But one is no evidence if a switch heard it on two sockets, or if
  the addresses of the switches and the router show that it was in two places.
- The only address ever heard on a socket with no listed switch behind it is placed there, unless a
  skipped row named that socket.
- An address that's on two sockets, with nothing to say which is later, is given both as possible.
  So is one that a switch listed on both at once, even if a later round has only one of them.
- An address that a switch listed on two sockets at once never moves from behind one of them to behind
  the other, whichever switches those places are on. Any other move of it takes a later round to show,
  and not just ages. Two pages of one round count as "at once", unless later rounds have just the
  second socket, and its ages allow that it was heard after the first.
- A socket has a probable unlisted switch if two devices that haven't since moved were listed on it
  at once. If it heard several in any other way, each is perhaps on it and perhaps on such a switch.
- A device is only located on such a switch, counted on it or said to have moved from it if some round
  listed it there with another address. One that switches share, or a skipped row's, doesn't count.
- Unlisted switches that are plugged into each other are shown as one.
- If the tables fit no tree, no cable is drawn, no device is located, and the report has a gap.
- The other gaps are a table that was never read in full or was always empty, a router that couldn't
  be read, and the two about the record that README.md gives. A table that fails in only some rounds
  gets a warning, and isn't a gap.
- A table is empty if all of its rows, in every round, were passed over or skipped. If no round read it
  in full, the warning says that instead.
- A record's switch addresses include its offline switches'. Older records lack those, and the
  oldest have no switch addresses, so they're matched by id.
- A row with the switch's own address, even one that it shares, or a broadcast or multicast one, is
  passed over in silence, whatever its port or age. So is an address of all zeros, in a row that can
  be understood. Any other row that can't be is skipped, and the rest of the table counts, but that
  round isn't "read in full".
- If a skipped row's port can be read, a device that would have been located straight on that socket
  is perhaps on it, or on an unlisted switch there, whichever round had the row.
- A skipped row shows no cable or unlisted switch. A table that was read to its end is still a whole
  table that lacked an address, even if the skipped row was that address's.
- A lease that can't be understood is skipped. One warning counts them, and isn't a gap.
- A page that isn't a list of items ends that list. So does reaching 10,000 pages.
- A switch that the controller calls offline isn't read, and is treated as unlisted. It's a gap just
  if the record has the same switch online. Its warning says so if it wasn't heard, and hearing
  an address that it shares with another switch doesn't count.
- An address that an online switch shares with another switch is no evidence, and is shown only in a
  warning, which isn't a gap.
- Broadcast and multicast addresses, and leases that no switch has heard, aren't shown.
- A device that isn't found again is "not heard", and a cable "no longer found", since either may
  still be there. A move to or from a switch that was read at only one visit is "perhaps moved".
- A device is only "renamed" if the router named it at both visits. A switch's own address isn't a
  new or unheard device just because the switch was read at only one of them.
- A damaged record stops the program before it asks anything, and is left as it is.
- The date of the last visit is in UTC.

### Which switch is which
- Two switches are matched by address only if each has no other such match. An address doesn't count if
  switches share it at either visit, even with an offline one.
- A switch with no name goes by its id, and isn't "renamed" when that changes.
- The "was" of a change has the switches' names, or ids, as they were at that earlier visit.
- A place from an earlier visit is matched with this one's switches by the addresses that they had
  then. Failing that, a switch is what it was matched with from visit to visit, or if it has been
  unlisted meanwhile, a newly listed one that has its id.

### Devices that were switched off
- A device that's "Not heard this time" is kept in the record, with its name, its place and when it was
  last heard, until a saved visit hears it. One that was on Wi-Fi when it was last heard isn't kept.
- When it's heard again it's "Back" or "Moved", even on Wi-Fi, where it isn't counted as new. It's
  compared with the last saved visit that heard it, and not with those in between.
- By rule 5, it's "Back" if it may be where it was, and "Perhaps moved" if a switch of either place
  was read at only one of those two visits. Each line ends with the date when it was last heard, but
  for a "(last located …)" line that takes the place of "Back".
- A kept address that's next heard as a listed switch's own gets no line, and is no longer kept.
- `--save always` keeps the unheard devices even of a record that seems to be another office's, since
  it may be this one's with every switch replaced.

### Where a device was last located
- The place is forgotten at the first saved visit that locates the device, or gives it places with no
  socket in common with that one. That's so even if the line was only "Perhaps moved", or there was
  none because it was on Wi-Fi both times. It's also forgotten if the device is unheard and isn't kept.

### The file of boxes
- It's UTF-8, with commas between cells. Spaces at either end of a cell are dropped, but spaces outside
  a quoted cell's quotes are refused. Capitals matter, except in an address. A row is blank if all its
  cells are, and any other has to have five.
- An IPv4 address, even with leading zeros, or an IPv6 one is a bad address. Any other spelling of
  twelve hex digits is read, such as 020.000.000.256. The controller and router aren't held to this.
- A bad file stops the program before it asks anything. A line is counted as a text editor would, except
  that a file with CR line ends that isn't UTF-8 is blamed on line 1.
- Offline switches count when a box's switch is looked up. If no switch has that id, and none or
  several have that name, the file isn't bad: the box "wasn't seen".
- An unlisted switch that's drawn has each box whose address is located on it, or whose socket it's
  plugged into. One that's only a possible place, such as on a plain cable, has none.
- It takes the names of its `switch` boxes. With none of those, it takes the name of its only box,
  unless it's between listed switches, or the box is a phone and over two devices are located on it.
  A phone that's given by its socket is taken to be one of the two.
- A named one is never said to be perhaps the router itself.
- "(documented here: …)" and "(perhaps through …)" come after any other remark, and aren't in changes.
- A box's name for its address gives way to the router's, but replaces "router" or an offline switch's.
  It never makes a device "renamed".
- A box gets a warning, which isn't a gap, if no unlisted switch has it, no device is perhaps through
  it, and its address isn't among the devices. A listed switch's own address never is.
- Each visit is judged by the file that it was given. A device is on Wi-Fi if every place where it may
  be is named for a `wifi` box, and it isn't any box's own address.
- One that's on Wi-Fi at both visits hasn't moved, but may be renamed. One that's new on Wi-Fi, or was
  on it and isn't heard, is only counted. One that's on it at just one of them is compared as usual.
- A named unlisted switch is never newly found or no longer found, but a link through it may be. With
  `--boxes`, even of a file with no boxes, one that was named and is now probable is newly found.
