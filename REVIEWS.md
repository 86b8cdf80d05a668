# Reviews

## 2027-01-09, of cf6ccec

In the inputs, Core (02:00:00:01:00:00) socket 5 is cabled to Sales (02:00:00:01:00:01) socket 8.
Each hears the other there, and the router is on Core socket 1. A device's address is 02:00:00:00:00
and the byte given. Each run is of the built program, with three rounds and `--pause 2s`.

### Bugs, worst first

**1. An address that's on two sockets at once is said to have moved, if they're on different switches.**
nas (02) is on two VLANs, at Core socket 2 and Sales socket 3. Every round has all four of these rows,
in one page for each switch:

| Switch | Port | Age |
|-|-|-|
| Core | 2 | 20 |
| Core | 5 | 0 |
| Sales | 8 | 20 |
| Sales | 3 | 0 |

- *Right:* nas isn't located, both sockets are among its possible places, and it hasn't moved. NOTES.md
  says so of an address that "a switch listed on both at once". Each switch lists it so in every
  round, and the ages show that Core socket 2 goes on hearing it. With both sockets on Core and these
  ages, the program does say "perhaps Core socket 3 or Core socket 2".
- *Seen:* `Sales socket 3 (moved from Core socket 2 during this visit)`, with no warning, and exit 0.
  It's the same with the default pause, and with ages of 2 and 0.
- At a second visit, with the ages 20 and 0 swapped and nothing unplugged, the changes have
  `Moved: nas (02:00:00:00:00:02): was Sales socket 3; now Core socket 2`. That breaks rule 5.

**2. A move that was over before the visit is said to have happened "during this visit".**
phone (30) roamed from an access point (21) on Sales socket 3 to one (20) on Core socket 7. Both
switches hear both access points, at age 0. Sales still lists phone on 3, at ages 250, 252 and 254 in
the three rounds. Core lists it on 7, at ages 100, 102 and 104.

- *Right:* it's on the unlisted switch on Core socket 7, and isn't said to have moved during the visit.
  It was heard at its new place 100 seconds before the visit began, and nowhere since.
- *Seen:* `the unlisted switch on Core socket 7 (moved during this visit)`. The place is right.

**3. The wrong line is named in a file of boxes that isn't UTF-8, if its lines end in just a CR.**
The file is `printf 'name,kind,address,switch,socket\rAP,wifi,,Core,7\rRen\351,wifi,,Core,8\r'`. Some
spreadsheets on a Mac save such files, and the program accepts those line ends.

- *Right:* line 3, since NOTES.md says that "a line is counted as a text editor would".
- *Seen:* `b.csv, line 1: it isn't UTF-8, so save the file as CSV UTF-8`. The advice and exit 2 are right.

### For the owner to decide

Each was tried, and could hurt a user, but may be what's wanted. These aren't in README.md:

- **A move is never reported if a vague visit comes in between.** nas is on Sales socket 3. At the next
  visit only Core hears it, so it's perhaps "somewhere on Sales". At the third it's on Sales socket 4.
  The changes are "none" both times. Had it been off at the second, it would have been "Moved".
- **An access point's only guest is kept for good, even with `--boxes`.** With `AP,wifi,,Core,7` and just
  one address heard there, the guest is "perhaps through AP", which isn't "on Wi-Fi". So it's "New",
  then "Not heard this time", and stays in the record.
- **One lease whose name isn't UTF-8 costs its whole page of names.** With the byte E9 in one name, the
  page isn't JSON, so the good leases are lost, and it's a gap. Rule 7 might be read to forbid that.
- **A switch that drops out of the controller's list isn't a gap,** though one that goes offline is. With
  Sales left out and unheard, its one device is shown on Core socket 5, and the visit is saved.
  The changes do say "Switch no longer listed", and "Perhaps moved".
- **A record that's saved during a visit is replaced without warning.** Two offices were visited at once
  from a folder with no record. Both runs exited with 0, and only the later one's record was left.

These are limits that README.md already gives:

- Another office replaces the record, with exit 0, if each has a switch that also gives the address
  00:00:00:00:00:00, or has the id "1" and no address. The first office's devices are now kept in the
  second's record, and nothing removes them.
- A device that's listed on Core 5 and Sales 8 in every round, as an unseen round trip or cached tables
  can leave it, draws a probable unlisted switch on the cable, with no warning.
- Two wired devices that are added beside a documented access point are only "On Wi-Fi: 2 new".
- If a row has `"port": "2"` in some rounds, another device is still shown straight on socket 2. There's
  a warning, but exit 0.
- The lone device of an offline switch that wasn't heard is shown on the cable's socket, with a warning.

### Tried, and found right

- 400 random offices of five visits each, with unlisted and offline switches, missing rows, unsaved
  visits, and devices that move, go off and come back. No address was missing or repeated, or on a
  wrong socket. No device was wrongly "Moved", and each had the kind of line that the rules give.
- Names with newlines, escapes and wide characters. Ids and cursors with `/`, `?`, `%` and spaces. Odd
  rows and leases. Files of boxes with a byte order mark, quotes, and each kind of line end.
- A record that's cut short, empty, doubled, a folder, behind a link, or in a missing folder. A full
  or closed output, and a signal between rounds.
- A chain of 50 switches with 2,000 devices, also with a loop or no switch heard, took under 3 s.
  A visit with 100,000 kept devices took 0.3 s. 60 rounds with 100 roaming phones took about a second,
  apart from the pauses.

## 2027-01-09, second review, of 854e80d

This one looked where the first didn't. The code is the same, so the first one's bugs still stand.
The inputs are written as above, and every age is 0 unless it's given.

### Bugs, worst first

**1. Every device is "Moved" if the controller numbers the same switches differently.**
nas (02) is on Core socket 2, and pc (03) on Sales socket 3. At the first visit Core's id is "1" and
Sales's is "2". At the second the ids are swapped, as when a controller is set up again. The switches'
names, addresses and tables are the same, and nothing was unplugged.

- *Right:* no device has moved, by rule 5. The switches' addresses show which is which. Neither README.md
  nor NOTES.md asks that an id stay the same.
- *Seen:* `Moved: nas (02:00:00:00:00:02): was Core socket 2; now Core socket 2`, and the like for pc and
  the router. There's also `Renamed switch: Sales is now Core`, and the reverse, and the one link is both
  "Newly found" and "No longer found". There's no warning, and it exits with 0.
- With the new ids "3" and "4", each device is "Perhaps moved" to the socket that it was on.

**2. A laptop that had a socket to itself is located on an unlisted switch, if two addresses shared that socket at another time.**
Core is the only switch. In round 1, socket 4 has anns-laptop (06) and its virtual machine (07). Ann
leaves, and Bob plugs straight in. In rounds 2 and 3, the socket has just bobs-laptop (08).

- *Right:* Bob's place includes Core socket 4 itself, by rule 4. He was never listed with another
  address, and the other two went too soon to have aged out, so the tables show that the plug was pulled.
  Without the virtual machine, he does get "perhaps Core socket 4 or an unlisted switch on Core socket 4".
- *Seen:* he's located on `the unlisted switch on Core socket 4`, and the tree has
  `PROBABLE UNLISTED SWITCH with 3 devices`. There's no warning. The socket's number is right.
- If Bob is there first, and moves to socket 6 as Ann comes, he has "moved from the unlisted switch on
  Core socket 4", which he was never on.

**3. An IP address of twelve digits is taken for a box's hardware address.**
The file of boxes has the row `Lobby AP,wifi,192.168.100.200,,`, and Core socket 7 has the access point
(20) and two guests.

- *Right:* exit 2, with "line 2: the address isn't a hardware address", as for `192.168.1.20`. README.md
  says that a bad row stops the program.
- *Seen:* the file is accepted, and it exits with 0. Socket 7 is a probable unlisted switch, and the
  only hint is `Lobby AP wasn't seen.`

**4. Spaces around a quoted cell stop the program.**
The file of boxes has the row `Print hub, switch, , "Core", 2`, or `"AP, lobby" ,wifi,,Core,7`.

- *Right:* both are read, since NOTES.md says that "spaces around a cell are dropped". The first is
  read if it has no quotes.
- *Seen:* exit 2, with `line 2: an unquoted cell contains a quote`, or `there's text after a cell's
  closing quote`.

### For the owner to decide

Each was tried, and could hurt a user, but may be what's wanted.

- **An offline switch's warning loses its caution if only a far switch hears it.** Old is offline, on
  Sales socket 6, with nas behind it. Core still lists Old's address, at age 280, but Sales doesn't. nas
  is shown straight on Sales socket 6, and the warning no longer says that it may be behind Old.
- **Swapping the PC behind a documented phone during a visit** gives "Newly found: a probable unlisted
  switch", though the socket never had more than two addresses at once.
- **An empty list of leases wipes the record's names,** with no warning, and exit 0. If nas is off at
  the next visit, it's "Not heard this time" by its address alone, and comes back with no "Renamed" line.
- **One bad entry in the list of switches costs the whole visit,** with exit 3. `"macs": [""]` is enough,
  or an offline switch with `"macs": ["unknown"]`. Bad rows and leases are only skipped.
- **If the router's `/status` fails or has one odd field, `/leases` isn't asked for,** so no device has
  a name. It's a gap.
- **A page that takes over 10 seconds can never be read,** and no option allows longer. Each try at such a
  table costs 30 s. With eight of them, a visit with no pauses was still going when I ended it at 400 s.
- **`--trust` isn't enough for a self-signed certificate that doesn't list the host** among its alternative
  names, such as one with only a common name. It exits with 3, and README.md doesn't say so.
- **A switch with no `macs` that lists its own address** on port 0 is shown as a device on "Sales socket 0".
  On the port `"cpu"`, it makes every visit a gap.

### Tried, and found right

- 3,000 random offices whose switches learn, age and forget in real time, with devices that move up to
  three times, before and during the visit. They had unlisted switches, short pages, failing pages, and
  switches with no ages. No cable, unlisted switch or move was false, and no device was put where it had
  never been. Devices always moved to unused sockets, so these couldn't show bug 2.
- https with `--trust`, odd tokens, URLs with a query, a redirect, a 429 with Retry-After, and a page
  that's cut short. Leases with a repeated field, half a surrogate pair or a huge number.
- The largest port and age, in the report, and that port and odd names through the record.
- Leaving out the pauses, 1,600 rounds with an address on two sockets took 1.3 s. 20 rounds of 50 switches
  on one unlisted switch, with 2,000 devices and half the rows missing, took 5 s.
