# Reviews

## 2027-01-09, of cf6ccec

In the inputs, Core (02:00:00:01:00:00) socket 5 is cabled to Sales (02:00:00:01:00:01) socket 8.
Each hears the other there, and the router is on Core socket 1. A device's address is 02:00:00:00:00
and the byte given. Each run is of the built program, with three rounds and `--pause 2s`.

### Bugs, worst first

**1. An address that's on two sockets at once is said to have moved, if they're on different switches.**
nas (02) is on two VLANs, at Core socket 2 and Sales socket 3. Every round has all four of these rows,
in one page for each switch:

| Switch | Port | Age |
|-|-|-|
| Core | 2 | 20 |
| Core | 5 | 0 |
| Sales | 8 | 20 |
| Sales | 3 | 0 |

- *Right:* nas isn't located, both sockets are among its possible places, and it hasn't moved. NOTES.md
  says so of an address that "a switch listed on both at once". Each switch lists it so in every
  round, and the ages show that Core socket 2 goes on hearing it. With both sockets on Core and these
  ages, the program does say "perhaps Core socket 3 or Core socket 2".
- *Seen:* `Sales socket 3 (moved from Core socket 2 during this visit)`, with no warning, and exit 0.
  It's the same with the default pause, and with ages of 2 and 0.
- At a second visit, with the ages 20 and 0 swapped and nothing unplugged, the changes have
  `Moved: nas (02:00:00:00:00:02): was Sales socket 3; now Core socket 2`. That breaks rule 5.

**2. A move that was over before the visit is said to have happened "during this visit".**
phone (30) roamed from an access point (21) on Sales socket 3 to one (20) on Core socket 7. Both
switches hear both access points, at age 0. Sales still lists phone on 3, at ages 250, 252 and 254 in
the three rounds. Core lists it on 7, at ages 100, 102 and 104.

- *Right:* it's on the unlisted switch on Core socket 7, and isn't said to have moved during the visit.
  It was heard at its new place 100 seconds before the visit began, and nowhere since.
- *Seen:* `the unlisted switch on Core socket 7 (moved during this visit)`. The place is right.

**3. The wrong line is named in a file of boxes that isn't UTF-8, if its lines end in just a CR.**
The file is `printf 'name,kind,address,switch,socket\rAP,wifi,,Core,7\rRen\351,wifi,,Core,8\r'`. Some
spreadsheets on a Mac save such files, and the program accepts those line ends.

- *Right:* line 3, since NOTES.md says that "a line is counted as a text editor would".
- *Seen:* `b.csv, line 1: it isn't UTF-8, so save the file as CSV UTF-8`. The advice and exit 2 are right.

### For the owner to decide

Each was tried, and could hurt a user, but may be what's wanted. These aren't in README.md:

- **A move is never reported if a vague visit comes in between.** nas is on Sales socket 3. At the next
  visit only Core hears it, so it's perhaps "somewhere on Sales". At the third it's on Sales socket 4.
  The changes are "none" both times. Had it been off at the second, it would have been "Moved".
- **An access point's only guest is kept for good, even with `--boxes`.** With `AP,wifi,,Core,7` and just
  one address heard there, the guest is "perhaps through AP", which isn't "on Wi-Fi". So it's "New",
  then "Not heard this time", and stays in the record.
- **One lease whose name isn't UTF-8 costs its whole page of names.** With the byte E9 in one name, the
  page isn't JSON, so the good leases are lost, and it's a gap. Rule 7 might be read to forbid that.
- **A switch that drops out of the controller's list isn't a gap,** though one that goes offline is. With
  Sales left out and unheard, its one device is shown on Core socket 5, and the visit is saved.
  The changes do say "Switch no longer listed", and "Perhaps moved".
- **A record that's saved during a visit is replaced without warning.** Two offices were visited at once
  from a folder with no record. Both runs exited with 0, and only the later one's record was left.

These are limits that README.md already gives:

- Another office replaces the record, with exit 0, if each has a switch that also gives the address
  00:00:00:00:00:00, or has the id "1" and no address. The first office's devices are now kept in the
  second's record, and nothing removes them.
- A device that's listed on Core 5 and Sales 8 in every round, as an unseen round trip or cached tables
  can leave it, draws a probable unlisted switch on the cable, with no warning.
- Two wired devices that are added beside a documented access point are only "On Wi-Fi: 2 new".
- If a row has `"port": "2"` in some rounds, another device is still shown straight on socket 2. There's
  a warning, but exit 0.
- The lone device of an offline switch that wasn't heard is shown on the cable's socket, with a warning.

### Tried, and found right

- 400 random offices of five visits each, with unlisted and offline switches, missing rows, unsaved
  visits, and devices that move, go off and come back. No address was missing or repeated, or on a
  wrong socket. No device was wrongly "Moved", and each had the kind of line that the rules give.
- Names with newlines, escapes and wide characters. Ids and cursors with `/`, `?`, `%` and spaces. Odd
  rows and leases. Files of boxes with a byte order mark, quotes, and each kind of line end.
- A record that's cut short, empty, doubled, a folder, behind a link, or in a missing folder. A full
  or closed output, and a signal between rounds.
- A chain of 50 switches with 2,000 devices, also with a loop or no switch heard, took under 3 s.
  A visit with 100,000 kept devices took 0.3 s. 60 rounds with 100 roaming phones took about a second,
  apart from the pauses.
