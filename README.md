# What Is Plugged In Where

This command is for a technician who has inherited a small office with no wiring diagram. It asks the
switches' controller which addresses each switch has heard on each socket, and asks the router for the
devices' names. Then it prints the tree of switches, the socket that each device is on, any switches
that nobody listed, and what has changed since your last visit.

## Try it

The demo serves a pretend office on this machine, and runs the program against it. It needs Python 3.

    stet build
    python3 demo/office.py tmp/main --pause 2s --visit tmp/demo.json

The program says which round it's reading, and then prints this report:

    Switches
      Core (02:00:00:01:00:00)
      ├─ socket 5 ── socket 8 of Sales (02:00:00:01:00:01)
      │  └─ socket 3 ── PROBABLE UNLISTED SWITCH with 2 devices
      └─ socket 7 ── PROBABLE UNLISTED SWITCH with 1 device
         ├─ socket 1 of Lab (02:00:00:01:00:02)
         └─ socket 16 of Store (02:00:00:01:00:03)

    Devices
      gateway      02:00:00:00:00:01  10.0.0.1  Core socket 1
      nas          02:00:00:00:00:02  10.0.0.2  Core socket 2
      camera       02:00:00:00:00:05  10.0.0.5  the unlisted switch between Core socket 7, Lab socket 1 and Store socket 16
      till         02:00:00:00:00:03  10.0.0.3  the unlisted switch on Sales socket 3
      (no name)    02:00:00:00:00:04  10.0.0.4  the unlisted switch on Sales socket 3
      anns-laptop  02:00:00:00:00:06  10.0.0.6  Lab socket 2 (moved from Sales socket 4 during this visit)
      fax          02:00:00:00:00:08  10.0.0.8  Store socket 2

    Devices that couldn't be located
      printer  02:00:00:00:00:07  10.0.0.7  perhaps an unlisted switch between Core socket 5 and Sales socket 8 or somewhere on Sales

It has saved that visit in tmp/demo.json, so any later report also lists the changes. This visits the
same office some months on:

    python3 demo/office.py --later tmp/main --pause 2s --visit tmp/demo.json | tail -n 3

The report now ends with these changes:

      Moved: nas (02:00:00:00:00:02): was Core socket 2; now Lab socket 6
      New: scanner (02:00:00:00:00:09): Store socket 2
      Not heard this time: fax (02:00:00:00:00:08): was Store socket 2

To start again, delete tmp/demo.json.

## Visit a real office

Say where the controller and the router are, and name a record for this office:

    CONTROLLER_URL=https://controller.example ROUTER_URL=https://router.example tmp/main --visit acme.json

If they need bearer tokens, set `CONTROLLER_TOKEN` and `ROUTER_TOKEN` too. A token is only sent by https,
or to this machine. A visit takes about a minute, because entries age out of the tables, and so the
program reads them in several rounds.

| Option | Default | |
|-|-|-|
| `--visit FILE` | last-visit.json | The record of the last visit. Keep one for each office. |
| `--boxes FILE` | | A CSV file of the boxes that you know about. See below. |
| `--save complete\|always\|no` | complete | When to replace that record. `complete` saves unless there are gaps. |
| `--rounds N` | 3 | More rounds locate more of the quiet devices. |
| `--pause TIME` | 30s | The wait between rounds. |
| `--ageing TIME` | 5m | How long a switch keeps an entry. It only matters if tables give no ages. |
| `--trust FILE` | | A PEM file of more certificates to trust, for self-signed equipment. |

It exits with 0 if all was read, 1 if the report has gaps, which it lists, 2 for a bad option, setting,
record or file of boxes, 3 if it got no switches from the controller, and 4 if it couldn't print or save.

A *gap* is a reason not to let a visit replace the record. Each of these is one:
- The tables fit no tree.
- A table was always empty, or was never read in full.
- The router couldn't be read.
- A switch that's online in the record is offline now. If it's going to stay offline, save once with
  `--save always`.
- The record seems to be another office's. That's so if none of its switch addresses is one that the
  controller now gives, or, if either side has no switch addresses, if no switch id is in both. If you've
  replaced every switch, use `--save always`.

### Reading the report

An *unlisted switch* is anything that puts several addresses on one cable, so it may also be a Wi-Fi
access point, a phone with a PC behind it, or a host of virtual machines.

A device that can't be located is given its possible places. An address that a switch lists on two
sockets at once, as on two VLANs, is given both. A device that no round lists together with another
address on an unlisted switch's socket may have had the socket to itself, so it's perhaps on either.

### Reading the changes

A device that's "Not heard this time" is kept in the record, and isn't mentioned again until it's heard,
however many visits that takes. Then it gets one of these in place of "New", with the date of the last
saved visit that heard it. Dates are in UTC.

    Back: nas (02:00:00:00:00:02): Core socket 2 (last heard 2027-01-02)
    Moved: nas (02:00:00:00:00:02): was Core socket 2; now Core socket 3 (last heard 2027-01-02)

It's "Back" if it may be where it was, and "Perhaps moved" if a switch of either place was read at only
one of the two visits. A device that was on Wi-Fi when it was last heard isn't kept.

The record remembers where a device was last located, for as long as it isn't located but may still be
there, even if it's off meanwhile. When it can't be there, you're told once, with the date of the last
saved visit that located it:

    Moved: nas (02:00:00:00:00:02): was Sales socket 3; now Sales socket 4 (last located 2027-01-02)

That takes the place of no line, or of "Back". A device that has moved since it was last heard gets just
the usual line. The rules for Wi-Fi and "Perhaps moved" apply between the visit that located it and this
one.

A switch is the same as one in the record if they have an address in common, so a new id is no change
in itself. All zeros doesn't count, nor does an address that switches share. Those with no such match,
or several, are matched among themselves by id.

### Naming the boxes that you know about

List your access points, phones and unmanaged switches in a spreadsheet, save it as CSV in UTF-8, and
name it with `--boxes`, so that the rest stand out.

    name,kind,address,switch,socket
    Lobby AP,wifi,02:00:00:00:00:20,,
    Front phone,phone,02:00:00:00:00:21,,
    Print hub,switch,,Desk,2

The kind is `wifi`, `phone` or `switch`. Give either the box's own address, or the switch and socket that
it's plugged into. A switch goes by its id, or else by a name that no other has. Blank rows are ignored.
Another header, a bad row, an IP address or a repeated address stops the program, which names the line.

The tree then has lines like these:

    ├─ socket 4 ── PROBABLE UNLISTED SWITCH with 3 devices (documented here: Front phone)
    └─ socket 7 ── Lobby AP (wifi) with 2 devices

An unlisted switch takes the names of its `switch` boxes, or else of its only box. But it takes a
`switch` to account for one between listed switches, and a phone only accounts for two located devices,
itself included. Any other stays probable.

A lone device on a box's socket is shown there, "(perhaps through Print hub)". A box's address takes its
name if the router has none for it. A box that wasn't seen gets a warning, which isn't a gap.

In the changes, a device that's on Wi-Fi at both visits hasn't moved, and those that come and go there
are only counted, unless they were kept. A named switch is never newly found or no longer found, but
with `--boxes`, one that was named and is now probable is newly found. Otherwise, starting, editing or
dropping the file is no change.

### What it asks the equipment

| GET | Of | Answer, or each item of it |
|-|-|-|
| `/switches` | controller | `{"id": "a", "name": "Core", "macs": ["02:00:00:01:00:00"], "online": true}` |
| `/switches/ID/addresses` | controller | `{"mac": "02:00:00:00:00:01", "port": 3, "age": 12}` |
| `/status` | router | `{"mac": "02:00:00:00:00:01", "name": "gateway", "ip": "10.0.0.1"}` |
| `/leases` | router | `{"mac": "02:00:00:00:00:03", "name": "till", "ip": "10.0.0.3"}` |

All but `/status` come in pages, as `{"items": [...], "next": "c"}`, where `?cursor=c` gets the next
and the last has no `next`. Only `id`, `mac` and `port` are required. `age` is the whole seconds since
the switch last heard the address. Without ages, devices only help to find cables if the rounds span
more than `--ageing`. Equipment with another API needs an adapter in front of it.

A row that can't be understood is skipped with a warning, and no device is located straight on the
socket that it names. A row with the switch's own address, or a broadcast or multicast one, is passed
over in silence, and a table with no others counts as empty. Leases that can't be understood are
skipped, and counted in a warning.

## What's proved, and what's tested

### Proved

The proofs about wiring are about the *chart*, which is what the program works out before it prints or
saves anything. They suppose that:
- Each switch heard the address when it seems to have, and the address stayed on that side between two
  such sightings. Devices may move, and any row may be missing.
- Each address is in one place at a time.
- The switches form a tree, and neither they nor the router are moved.

src/reality.stet says this exactly. So an address that's on two sockets at once, as on two VLANs, is
outside these proofs. So is a device that goes away and comes back between two readings of a table.

A "listed" switch here is one that's online. An offline one counts as unlisted. It's proved that:
- A link that's drawn is there. Its switches have no listed switch between them, and each socket
  that's named leads to the others. A plain cable may still hide an unlisted switch.
- An unlisted switch that's drawn on a link is there: something else really joins that path.
- A switch that's said to be "somewhere behind" a socket is behind it.
- The tables are never said to contradict each other.
- Sightings from before and after a move are never combined to infer a cable.
- A device is only placed straight on a socket that heard it, heard no other address, and has no listed
  switch behind it. An address that switches share doesn't count. That the device hasn't since left
  is only tested.
- An unlisted switch is only drawn on a socket that heard two addresses and has no listed switch
  behind it. That the two were there at once is only tested.

The rest is proved whatever the tables say. Passing the rows on to the proved steps, copying the
chart into the record, writing and reading that file, and wording the report, are only tested.

These are proved of the tables and the chart:
- The chart has each address that was heard just once, leaving out the listed switches' addresses.
- If a device is placed on an unlisted switch, or said to have left one during the visit, the chart has
  that switch. Unless it's on a link, the device was noted as listed on its socket together with another
  address, in one round. Noting that is only tested.
- A device is never said to have moved, during the visit, from a socket that its places include.
- No device is located straight on a socket that's in doubt. That each skipped row puts its socket in
  doubt is only tested.
- The span of time that's worked out for a row includes when it was really heard, if its age or
  `--ageing` is right. Timing each request is only tested.
- Sightings on a socket aren't taken as one stay if, in between, the switch listed the address on
  another socket, or gave a whole table without it. Counting the rounds that failed is only tested.
- No address is taken to be two listed switches' own, and no list is read past 10,000 pages.

These are proved of saving:
- The record is saved only after the report is printed, and never with `--save no`. Without
  `--save always`, it's saved only if there's no gap. That a good visit is saved is only tested.
- There's a gap just if the tables fit no tree, the router failed, a table was empty or never read in
  full, a switch has gone offline since the record, or the record seems to be another office's.
  Noticing each of those, and the exit code, are only tested.

These are proved of your file of boxes:
- It's never evidence. The chart is drawn without it, and whatever it says, the record gets the same
  switches, cables and unlisted switches, and the same sockets for each device. The rule for gaps,
  above, holds with any file.
- An unlisted switch that's drawn gets a name just if its boxes account for it, and only from boxes
  that it has. Reading the file and looking up a box's switch are only tested.
- A device is only taken to be on Wi-Fi if every place where it may be is named for a `wifi` box, and
  it isn't a box's own address. That each such device is taken to be on Wi-Fi is only tested.

These are proved of the changes, and of devices that were switched off:
- No line says "Moved" or "Perhaps moved" unless its two places have no socket in common, once the
  switches have been matched. Matching them is only tested. Those places may still be wrong, so that a
  device that's "Moved" really moved is only tested too.
- Each device that's no longer heard and wasn't on Wi-Fi is kept, with its name, its place and the time
  of the visit that heard it. It stays kept until it's heard, and no other is kept.
- No device that the record has, kept or not, gets a "New" line. That a kept one gets its own line, and
  isn't counted as new on Wi-Fi, is only tested.
- Kept devices neither make a gap nor hide one. That they alter no other warning, and nothing in the
  report but the changes, is only tested.

It's checked on every call that a list of possible places isn't empty.

### Only tested

The proofs would allow a chart with no cables and no device located, so it's only tested that anything
is found. In generated offices, all that a plain reading of the rows shows has to be found, however much
has aged out, and with full tables, everything has to be. Those offices have laptops that move several
times, and switches that are offline or have no address. They're also read over HTTP, in shifting pages,
with slow and failing answers. One where a laptop goes away and comes back is only judged if the tables
plainly show that.

These are only tested too:
- A device's possible places include a real one, and it isn't shown where the tables show it to have left.
- When the switches all hear each other, no device can remove a link or change its sockets.
- A device that's said to have moved "during this visit" did move, then or just before.
- An address that a switch lists on two sockets at once may be in both places, and isn't said to have
  moved between them, on any switches and with any ages.
- A switch going offline renames nothing, and nothing that's heard at both visits is new or unheard.
- Rows and leases that can't be understood change nothing else in the chart, and cost no name.
- An offline switch's warning says when it wasn't heard.
- Records that earlier releases saved still open.
- The printed tree is the chart's, and each address is printed once.
- With any boxes in generated offices, the tree's names and counts, and the boxes that weren't seen,
  match a plain model. Another file's only change is a switch that turns probable.
- Over a week of visits, some unsaved, the changes match a plain model. A kept device isn't "Moved" just
  because a switch was offline.
- Where a device was last located is remembered, and you're told once when it can't be there, however
  often it's unlocated or off in between.
- Switches are matched as a plain model says. Over a week of visits, other ids alter no report, exit code
  or saving.
- Failing services, and kills and power cuts while saving, are tried in simulation.
- The built program is run on the demo, on 50 switches with 2,000 devices, with 1,000 boxes, with 2,000
  kept devices, and with 2,000 that move while they're unlocated and the switches' ids change.

## Limits

The program has never been run against real equipment. NOTES.md has what it assumes of a network.

### Wiring
- An unlisted switch with just one device that's heard can't be seen. That device is shown on the socket
  that the switch is plugged into.
- If an offline switch wasn't heard, its lone device is shown on the socket that leads to it, with a
  warning that says so. If only a far switch heard it, the warning doesn't say so.
- A switch that's heard on two sockets of another stops all locating, and no cable is drawn.
- A device that goes away and comes back between two readings of a table can lead to a false cable, or
  to a false unlisted switch on a cable, with no warning.
- If devices swap on a socket between two pages of one round, the one that was alone may be located on
  the unlisted switch that the others were on.
- An address on two VLANs may seem to move, during a visit or between two, if no switch lists it twice.
- A move from before the visit may be called "during this visit" while a switch still lists the old place.

### Changes and the record
- Switches with no address to go by are taken for each other if they swap ids, and then their devices
  seem to move. That includes those of a record that doesn't give each switch's addresses.
- Another office can replace the record if it has one switch from the first, the same virtual or
  placeholder address, or, with no addresses to go by, an id such as "1". The first office's devices are
  then kept in it for good.
- A switch that drops out of the controller's list isn't a gap. Its lone device may be shown on the socket
  that leads to it, and the visit is saved.
- If two visits use one record at once, the later one's replaces the other's, with no warning.
- An empty list of leases wipes the record's names, with no warning.

### Boxes and Wi-Fi
- Only `--boxes` can say what's Wi-Fi, so without it guests are kept in the record too.
- An access point's only guest isn't taken to be on Wi-Fi if it's the only address on the socket, so it's
  kept even with `--boxes`.
- A name covers all that's on its socket, so a switch beside an access point can't be seen, and its
  devices are taken to be on Wi-Fi.
- Swapping the PC behind a documented phone during a visit shows a probable unlisted switch there.
- Spaces around a quoted cell are refused.
- A file with CR line ends that isn't UTF-8 is blamed on line 1.

### Equipment
- The tables must be live, not cached. A row whose age stands still can make a laptop that moved look like
  an unlisted switch.
- A skipped row whose `port` isn't a number puts no socket in doubt, so a device that's shown on a socket
  of that switch may be sharing it.
- One bad entry in the list of switches, such as `"macs": [""]`, costs the whole visit, which exits with 3.
- If a switch with no `macs` lists its own address, that's shown as a device. If the row's port isn't a
  number, every visit has a gap.
- If the router's `/status` fails or has an odd field, `/leases` isn't asked for, and the visit has a gap.
- One lease whose name isn't UTF-8 costs its whole page of names, and the visit has a gap.
- A page that takes over 10 seconds can never be read, and each try at its table costs 30 seconds.
- `--trust` isn't enough for a certificate that doesn't list the host among its alternative names.
