# What Is Plugged In Where

Works out a small office's wiring from the addresses that its switches have heard. It reads the
controller's tables in several rounds, gets names from the router, and prints the tree of switches,
probable unlisted switches, each device's socket, and what has changed since your last visit.

## Try it

    stet build
    python3 demo/office.py tmp/main --pause 2s            # a pretend office
    python3 demo/office.py --later tmp/main --pause 2s    # the same one, months on

Part of what the later visit prints:

    Switches
      Core (02:00:00:01:00:00)
      ├─ socket 5 ── socket 8 of Sales (02:00:00:01:00:01)
      │  └─ socket 3 ── PROBABLE UNLISTED SWITCH with 2 devices
      └─ socket 7 ── PROBABLE UNLISTED SWITCH with 1 device
         ├─ socket 1 of Lab (02:00:00:01:00:02)
         └─ socket 16 of Store (02:00:00:01:00:03)

    Devices
      gateway      02:00:00:00:00:01  10.0.0.1  Core socket 1
      till         02:00:00:00:00:03  10.0.0.3  the unlisted switch on Sales socket 3
      anns-laptop  02:00:00:00:00:06  10.0.0.6  Lab socket 2 (moved from Sales socket 4 during this visit)

    Devices that couldn't be located
      printer  02:00:00:00:00:07  10.0.0.7  perhaps an unlisted switch between Core socket 5 and Sales socket 8 or somewhere on Sales

    Changes since 2027-01-08
      Moved: nas (02:00:00:00:00:02): was Core socket 2; now Lab socket 6

An unlisted switch is anything that puts several addresses on one cable, so it may also be a Wi-Fi
access point, a phone with a PC behind it, or a host of virtual machines. **One with a single device
that's heard can't be seen,** and that device is shown on the socket that the box is plugged into.

## In a real office

Set `CONTROLLER_URL` and `ROUTER_URL`, and run `tmp/main`. If they need bearer tokens, set
`CONTROLLER_TOKEN` and `ROUTER_TOKEN`. A token is only sent by https, or to this machine.

| Option | Default | |
|-|-|-|
| `--visit FILE` | last-visit.json | The record of the last visit. Keep one for each office. |
| `--save complete\|always\|no` | complete | When to replace that record. `complete` saves unless there are gaps. |
| `--rounds N` | 3 | More rounds locate more of the quiet devices. |
| `--pause TIME` | 30s | The wait between rounds. |
| `--ageing TIME` | 5m | How long a switch keeps an entry. It only matters if tables give no ages. |
| `--trust FILE` | | A PEM file of more certificates to trust, for self-signed equipment. |

It exits with 0 if all was read, 1 if the report has gaps, which it lists, 2 for a bad option, setting
or record, 3 if it got no switches from the controller, and 4 if it couldn't print or save.

### What it asks

| GET | Of | Answer, or each item of it |
|-|-|-|
| `/switches` | controller | `{"id": "a", "name": "Core", "macs": ["02:00:00:01:00:00"], "online": true}` |
| `/switches/ID/addresses` | controller | `{"mac": "02:00:00:00:00:01", "port": 3, "age": 12}` |
| `/status` | router | `{"mac": "02:00:00:00:00:01", "name": "gateway", "ip": "10.0.0.1"}` |
| `/leases` | router | `{"mac": "02:00:00:00:00:03", "name": "till", "ip": "10.0.0.3"}` |

All but `/status` come in pages, as `{"items": [...], "next": "c"}`, where `?cursor=c` gets the next
and the last has no `next`. Only `id`, `mac` and `port` are required. `age` is the whole seconds since
the switch last heard the address. Without ages, devices only help to find cables if the rounds span
more than `--ageing`.

## What's proved, and what's tested

Proved:
- If the sightings that it reasons from are true of some tree of switches, it never rules out the
  socket that really leads from one switch to another, and never calls them a contradiction.
- A device is only placed on a socket that then has no listed switch behind it. That the socket
  heard this device and no other is only tested.
- Of one device's sightings, those picked as evidence for cables overlap in time, so that no move has
  one wholly before it and another wholly after. Working out those times and passing on just that
  evidence are only tested. The switches and the router are taken to stay put.
- Placing gives one entry for each address that it's given. That each is printed once is only
  tested, and that a list of possible places isn't empty is checked on every call.
- The comparison of a device's recorded places at two visits finds a move only if they have no
  socket in common. Recording the places and wording the change are only tested.
- The record is saved only after the report is printed, never with `--save no`, and with gaps only
  under `--save always`. Finding the gaps is only tested.

Only tested:
- Cables, unlisted switches, possible places and moves, against generated offices whose real wiring
  is known, and where entries age out and laptops move. With full tables, everything must be found.
- Paging, failing services, and kills and power cuts while saving, in simulation.
- The built program, on the demo and on 50 switches with 2,000 devices.

It has never been run against real equipment. NOTES.md has what it assumes of a network.
