#!/usr/bin/env python3
# Visits the demo's office twice with the built program, over real sockets and in real time. What
# README.md shows has to be what they print.
import textwrap

from visits import Demo, changes_in, root, visit

first = visit(Demo(is_later=False), "--pause", "2s")
assert first == """\
Switches
  Core (02:00:00:01:00:00)
  ├─ socket 5 ── socket 8 of Sales (02:00:00:01:00:01)
  │  └─ socket 3 ── PROBABLE UNLISTED SWITCH with 2 devices
  └─ socket 7 ── PROBABLE UNLISTED SWITCH with 1 device
     ├─ socket 1 of Lab (02:00:00:01:00:02)
     └─ socket 16 of Store (02:00:00:01:00:03)

Devices
  gateway      02:00:00:00:00:01  10.0.0.1  Core socket 1
  nas          02:00:00:00:00:02  10.0.0.2  Core socket 2
  camera       02:00:00:00:00:05  10.0.0.5  the unlisted switch between Core socket 7, Lab socket 1 and Store socket 16
  till         02:00:00:00:00:03  10.0.0.3  the unlisted switch on Sales socket 3
  (no name)    02:00:00:00:00:04  10.0.0.4  the unlisted switch on Sales socket 3
  anns-laptop  02:00:00:00:00:06  10.0.0.6  Lab socket 2 (moved from Sales socket 4 during this visit)
  fax          02:00:00:00:00:08  10.0.0.8  Store socket 2

Devices that couldn't be located
  printer  02:00:00:00:00:07  10.0.0.7  perhaps an unlisted switch between Core socket 5 and Sales socket 8 or somewhere on Sales
""", first

second = visit(Demo(is_later=True), "--pause", "2s")
assert changes_in(second) == [
    "Moved: nas (02:00:00:00:00:02): was Core socket 2; now Lab socket 6",
    "New: scanner (02:00:00:00:00:09): Store socket 2",
    "Not heard this time: fax (02:00:00:00:00:08): was Store socket 2",
], second

readme = (root / "README.md").read_text(encoding="utf-8")
for shown in [first, "".join(second.splitlines(keepends=True)[-3:])]:
    assert "\n\n" + textwrap.indent(shown, "    ") + "\n" in readme, shown
