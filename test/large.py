#!/usr/bin/env python3
# Runs the built program on far more than a small office: 50 switches and 2,000 devices, with every
# address in every table. Each device has to be on its own socket.
import os
import pathlib
import random
import re
import sys

sys.path.insert(0, str(pathlib.Path(__file__).resolve().parent.parent / "demo"))
from office import Office, mac

switch_count = int(sys.argv[1]) if len(sys.argv) > 1 else 50
rng = random.Random(1)
office = Office(page_size=1000)
for at in range(switch_count):
    office.add_box(f"s{at}", (41, f"s{rng.randrange(at)}", 42 + at) if at else None)
    for port in range(1, 41):
        office.devices[mac(len(office.devices) + 1)] = (None, f"s{at}", port)

command = [os.environ["PROGRAM"], "--pause", "1s"]
report = office.run(command, check=True, capture_output=True, encoding="utf-8").stdout
places = re.findall(r"^  \S.*  (\S{17})  \S+ +(\S+) socket (\d+)$", report, re.MULTILINE)
expected = [(address, box, str(port)) for address, (_, box, port) in office.devices.items()]
assert sorted(places) == sorted(expected), report[:2000]

cables = re.findall(r"socket (\d+) ── socket 41 of (\S+)", report)
assert sorted(cables) == sorted((str(port), box) for box, (_, _, port) in office.uplinks.items())
assert "UNLISTED" not in report
