#!/usr/bin/env python3
# Runs the built program on far more than a small office: 50 switches and 2,000 devices, with every
# address in every table. Each device has to be on its own socket.
import random
import re

from visits import LargeOffice, switch_count, visit

office = LargeOffice(switch_count(50), parent_of=random.Random(1).randrange)
office.fill()

report = visit(office, "--pause", "1s")
places = re.findall(r"^  \S.*  (\S{17})  \S+ +(\S+) socket (\d+)$", report, re.MULTILINE)
expected = [(address, box, str(port)) for address, (_, box, port) in office.devices.items()]
assert sorted(places) == sorted(expected), report[:2000]

cables = re.findall(r"socket (\d+) ── socket 41 of (\S+)", report)
assert sorted(cables) == sorted((str(port), box) for box, (_, _, port) in office.uplinks.items())
assert "UNLISTED" not in report
