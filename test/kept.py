#!/usr/bin/env python3
# Visits a large office four times with the built program: 50 switches and 2,000 devices. All but the
# router are off at the second and third visits. At the fourth they're back, and one has moved.
import json
import os
import pathlib
import sys

sys.path.insert(0, str(pathlib.Path(__file__).resolve().parent.parent / "demo"))
from office import Office, mac

switch_count = int(sys.argv[1]) if len(sys.argv) > 1 else 50
office = Office(page_size=1000)
office.devices[mac(1)] = (None, "s0", 0)
hosts = {}
for at in range(switch_count):
    office.add_box(f"s{at}", (41, f"s{at // 4}", 43 + at) if at else None)
    for port in range(1, 41):
        hosts[mac(len(hosts) + 2)] = (None, f"s{at}", port)


def changes():
    command = [os.environ["PROGRAM"], "--pause", "0s"]
    report = office.run(command, check=True, capture_output=True, encoding="utf-8").stdout
    return [line.strip() for line in report.partition("Changes since ")[2].splitlines()[1:]]


places = {address: f"{box} socket {port}" for address, (_, box, port) in hosts.items()}
office.devices |= hosts
assert changes() == []
date = json.loads(pathlib.Path("last-visit.json").read_text())["at"][:10]

for address in hosts:
    del office.devices[address]
assert changes() == [f"Not heard this time: {each}: was {place}" for each, place in places.items()]
assert changes() == ["none"]

office.devices |= hosts | {mac(2): (None, "s1", 42)}
expected = [f"Back: {each}: {place} (last heard {date})" for each, place in places.items()]
expected[0] = f"Moved: {mac(2)}: was s0 socket 1; now s1 socket 42 (last heard {date})"
assert changes() == expected
