#!/usr/bin/env python3
# Visits a large office four times with the built program: 50 switches and 2,000 devices, with other
# ids each time. At the second visit only the first switch hears the devices. At the third they're all
# on other sockets, and at the fourth each is also on its old one, as if on two VLANs.
import json
import os
import pathlib
import random
import sys

sys.path.insert(0, str(pathlib.Path(__file__).resolve().parent.parent / "demo"))
from office import Office, mac


class Renumbered(Office):
    def __init__(self):
        super().__init__(page_size=1000)
        self.names = []  # each switch's id is its position here
        self.quiet = {}  # only the first switch hears these addresses
        self.second_places = {}

    def has_aged_out(self, switch, address):
        return switch != "s0" and address in self.quiet

    def table(self, switch):
        return super().table(switch) + [
            {"mac": address, "port": self.port_towards(switch, box, port), "age": 20}
            for address, (_, box, port) in self.second_places.items()
            if box == switch
        ]

    def answer(self, path, cursor):
        match path.strip("/").split("/"):
            case ["controller", "switches"]:
                items = [
                    {"id": str(at), "name": name, "macs": [self.switches[name]]}
                    for at, name in enumerate(self.names)
                ]
                return {"items": items}
            case ["controller", "switches", at, "addresses"]:
                path = f"controller/switches/{self.names[int(at)]}/addresses"
        return super().answer(path, cursor)


rng = random.Random(1)
office = Renumbered()
office.devices[mac(1)] = (None, "s0", 0)
hosts = {}
for at in range(50):
    office.add_box(f"s{at}", (41, f"s{at // 4}", 43 + at) if at else None)
    for port in range(1, 41):
        hosts[mac(len(hosts) + 2)] = (None, f"s{at}", port)


def visit():
    office.names = rng.sample(list(office.switches), len(office.switches))
    command = [os.environ["PROGRAM"], "--pause", "0s"]
    report = office.run(command, check=True, capture_output=True, encoding="utf-8").stdout
    wiring, _, changes = report.partition("Changes since ")
    assert "moved" not in wiring
    return [line.strip() for line in changes.splitlines()[1:]]


office.devices |= hosts
assert visit() == []
date = json.loads(pathlib.Path("last-visit.json").read_text())["at"][:10]

office.quiet = hosts
assert visit() == ["none"]

office.quiet = {}
office.devices |= {address: (None, box, port + 100) for address, (_, box, port) in hosts.items()}
assert visit() == [
    f"Moved: {address}: was {box} socket {port}; now {box} socket {port + 100}"
    + ("" if box == "s0" else f" (last located {date})")
    for address, (_, box, port) in hosts.items()
]

office.second_places = hosts
assert visit() == ["none"]
